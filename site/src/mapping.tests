import test_tabs { BrowserTab, becomes_true, css, wait }
import ./helpers {
  aim_chisel, finish_map, lean_slider, logged, marked, open_workshop, pull_slider, squares,
  watch_it_stop,
}
import ./rules/helpers as rules { played_out }
import ./rules/launch { Launch }
import ./rules/profile

with test_tabs

// Also checks that the count agrees with the squares.
fn filled(tab: BrowserTab) -> Int {
  count = squares(tab).count(it => not it.is_empty())
  expect tab.texts(css(".count")) == ["{count} of 70 done"]
  count
}

fn start_map(tab: BrowserTab) -> List<Text> {
  tab.click("Try every launch")
  wait(45ms)
  expect 0 < filled(tab) < 70 and tab.is_visible("Stop")
  squares(tab)
}

test "each square shows what its own launch does, whatever the dish's pace" {
  set_time_limit(480s)
  code = "2b-5b-3-1-1"
  tab = open_workshop("/?top={code}&pull=70&lean=10")
  expect filled(tab) == 0 and squares(tab).size == 70
  expect tab.texts(css(".map thead th")).join(" ") == "10% 20% 30% 40% 50% 60% 70% 80% 90% 100%"
  expect tab.texts(css(".map tbody th")).join(" ") == "0° 5° 10° 15° 20° 25° 30°"
  tab.click("⅛×")
  finish_map(tab)
  for i, shown in squares(tab) {
    launch = Launch { pull: 10 + i % 10 * 10, lean: i / 10 * 5 }
    outcome = played_out(profile.of(code), launch).outcome()
    expect (i, shown) == (i, "{outcome.seconds.to_fixed(1)} s {outcome.verdict.label}")
  }

  expect tab.is_visible("Wound and ready") and logged(tab, "Spin").is_empty()
}

test "a map that's stopped and finished while the Sleeper spins disturbs nothing" {
  set_time_limit(720s)
  tab = open_workshop()
  tab.click("Pull the string")
  wait(1s)
  so_far = start_map(tab)
  tab.click("Stop")
  wait(1s)
  expect squares(tab) == so_far

  // Starting again keeps those squares, and goes straight on to new ones.
  before = filled(tab)
  tab.click("Try every launch")
  wait(15ms)
  expect filled(tab) > before
  expect becomes_true(2s, () => filled(tab) == 70)
  expect tab.is_enabled("Tap") and not tab.is_visible("Stop")
  expect ["Slept upright", "Wandered", "Circled", "Toppled"].map(verdict => {
    squares(tab).count(it => it.ends_with(verdict))
  }) == [45, 2, 8, 15]

  tab.click("4×")
  ending = watch_it_stop(tab)
  expect (ending.in_short(), ending.launch, ending.taps)
    == ("Slept upright, 28.2 s", "65% and 13°", "0")
  expect logged(tab, "Top") == ["Sleeper"]
  expect (tab.value(pull_slider), tab.value(lean_slider)) == ("65", "13")
  expect tab.is_disabled("Undo") and marked(tab).is_empty()
}

test "a map stays with its shape and materials, until a reload" {
  set_time_limit(480s)
  tab = open_workshop()
  so_far = start_map(tab)
  tab.click("Acorn")
  expect filled(tab) == 0
  wait(2s)
  expect filled(tab) == 0 and not tab.is_visible("Stop")
  tab.click("Sleeper")
  expect squares(tab) == so_far
  wait(2s)
  expect squares(tab) == so_far
  tab.click("Band 3, wood")
  expect filled(tab) == 0
  tab.click("Band 3, brass")
  expect squares(tab) == so_far
  tab.click("Undo")
  expect filled(tab) == 0
  tab.click("Redo")
  expect squares(tab) == so_far
  tab.reload()
  expect filled(tab) == 0
}

test "a drag of the chisel stops the mapping, even if it ends where it began" {
  set_time_limit(480s)
  tab = open_workshop("/?top=1-2-3-4&pull=70&lean=10")
  so_far = start_map(tab)
  aim_chisel(tab, 2.0, 9.0)
  tab.pointer_down()
  expect filled(tab) == 0
  aim_chisel(tab, 2.0, 2.0)
  tab.pointer_up()
  wait(1s)
  expect squares(tab) == so_far and not tab.is_visible("Stop")
}

test "a slider, a spin, a tap or the same shape from the shelf lets the mapping go on" {
  set_time_limit(480s)
  tab = open_workshop()
  tab.click("Carrot")
  _ = start_map(tab)
  tab.type(pull_slider, "20")
  for button in ["Pull the string", "Tap", "Carrot", "Undo"] { tab.click(button) }
  expect tab.is_visible("Stop")
  expect becomes_true(2s, () => filled(tab) == 70)
}
