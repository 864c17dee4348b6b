import test_tabs { BrowserTab, css, wait }
import ./helpers { finish_map, lean_slider, logged, marked, open_workshop, pull_slider, shown_code }
import ./helpers { aim_at_dish, chosen_drop, drag_string, square, squares, watch_it_stop }

with test_tabs

// This top's spins are all short, so its map is quick to make.
const small_top = "/?top=1-2-3-4&pull=70&lean=10"

fn sliders(tab: BrowserTab) -> (Text, Text) { (tab.value(pull_slider), tab.value(lean_slider)) }

fn is_in_view(tab: BrowserTab, target: Str, height: F64) -> Bool {
  box = tab.bounding_box(target)
  box.y > -1.0 and box.y + box.height < height + 1.0
}

test "choosing a square launches it in view, logs it, and is one step to undo" {
  set_time_limit(480s)
  tab = open_workshop()
  for button in ["4×", "Tippe top"] { tab.click(button) }
  finish_map(tab)
  (code, map) = (shown_code(tab), squares(tab))
  expect logged(tab, "Spin").is_empty() and marked(tab) == "70% and 10°: Turned over, 10.4 s"
  expect tab.name_of(square(100, 10)) == "100% and 10°: Wandered, 4.5 s"
  tab.click(square(90, 10))
  expect sliders(tab) == ("90", "10") and marked(tab) == "90% and 10°: Turned over, 11.2 s"
  expect is_in_view(tab, css("#dish"), 900.0)
  ending = watch_it_stop(tab)
  expect (ending.in_short(), ending.launch, ending.taps)
    == ("Turned over, 11.2 s", "90% and 10°", "0")
  expect logged(tab, "Top") == ["Tippe top"]

  // The same square again changes nothing, so it's no step.
  tab.click(square(90, 10))
  expect tab.is_enabled("Tap")
  tab.click("Undo")
  expect (shown_code(tab), sliders(tab), squares(tab)) == (code, ("70", "10"), map)
}

test "squares of every kind give just their verdict and time when they're launched" {
  set_time_limit(720s)
  tab = open_workshop("/?top=8-13b-16-18-18-20-19b-20-19-18-16-14-5-4-5&pull=70&lean=10")
  tab.click("4×")
  finish_map(tab)
  for (pull, lean) in [(10, 0), (100, 0), (10, 30), (100, 30), (70, 15), (40, 5), (90, 20)] {
    promised = tab.name_of(square(pull, lean))
    tab.click(square(pull, lean))
    ending = watch_it_stop(tab)
    expect promised == "{ending.launch}: {ending.in_short()}"
  }
}

test "with the middle chosen, the map is still the slope's, and a square is launched from there" {
  set_time_limit(480s)
  tab = open_workshop()
  for button in ["4×", "Tippe top", "Middle", "Try every launch"] { tab.click(button) }

  // Like a slider, the drop lets the mapping go on.
  for button in ["Slope", "Middle"] { tab.click(button) }
  expect tab.is_visible("Stop")
  wait(2s)
  expect tab.texts(css(".count")) == ["70 of 70 done"] and marked(tab).is_empty()
  expect tab.has_text(css(".map header"), "from the slope")

  // From the middle, this pull and lean would only circle.
  tab.type(lean_slider, "0")
  tab.click(square(70, 0))
  expect chosen_drop(tab) == "Slope" and marked(tab) == "70% and 0°: Turned over, 9.4 s"
  expect watch_it_stop(tab).in_short() == "Turned over, 9.4 s"
  tab.click("Undo")
  expect (chosen_drop(tab), sliders(tab), marked(tab)) == ("Middle", ("70", "0"), "")
}

test "the mark follows the sliders and the string, and an empty square launches nothing" {
  set_time_limit(480s)
  tab = open_workshop(small_top)
  expect marked(tab) == "70% and 10°: not tried yet"
  tab.type(lean_slider, "11")
  expect marked(tab).is_empty()
  tab.type(lean_slider, "25")
  drag_string(tab, 140.0)
  expect marked(tab) == "50% and 25°: not tried yet"
  aim_at_dish(tab, 420.0, 200.0)
  tab.pointer_up()

  tab.press_in(square(20, 5), "enter")
  expect sliders(tab) == ("70", "25") and tab.is_disabled("Tap") and tab.is_disabled("Undo")
}

test "a square can be launched while the rest are still being found" {
  set_time_limit(480s)
  tab = open_workshop(small_top)
  tab.click("Try every launch")
  wait(25ms)
  promised = tab.name_of(square(20, 0))
  tab.click(square(20, 0))
  expect tab.is_visible("Stop")
  expect promised == "20% and 0°: {watch_it_stop(tab).in_short()}"
  expect tab.texts(css(".count")) == ["70 of 70 done"]
}

test "the keyboard fills the map, moves about it and launches a square" {
  set_time_limit(480s)
  tab = open_workshop(small_top)
  tab.press_in("Try every launch", "enter")
  expect tab.is_focused("Stop")
  wait(1s)
  expect tab.is_focused("Try every launch") and tab.is_disabled("Try every launch")
  for (key, pull, lean) in [
    ("tab", 10, 0),
    ("left", 10, 0),
    ("right", 20, 0),
    ("down", 20, 5),
    ("end", 100, 5),
    ("right", 100, 5),
    ("ctrl+end", 100, 30),
    ("up", 100, 25),
    ("left", 90, 25),
  ] {
    tab.press(key)
    expect (key, tab.is_focused(square(pull, lean))) == (key, true)
  }

  expect tab.count(css(".square[tabindex='0']")) == 1
  tab.press("enter")
  expect sliders(tab) == ("90", "25") and tab.is_enabled("Tap")

  // After a click, the keys go on from there.
  tab.click(square(40, 10))
  tab.press("down")
  tab.press("space")
  expect sliders(tab) == ("40", "15")
}

test "on a phone, all 70 squares can be seen and chosen without scrolling sideways" {
  set_time_limit(720s)
  tab = open_workshop(small_top)
  tab.resize(390, 800)
  finish_map(tab)
  for box in ["html", ".map", ".map table"] { expect not tab.overflows_horizontally(css(box)) }
  for launch in launches {
    box = tab.bounding_box(square(launch.pull, launch.lean))
    expect box.x >= 0.0 and box.x + box.width <= 390.0 and min(box.width, box.height) >= 30.0
  }

  // The verdicts' names don't fit, so each square has to have its picture.
  expect tab.count(css(".square svg")) == 70 and squares(tab).all(it => it.to_float() is not none)
  for (pull, lean) in [(10, 0), (100, 30)] {
    tab.tap(square(pull, lean))
    expect sliders(tab) == ("{pull}", "{lean}")
    expect is_in_view(tab, css("#dish"), 800.0) and is_in_view(tab, css(".caption"), 800.0)
  }
}

// The widths are on either side of those at which the layout changes.
test "what's in a square stays inside it, at any width" {
  set_time_limit(480s)
  tab = open_workshop()
  tab.click("Tippe top")
  finish_map(tab)
  for width in [760, 920, 921, 1100, 1223, 1280] {
    tab.resize(width, 900)
    box = tab.bounding_box(square(100, 0))
    inside = css(".square[aria-label^='100% and 0°'] svg")
    expect (width, tab.bounding_box(inside).y > box.y + 2.0) == (width, true)
    expect not tab.overflows_horizontally(css(".map"))
  }
}
