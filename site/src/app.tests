import test_tabs { css, wait }
import ./helpers { aim_chisel, logged, open_workshop, shown_code, sleeper }

with test_tabs

test "the keys do what the help says" {
  tab = open_workshop()
  tab.press("s")
  expect tab.is_enabled("Tap")
  tab.press("p")
  expect tab.is_visible("Wound and ready")
  tab.click("Wider")
  tab.press("ctrl+z")
  expect shown_code(tab) == sleeper
  tab.press("ctrl+shift+z")
  expect shown_code(tab) != sleeper
  tab.press("?")
  expect tab.is_visible("A turner's notes") and tab.has_text(css(".help"), "Try every launch")
  expect tab.has_text(css(".help"), "set “Drop” to “Middle”")
  expect tab.is_visible("Undo a cut, or a choice from the shelf, map or logbook")
  tab.click("Back to the lathe")
  expect not tab.is_visible("A turner's notes")
}

test "on a phone, the help opens at its top" {
  tab = open_workshop()
  tab.resize(390, 700)
  tab.click("Help")
  expect tab.bounding_box(css(".help h2")).y > 0.0
}

test "a key that's held down taps only once" {
  tab = open_workshop("/?top=1-2-3-4")
  tab.press("s")
  tab.key_down("t")
  tab.key_repeat("t")
  tab.key_up("t")
  wait(6s)
  expect logged(tab, "Taps") == ["1"]
}

test "an undo in the middle of a cut ends the cut, even if its band has gone" {
  tab = open_workshop()
  tab.click("Add a band")
  aim_chisel(tab, 15.0, 20.0)
  tab.pointer_down()
  tab.press("ctrl+z")
  tab.press("ctrl+z")
  aim_chisel(tab, 3.0, 20.0)
  tab.pointer_up()
  expect shown_code(tab) == sleeper
}

test "a spin goes on with the sound turned on" {
  tab = open_workshop()
  tab.click("Sound")
  expect tab.attribute("Sound", "aria-pressed") == "true"
  tab.click("Carrot")
  tab.press("s")
  wait(5s)
  expect tab.texts(css(".caption h2")) == ["Toppled"]
}

test "the page fits a phone, even with the longest top" {
  tab = open_workshop("/?top=28" + "-28b".repeat(19))
  for width in [360, 700, 940] {
    tab.resize(width, 800)
    wait(300ms)
    expect not tab.overflows_horizontally(css("html"))
    expect not tab.overflows_horizontally(css(".lathe"))
      and not tab.overflows_horizontally(css(".stage"))
    expect not tab.bounding_box(css(".caption")).overlaps(tab.bounding_box(css(".ways")))
  }
}

test "nothing that's pressed at random breaks the page" {
  set_time_limit(480s)
  open_workshop().run_random_steps(120)
}
