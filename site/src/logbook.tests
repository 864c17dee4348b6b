import test_tabs { css, wait }
import ./helpers {
  chosen_drop, logged, open_workshop, shown_code, lean_slider, pull_slider, watch_it_stop,
}
import ./rules/helpers as rules { classic, launched, to_its_end }

with test_tabs

test "finished spins are written down once, newest first, and can be launched again" {
  set_time_limit(120s)
  spin = to_its_end(launched("Acorn"))
  seconds = "{spin.story.seconds_spun().to_fixed(1)} s"

  tab = open_workshop()
  expect tab.texts(css(".logbook thead th")) == helpers.logbook_headings
  tab.click("4×")
  tab.click("Acorn")
  tab.click("Pull the string")
  wait(6s)
  tab.click("Carrot")
  tab.type(lean_slider, "20")
  tab.click("Pull the string")
  tab.click("Tap")
  tab.type(lean_slider, "0")
  wait(3s)
  expect logged(tab, "Top") == ["Carrot", "Acorn"]
    and logged(tab, "What it did") == ["Toppled", "Circled"]
  expect logged(tab, "Spun for")[1] == seconds and logged(tab, "Pull") == ["70%", "80%"]
  expect logged(tab, "Lean") == ["20°", "12°"] and logged(tab, "Taps") == ["1", "0"]

  tab.click("Launch spin 1 again")
  tab.set_frame_rate(7)
  wait(6s)
  expect shown_code(tab) == classic("Acorn").profile.code()
  expect logged(tab, "Spin") == ["3", "2", "1"] and logged(tab, "Spun for")[0] == seconds
}

test "a spin is written down with the drop that it had, and is launched again from there" {
  set_time_limit(120s)
  tab = open_workshop()
  for button in ["4×", "Tippe top"] { tab.click(button) }
  tab.type(pull_slider, "90")
  tab.type(lean_slider, "25")
  for button in ["Pull the string", "Middle"] { tab.click(button) }
  for button in ["Pull the string", "Launch spin 1 again", "Launch spin 2 again"] {
    watch_it_stop(tab)
    tab.click(button)
  }

  watch_it_stop(tab)
  expect logged(tab, "Drop") == ["Middle", "Slope", "Middle", "Slope"]
    and chosen_drop(tab) == "Middle"
  expect logged(tab, "What it did") == ["Turned over", "Circled", "Turned over", "Circled"]
  expect logged(tab, "Spun for") == ["7.4 s", "3.9 s", "7.4 s", "3.9 s"]
}

test "a spin that's cut short isn't written down" {
  tab = open_workshop("/?top=1-2-3-4")
  empty = "Each spin of this visit is written down here when the top comes to rest."
  tab.click("Pull the string")
  tab.click("Pick up")
  wait(5s)
  expect tab.is_visible(empty)
  tab.click("Pull the string")
  wait(5s)
  expect logged(tab, "Top") == ["Unnamed, 0.182 g"] and not tab.is_visible(empty)
}

test "an unnamed top is logged with the weight that the lathe shows, however light it is" {
  tab = open_workshop("/?top=1-1-1&pull=70&lean=10")
  tab.click("Pull the string")
  wait(5s)
  expect tab.texts(css(".figures dd"))[0] == "0.018 g"
    and logged(tab, "Top") == ["Unnamed, 0.018 g"]
}
