// Pulling the string, tapping the top, and the pace of a spin.
import math { pi }
import test_tabs { BrowserTab, css, wait }
import ./helpers {
  aim_at_dish, aim_chisel, caption, chart_line, dish_spot, drag_string, lean_slider, open_workshop,
  pull_slider, watch_it_stop,
}
import ./rules/helpers as rules { launched }

with test_tabs

fn clock(tab: BrowserTab) -> F64 { caption(tab)[1].cut(' ').0.to_float() else panic("no clock") }

// The Sleeper's spin inertia is 16,380, so a full pull gives 380 × √(20,000 / 36,380) radians a
// second, which is 2,690 turns a minute.
test "the page says how fast a pull will spin the top" {
  tab = open_workshop()
  expect caption(tab) == ["Wound and ready", "This pull gives 1,750 rpm."]
  expect tab.is_disabled("Tap") and tab.is_disabled("Pick up")
  tab.type(pull_slider, "100")
  tab.type(lean_slider, "4")
  expect caption(tab)[1] == "This pull gives 2,690 rpm."
  tab.click("Pull the string")
  expect caption(tab) == ["Nodding and circling", "0.0 s · 2,690 rpm · leaning 4°"]
}

test "dragging the string sets the pull, and letting go spins the top" {
  tab = open_workshop()
  drag_string(tab, 140.0)
  expect tab.value(pull_slider) == "50" and tab.is_visible("Let go to spin it.")
  tab.pointer_up()
  expect caption(tab)[1] == "0.0 s · 1,350 rpm · leaning 13°" and tab.value(pull_slider) == "50"
}

test "a tiny drag, or one that the browser cancels, spins nothing" {
  tab = open_workshop()
  drag_string(tab, 15.0)
  tab.pointer_up()
  tab.finger_down(css("#dish"), 300.0, 200.0)
  tab.finger_move(css("#dish"), 600.0, 200.0)
  tab.cancel_touch()
  expect caption(tab)[0] == "Wound and ready" and tab.value(pull_slider) == "65"
}

test "the Sleeper falls asleep, wakes at a tap, and comes to rest" {
  set_time_limit(120s)
  tab = open_workshop()
  tab.click("Pull the string")
  wait(15s)
  expect caption(tab)[0] == "Asleep"
  aim_at_dish(tab, 200.0, 300.0)
  tab.pointer_down()
  tab.pointer_up()
  wait(1s)
  expect caption(tab)[0] is "Nodding and circling" | "Wandering"
  expect watch_it_stop(tab, within: 40s).caption[0] == "Slept upright"
  expect tab.is_visible("Drag across the dish to spin it again.")

  // A late tap that slips a little mustn't wipe the result.
  drag_string(tab, 15.0)
  tab.pointer_up()
  expect tab.is_visible("Slept upright")
  tab.click("Pick up")
  expect caption(tab)[0] == "Wound and ready"
}

test "a cut on the lathe takes the top out of the dish" {
  tab = open_workshop()
  tab.click("Pull the string")
  wait(1s)
  aim_chisel(tab, 10.0, 9.0)
  tab.pointer_down()
  expect caption(tab)[0] == "Wound and ready"
}

test "time runs at the chosen speed" {
  tab = open_workshop()
  tab.click("Pull the string")
  wait(1s)
  for (pace, passed) in [("1×", 2.0), ("4×", 8.0), ("⅛×", 0.25)] {
    tab.click(pace)
    before = clock(tab)
    wait(2s)
    expect (clock(tab) - before).is_near(passed, 0.11)
  }
}

test "a press taps the top away from the pointer" {
  is_finger = each(false, true)
  for (press_x, heading) in [(20.0, 0.0), (780.0, pi)] {
    var spin = launched("Sleeper")
    head = viewpoint.whole_dish.project(launch.upper_end(spin.body, spin.top))
    spin.tap(heading)
    spin.advance(4000)

    tab = open_workshop()
    tab.click("Pull the string")
    if is_finger {
      (x, y) = dish_spot(tab, press_x, head.y)
      tab.finger_down(css("#dish"), x, y)
      tab.finger_up()
    } else {
      aim_at_dish(tab, press_x, head.y)
      tab.pointer_down()
      tab.pointer_up()
    }

    wait(2s)
    leans = chart_line(tab, "lean").words().list()
    drawn = leans[20].cut(',').1?.to_float() else panic("no such point")
    expect ((100.0 - drawn) * 0.45).is_near(spin.story.readings[20].lean, 0.5)
    tab.close()
  }
}
