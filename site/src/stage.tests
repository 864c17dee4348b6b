import math { pi }
import test_tabs { BrowserTab, css, wait }
import ./helpers {
  aim_at_dish, aim_chisel, caption, chart_line, chosen_drop, dish_spot, drag_string, is_wood_at,
  lean_slider, open_phone, open_workshop, pull_and_watch, pull_slider, watch_it_stop,
}
import ./rules/classics
import ./rules/helpers as rules { launched, to_its_end }
import ./rules/top { Top }

with test_tabs

fn clock(tab: BrowserTab) -> F64 { caption(tab)[1].cut(' ').0.to_float() else panic("no clock") }

// The trail is pale and the glaze is blue, so red tells them apart.
fn brightest_near(tab: BrowserTab, x: F64, y: F64) -> Int {
  (across, down) = dish_spot(tab, x, y)
  spots = [(0.0, 0.0), (1.0, 0.0), (-1.0, 0.0), (0.0, 1.0), (0.0, -1.0)]
  spots.map(((dx, dy)) => tab.color_at(css("#dish"), across + dx, down + dy).r).max() else 0
}

// The Sleeper's spin inertia is 16,380, so a full pull gives 380 × √(20,000 / 36,380) radians a
// second, which is 2,690 turns a minute.
test "the page says how fast a pull will spin the top" {
  tab = open_workshop()
  expect caption(tab) == ["Wound and ready", "This pull gives 1,750 rpm."]
  expect tab.is_disabled("Tap") and tab.is_disabled("Pick up")
  tab.type(pull_slider, "100")
  tab.type(lean_slider, "4")
  expect caption(tab)[1] == "This pull gives 2,690 rpm."
  tab.click("Pull the string")
  expect caption(tab) == ["Nodding and circling", "0.0 s · 2,690 rpm · leaning 4°"]
}

test "dragging the string sets the pull, and letting go spins the top" {
  tab = open_workshop()
  drag_string(tab, 140.0)
  expect tab.value(pull_slider) == "50" and tab.is_visible("Let go to spin it.")
  tab.pointer_up()
  expect caption(tab)[1] == "0.0 s · 1,350 rpm · leaning 13°" and tab.value(pull_slider) == "50"
}

test "a tiny drag, or one that the browser cancels, spins nothing" {
  tab = open_workshop()
  drag_string(tab, 15.0)
  tab.pointer_up()
  tab.finger_down(css("#dish"), 300.0, 200.0)
  tab.finger_move(css("#dish"), 600.0, 200.0)
  tab.cancel_touch()
  expect caption(tab)[0] == "Wound and ready" and tab.value(pull_slider) == "65"
}

test "the Sleeper falls asleep, wakes at a tap, and comes to rest" {
  set_time_limit(120s)
  tab = open_workshop()
  tab.click("Pull the string")
  wait(15s)
  expect caption(tab)[0] == "Asleep"
  aim_at_dish(tab, 200.0, 300.0)
  tab.pointer_down()
  tab.pointer_up()
  wait(1s)
  expect caption(tab)[0] is "Nodding and circling" | "Wandering"
  expect watch_it_stop(tab, within: 40s).caption[0] == "Slept upright"
  expect tab.is_visible("Drag across the dish to spin it again.")

  // A late tap that slips a little mustn't wipe the result.
  drag_string(tab, 15.0)
  tab.pointer_up()
  expect tab.is_visible("Slept upright")
  tab.click("Pick up")
  expect caption(tab)[0] == "Wound and ready"
}

test "a cut on the lathe takes the top out of the dish" {
  tab = open_workshop()
  tab.click("Pull the string")
  wait(1s)
  aim_chisel(tab, 10.0, 9.0)
  tab.pointer_down()
  expect caption(tab)[0] == "Wound and ready"
}

test "time runs at the chosen speed" {
  tab = open_workshop()
  tab.click("Pull the string")
  wait(1s)
  for (pace, passed) in [("1×", 2.0), ("4×", 8.0), ("⅛×", 0.25)] {
    tab.click(pace)
    before = clock(tab)
    wait(2s)
    expect (clock(tab) - before).is_near(passed, 0.11)
  }
}

// The numbers come from the rules, by way of the camera that the page should be using.
test "the trail's view shows the line where the tip really went" {
  set_time_limit(120s)
  tab = open_workshop()
  tab.click("Trail")
  expect pull_and_watch(tab).caption[0] == "Slept upright"
  wait(3s)
  spin = to_its_end(launched("Sleeper"))
  expect caption(tab)[1].starts_with("It spun for {spin.story.seconds_spun().to_fixed(1)} s.")
  (size, middle) = (spin.trail.high - spin.trail.low, (spin.trail.high + spin.trail.low) / 2.0)
  scale = min(700.0 / size.x, 400.0 / size.y)
  longest = spin.trail.strokes.max_by(stroke => stroke.size) else panic("no trail")
  for point in [longest[20], longest[100], longest[200]] {
    offset = (point - middle) * scale
    expect brightest_near(tab, 400.0 + offset.x, 295.0 - offset.y) > 120
  }

  expect brightest_near(tab, 700.0, 270.0) < 60
}

test "the chart follows the spin" {
  tab = open_workshop()
  expect tab.is_visible("Each spin is charted here as it goes.")
  tab.click("4×")
  tab.click("Pull the string")
  wait(4s)
  expect tab.texts(css(".scales span")) == ["Spin, up to 2,000 rpm", "Lean, up to 45°", "0 to 20 s"]

  // It starts at 1,749 of 2,000 rpm and 13 of 45 degrees, and the chart counts down from 100.
  expect chart_line(tab, "speed").starts_with("0,12.6 ")
  expect chart_line(tab, "lean").starts_with("0,71.1 ")
  expect tab.texts(css("figcaption span")).any(it => it.starts_with("Asleep "))
}

// The Carrot's balance point is 34 mm from its tip, and is held near (278, 225) in the picture. So
// its lower part is straight below that when it's upright, and swings to the right as it leans.
test "the held top is drawn at its lean" {
  tab = open_workshop()
  tab.click("Carrot")
  tab.type(lean_slider, "0")
  wait(300ms)
  expect is_wood_at(tab, 278.0, 215.0) and is_wood_at(tab, 278.0, 305.0)
  expect not is_wood_at(tab, 318.0, 290.0)
  tab.type(lean_slider, "30")
  wait(300ms)
  expect is_wood_at(tab, 318.0, 290.0) and not is_wood_at(tab, 278.0, 305.0)
}

test "a press taps the top away from the pointer" {
  is_finger = each(false, true)
  for (press_x, heading) in [(20.0, 0.0), (780.0, pi)] {
    var spin = launched("Sleeper")
    head = viewpoint.whole_dish.project(launch.upper_end(spin.body, spin.top))
    spin.tap(heading)
    spin.advance(4000)

    tab = open_workshop()
    tab.click("Pull the string")
    if is_finger {
      (x, y) = dish_spot(tab, press_x, head.y)
      tab.finger_down(css("#dish"), x, y)
      tab.finger_up()
    } else {
      aim_at_dish(tab, press_x, head.y)
      tab.pointer_down()
      tab.pointer_up()
    }

    wait(2s)
    leans = chart_line(tab, "lean").words().list()
    drawn = leans[20].cut(',').1?.to_float() else panic("no such point")
    expect ((100.0 - drawn) * 0.45).is_near(spin.story.readings[20].lean, 0.5)
    tab.close()
  }
}

test "a fallen top is drawn where it lies, and the chart's key adds up its moods" {
  set_time_limit(120s)
  spin = to_its_end(launched("Carrot"))
  tab = open_workshop()
  tab.click("Carrot")
  tab.click("Pull the string")
  ending = watch_it_stop(tab, within: 8s)
  expect ending.caption[0] == "Toppled"
  wait(300ms)
  for along in [-15.0, 0.0, 8.0] {
    pixel = viewpoint.whole_dish.project(spin.body.position + spin.body.axis() * along)
    expect is_wood_at(tab, pixel.x, pixel.y)
  }

  expect not is_wood_at(tab, 278.0, 215.0)
  rattled = F64(spin.story.readings.count(reading => reading.mood == :rattling)) / 20.0
  expect ending.key.has("Rattling to rest {rattled.to_fixed(1)} s")

  // Close up, it's in the middle of the picture.
  expect not is_wood_at(tab, 400.0, 270.0)
  tab.click("Close")
  wait(3s)
  expect is_wood_at(tab, 400.0, 270.0)
}

test "the page opens on the slope, and the middle stays chosen from pull to pull" {
  set_time_limit(240s)
  tab = open_workshop()
  expect chosen_drop(tab) == "Slope"
  expect pull_and_watch(tab).in_short() == "Slept upright, 28.2 s"
  tab.click("Rambler")
  expect pull_and_watch(tab).in_short() == "Wandered, 14.7 s"
  tab.click("Middle")
  for _ in 0..2 {
    expect pull_and_watch(tab).in_short() == "Slept upright, 15.8 s"
  }

  // This is the Rambler's own pull of 75%.
  drag_string(tab, 210.0)
  tab.pointer_up()
  expect watch_it_stop(tab).in_short() == "Slept upright, 15.8 s" and chosen_drop(tab) == "Middle"
}

test "a drop that's chosen during a spin is for the next one, which the key can pull" {
  set_time_limit(120s)
  tab = open_workshop()
  for button in ["4×", "Rambler", "Pull the string"] { tab.click(button) }
  wait(1s)
  tab.click("Middle")
  expect watch_it_stop(tab).in_short() == "Wandered, 14.7 s"
  tab.press("s")
  expect watch_it_stop(tab).in_short() == "Slept upright, 15.8 s"
}

// Whether the Sleeper's belly and its string's ring are each drawn where this drop holds them.
fn is_drawn_at(tab: BrowserTab, drop: Drop) -> (Bool, Bool) {
  top = Top(classics.sleeper.profile)
  body = launch.Launch { lean: 30, drop }.held(top)
  (belly, neck) = (
    viewpoint.whole_dish.project(body.position + body.axis() * 9.0),
    viewpoint.whole_dish.project(body.position + body.axis() * (37.5 - top.balance)),
  )

  (is_wood_at(tab, belly.x, belly.y), brightest_near(tab, neck.x + 157.0, neck.y - 26.0) > 200)
}

test "the held top and its string move to the chosen place, and nothing else changes" {
  set_time_limit(120s)
  tab = open_workshop()
  tab.type(pull_slider, "80")
  tab.type(lean_slider, "30")
  for chosen in [Drop.slope, Drop.middle, Drop.slope, Drop.middle] {
    tab.click(chosen.label)
    wait(300ms)
    for drop in Drop.all {
      expect is_drawn_at(tab, drop) == (drop == chosen, drop == chosen)
    }

    expect caption(tab) == ["Wound and ready", "This pull gives 2,150 rpm."]
    expect tab.is_disabled("Undo")
  }

  expect pull_and_watch(tab).in_short() == "Slept upright, 29.1 s"
}

test "the Carrot topples from the middle too, and a cut leaves the middle chosen" {
  tab = open_workshop()
  tab.click("Carrot")
  tab.type(lean_slider, "0")
  tab.click("Middle")
  expect pull_and_watch(tab).in_short() == "Toppled, 0.5 s"
  tab.click("Wider")
  expect chosen_drop(tab) == "Middle" and caption(tab)[0] == "Wound and ready"
}

test "a top that doesn't fit under the dome on the slope stops standing from either place" {
  tab = open_workshop("/?top=28b-1-1-1-1-1-1-1-1-1-1-1-1-1-1-1-1-1-1-28&pull=70&lean=30")
  for drop in Drop.all {
    tab.click(drop.label)
    expect pull_and_watch(tab).caption[0] == "Stopped standing"
  }
}

// The widths are on either side of those at which the controls change rows.
test "the drop can be seen and chosen at any width, by touch or by keys" {
  set_time_limit(120s)
  tab = open_phone()
  for width in [320, 390, 502, 503, 740, 921, 1280, 1440] {
    tab.resize(width, 800)
    for box in ["html", ".stage", ".drop"] {
      expect (width, box, tab.overflows_horizontally(css(box))) == (width, box, false)
    }

    tab.focus(lean_slider)
    for key in ["tab", "tab", "space"] { tab.press(key) }
    expect chosen_drop(tab) == "Middle"
    for key in ["shift+tab", "enter"] { tab.press(key) }
    expect chosen_drop(tab) == "Slope"
    for label in ["Middle", "Slope"] {
      tab.tap(label)
      expect chosen_drop(tab) == label
    }
  }
}

test "the chosen drop has a picture of its own, so it can be told without color" {
  tab = open_workshop()
  (chosen, other) = (css(".drop [aria-pressed=true] path"), css(".drop [aria-pressed=false] path"))
  (tick, ring) = (tab.attribute(chosen, "d"), tab.attribute(other, "d"))
  tab.click("Middle")
  expect tick != ring and (tab.attribute(chosen, "d"), tab.attribute(other, "d")) == (tick, ring)
}
