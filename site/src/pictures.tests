// What's drawn in the dish and on the chart.
import test_tabs { BrowserTab, css, wait }
import ./helpers {
  caption, chart_line, dish_spot, is_wood_at, lean_slider, open_workshop, pull_and_watch,
  pull_slider, watch_it_stop,
}
import ./rules/classics
import ./rules/helpers as rules { launched, to_its_end }
import ./rules/launch { Drop, Launch }
import ./rules/top { Top }
import ./viewpoint

with test_tabs

// The trail is pale and the glaze is blue, so red tells them apart.
fn brightest_near(tab: BrowserTab, x: F64, y: F64) -> Int {
  (across, down) = dish_spot(tab, x, y)
  spots = [(0.0, 0.0), (1.0, 0.0), (-1.0, 0.0), (0.0, 1.0), (0.0, -1.0)]
  spots.map(((dx, dy)) => tab.color_at(css("#dish"), across + dx, down + dy).r).max() else 0
}

// Whether the Sleeper's belly and its string's ring are each drawn where this drop holds them.
fn is_drawn_at(tab: BrowserTab, drop: Drop) -> (Bool, Bool) {
  top = Top(classics.sleeper.profile)
  body = Launch { lean: 30, drop }.held(top)
  (belly, neck) = (
    viewpoint.whole_dish.project(body.position + body.axis() * 9.0),
    viewpoint.whole_dish.project(body.position + body.axis() * (37.5 - top.balance)),
  )

  (is_wood_at(tab, belly.x, belly.y), brightest_near(tab, neck.x + 157.0, neck.y - 26.0) > 200)
}

// The Carrot's balance point is 34 mm from its tip, and is held near (278, 225) in the picture. So
// its lower part is straight below that when it's upright, and swings to the right as it leans.
test "the held top is drawn at its lean" {
  tab = open_workshop()
  tab.click("Carrot")
  tab.type(lean_slider, "0")
  wait(300ms)
  expect is_wood_at(tab, 278.0, 215.0) and is_wood_at(tab, 278.0, 305.0)
  expect not is_wood_at(tab, 318.0, 290.0)
  tab.type(lean_slider, "30")
  wait(300ms)
  expect is_wood_at(tab, 318.0, 290.0) and not is_wood_at(tab, 278.0, 305.0)
}

test "the held top and its string move to the chosen place, and nothing else changes" {
  set_time_limit(120s)
  tab = open_workshop()
  tab.type(pull_slider, "80")
  tab.type(lean_slider, "30")
  for chosen in [Drop.slope, Drop.middle, Drop.slope, Drop.middle] {
    tab.click(chosen.label)
    wait(300ms)
    for drop in Drop.all {
      expect is_drawn_at(tab, drop) == (drop == chosen, drop == chosen)
    }

    expect caption(tab) == ["Wound and ready", "This pull gives 2,150 rpm."]
    expect tab.is_disabled("Undo")
  }

  expect pull_and_watch(tab).in_short() == "Slept upright, 29.1 s"
}

test "a fallen top is drawn where it lies, and the chart's key adds up its moods" {
  set_time_limit(120s)
  spin = to_its_end(launched("Carrot"))
  tab = open_workshop()
  tab.click("Carrot")
  tab.click("Pull the string")
  ending = watch_it_stop(tab, within: 8s)
  expect ending.caption[0] == "Toppled"
  wait(300ms)
  for along in [-15.0, 0.0, 8.0] {
    pixel = viewpoint.whole_dish.project(spin.body.position + spin.body.axis() * along)
    expect is_wood_at(tab, pixel.x, pixel.y)
  }

  expect not is_wood_at(tab, 278.0, 215.0)
  rattled = F64(spin.story.readings.count(reading => reading.mood == :rattling)) / 20.0
  expect ending.key.has("Rattling to rest {rattled.to_fixed(1)} s")

  // Close up, it's in the middle of the picture.
  expect not is_wood_at(tab, 400.0, 270.0)
  tab.click("Close")
  wait(3s)
  expect is_wood_at(tab, 400.0, 270.0)
}

// The numbers come from the rules, by way of the camera that the page should be using.
test "the trail's view shows the line where the tip really went" {
  set_time_limit(120s)
  tab = open_workshop()
  tab.click("Trail")
  expect pull_and_watch(tab).caption[0] == "Slept upright"
  wait(3s)
  spin = to_its_end(launched("Sleeper"))
  expect caption(tab)[1].starts_with("It spun for {spin.story.seconds_spun().to_fixed(1)} s.")
  (size, middle) = (spin.trail.high - spin.trail.low, (spin.trail.high + spin.trail.low) / 2.0)
  scale = min(700.0 / size.x, 400.0 / size.y)
  longest = spin.trail.strokes.max_by(stroke => stroke.size) else panic("no trail")
  for point in [longest[20], longest[100], longest[200]] {
    offset = (point - middle) * scale
    expect brightest_near(tab, 400.0 + offset.x, 295.0 - offset.y) > 120
  }

  expect brightest_near(tab, 700.0, 270.0) < 60
}

test "the chart follows the spin" {
  tab = open_workshop()
  expect tab.is_visible("Each spin is charted here as it goes.")
  tab.click("4×")
  tab.click("Pull the string")
  wait(4s)
  expect tab.texts(css(".scales span")) == ["Spin, up to 2,000 rpm", "Lean, up to 45°", "0 to 20 s"]

  // It starts at 1,749 of 2,000 rpm and 13 of 45 degrees, and the chart counts down from 100.
  expect chart_line(tab, "speed").starts_with("0,12.6 ")
  expect chart_line(tab, "lean").starts_with("0,71.1 ")
  expect tab.texts(css("figcaption span")).any(it => it.starts_with("Asleep "))
}
