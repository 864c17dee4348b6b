// Fingers on a phone, where the dish and the lathe lie in the way of a scroll.
import random
import test_tabs { BrowserTab, css, wait }
import ./helpers {
  caption, dish_spot, lathe_spot, open_phone, pull_slider, shown_code, sleeper, watch_it_stop,
}
import ./rules/classics

with test_tabs

// The hover is to get the target on the screen, so that the wheel can be turned over it.
fn bring_to_middle(tab: BrowserTab, target: Str) {
  tab.hover(target)
  box = tab.bounding_box(target)
  tab.scroll_by(target, 0.0, box.y + box.height / 2.0 - 400.0)
}

// Puts a finger on the first point, slides it through the others and lifts it. Returns whether the
// target scrolled. When a cut clears the chart, the browser keeps the lathe in place to the pixel.
fn swipe(tab: BrowserTab, target: Str, path: [(F64, F64)]) -> Bool {
  bring_to_middle(tab, target)
  tab.finger_down(target, path[0].0, path[0].1)
  before = tab.bounding_box(target).y
  for (x, y) in path[1..] { tab.finger_move(target, x, y) }
  tab.finger_up()
  (tab.bounding_box(target).y - before).abs() > 1.0
}

// Each point is a band, and a height above the axis.
fn swipe_lathe(tab: BrowserTab, path: [(F64, F64)]) -> Bool {
  swipe(tab, css("#lathe"), path.map(((band, radius)) => lathe_spot(tab, band, radius)))
}

fn start_spin(tab: BrowserTab) {
  for button in ["4×", "Pull the string"] { tab.tap(button) }
  wait(1s)
}

// The Sleeper's spin ends as it does when it's left alone.
fn expect_undisturbed(tab: BrowserTab) {
  ending = watch_it_stop(tab)
  expect (ending.in_short(), ending.taps) == ("Slept upright, 28.2 s", "0")
}

test "a swipe up over the dish only scrolls, and a finger that lifts in place taps" {
  set_time_limit(120s)
  tab = open_phone()
  start_spin(tab)
  expect swipe(tab, css("#dish"), [(80.0, 200.0), (80.0, 60.0)])
  expect_undisturbed(tab)
  start_spin(tab)
  expect not swipe(tab, css("#dish"), [(80.0, 120.0)])
  expect watch_it_stop(tab).taps == "1"
}

test "a finger that drags up over a held top only scrolls, and a level drag pulls the string" {
  tab = open_phone()
  expect swipe(tab, css("#dish"), [(80.0, 200.0), (80.0, 60.0)])
  expect caption(tab)[0] == "Wound and ready" and tab.value(pull_slider) == "65"

  // This is 17.5% of the dish's width.
  expect not swipe(tab, css("#dish"), [dish_spot(tab, 420.0, 200.0), dish_spot(tab, 560.0, 200.0)])
  expect tab.is_enabled("Tap") and caption(tab)[1] == "0.0 s · 1,350 rpm · leaning 13°"
  expect tab.value(pull_slider) == "50"
}

test "a mouse taps as its button goes down, and not again as it comes up" {
  set_time_limit(120s)
  tab = open_phone()
  start_spin(tab)
  tab.point_at(css("#dish"), 80.0, 120.0)
  tab.pointer_down()
  expect watch_it_stop(tab).taps == "1"
  start_spin(tab)
  tab.pointer_up()
  expect watch_it_stop(tab).taps == "0"
}

test "a swipe up from the empty space on the lathe only scrolls" {
  set_time_limit(120s)
  tab = open_phone()
  start_spin(tab)
  expect swipe_lathe(tab, [(8.0, -27.0), (8.0, 0.0)])
  expect shown_code(tab) == sleeper and tab.is_disabled("Undo")
  expect_undisturbed(tab)
}

test "a drag from the outline, a touch that lifts in place and a level drag all cut" {
  set_time_limit(120s)
  tab = open_phone()
  cuts: List<(List<(F64, F64)>, Text)> = [
    ([(8.0, 7.0), (8.0, 15.0)], "3b-6-10-15-21b-22b-15-15-3-2-2-2-3-4"),
    ([(8.0, -20.0)], "3b-6-10-15-21b-22b-15-20-3-2-2-2-3-4"),
    ([(1.0, -25.0), (12.0, -25.0)], "25b-25-25-25-25b-25b-25-25-25-25-25-25-3-4"),
  ]

  for (path, cut) in cuts {
    expect not swipe_lathe(tab, path)
    expect shown_code(tab) == cut
    tab.tap("Undo")
    expect shown_code(tab) == sleeper and tab.is_disabled("Undo")
  }
}

test "a finger near the outline cuts as it lands, and a still one farther off only as it lifts" {
  tab = open_phone()
  for (height, while_down, once_lifted) in [(10.0, "10", "10"), (20.0, "7", "20")] {
    bring_to_middle(tab, css("#lathe"))
    (x, y) = lathe_spot(tab, 8.0, height)
    tab.finger_down(css("#lathe"), x, y)
    expect tab.texts(css(".swatch"))[7] == while_down
    wait(1s)
    expect tab.texts(css(".swatch"))[7] == while_down
    tab.finger_up()
    expect tab.texts(css(".swatch"))[7] == once_lifted
    tab.tap("Undo")
    expect shown_code(tab) == sleeper
  }
}

test "a scroll leaves the top, its spin and Undo alone, wherever it starts and however it bends" {
  set_time_limit(240s)
  tab = open_phone()
  tab.tap("Wider")
  tab.tap("Undo")
  start_spin(tab)
  var rng = random.new(1)
  for part in ["#dish", ".picture", ".controls", ".shelf", ".materials", ".band-controls", ".map"] {
    for _ in 0..6 {
      box = tab.bounding_box(css(part))
      (x, y) = (box.width * (0.05 + 0.9 * rng.float()), box.height * (0.05 + 0.9 * rng.float()))
      bend = (x + 60.0 * (rng.float() - 0.5), y - 60.0)
      end = (box.width * rng.float(), y - 70.0)
      expect (part, x, y, swipe(tab, css(part), [(x, y), bend, end])) == (part, x, y, true)
    }
  }

  expect shown_code(tab) == sleeper and tab.is_disabled("Undo") and tab.is_enabled("Redo")
  expect_undisturbed(tab)
}

// Each drag goes 12 mm up or down, or three bands along, and then on to any spot. The distances
// from the outline are on either side of 5 mm, both outside the top and within it.
test "a finger on the lathe cuts if it lands near the outline or sets off level, or else scrolls" {
  set_time_limit(480s)
  tab = open_phone()
  start_spin(tab)
  var rng = random.new(2)
  for _ in 0..80 {
    (first, last, radius) = (rng.below(14), rng.below(14), 1 + rng.below(28))
    off = [-12.0, -5.4, -4.6, 0.0, 4.6, 5.4, 12.0][rng.below(7)]
    distance = F64(classics.sleeper.profile.bands[first].radius) + off
    if not (0.0 <= distance <= 29.0) { continue }
    (band, height) = (F64(first + 1), distance * [1.0, -1.0][rng.below(2)])
    (along, up) = [(0.0, 12.0), (1.0, -12.0), (3.0, 0.0), (-3.0, 3.0)][rng.below(4)]
    path = [(band, height), (band + along, height + up), (F64(last + 1), F64(radius))]
    scrolls = off.abs() > 5.0 and up.abs() == 12.0

    // The last leg of a scroll stays level, so that it can't bring the page back to where it was.
    is_scrolled =
      swipe_lathe(tab, if scrolls { [path[0], path[1], (path[2].0, path[1].1)] } else { path })
    expect (path, is_scrolled) == (path, scrolls)
    if not scrolls {
      expect (path, tab.texts(css(".swatch"))[last]) == (path, "{radius}")
      tab.tap("Undo")
      tab.tap("Pull the string")
    }

    expect shown_code(tab) == sleeper and tab.is_disabled("Undo") and tab.is_enabled("Tap")
  }
}

test "a finger that's interrupted, or slips up without scrolling, neither taps nor cuts" {
  set_time_limit(120s)
  tab = open_phone()
  start_spin(tab)
  tab.finger_down(css("#dish"), 80.0, 120.0)
  tab.cancel_touch()
  bring_to_middle(tab, css("#lathe"))
  (x, y) = lathe_spot(tab, 8.0, -20.0)
  tab.finger_down(css("#lathe"), x, y)
  tab.cancel_touch()
  expect not swipe_lathe(tab, [(8.0, -20.0), (8.0, -17.5)])
  expect shown_code(tab) == sleeper
  expect_undisturbed(tab)

  // The lathe is ready for the next finger, whose cut can be as fine as a mouse's.
  expect not swipe_lathe(tab, [(8.0, 7.0), (8.0, 8.0)])
  expect shown_code(tab) == "3b-6-10-15-21b-22b-15-8-3-2-2-2-3-4"
}

test "a second finger can't scroll the page from under a cut" {
  set_time_limit(120s)
  tab = open_phone()
  bring_to_middle(tab, css("#lathe"))
  before = tab.bounding_box(css("#lathe")).y
  (from, to) = (lathe_spot(tab, 9.0, each(3.0, 20.0)), lathe_spot(tab, 12.0, 20.0))
  tab.finger_down(css("#lathe"), from.0, from.1)
  tab.finger_move(css("#lathe"), to.0, to.1)
  tab.finger_down(css(".figures"), 100.0, 50.0, finger: 2)
  tab.finger_move(css(".figures"), 100.0, -100.0, finger: 2)
  for finger in [2, 1] { tab.finger_up(finger: finger) }
  expect tab.bounding_box(css("#lathe")).y == before and tab.texts(css(".swatch"))[11] == "20"
}
