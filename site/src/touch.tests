// Fingers on a phone, where the dish and the lathe lie in the way of a scroll.
import test_tabs { BrowserTab, css, open_blank_tab, wait }
import ./helpers { lathe_spot, logged, shown_code, sleeper, watch_it_stop }

with test_tabs

fn open_phone() -> BrowserTab {
  tab = open_blank_tab()
  tab.add_touch_screen()
  tab.visit("/")
  tab.resize(390, 800)
  tab.set_frame_rate(4)
  tab
}

fn scrolled(tab: BrowserTab) -> F64 { -tab.bounding_box(css("main")).y }

// Puts a finger on the first point, slides it through the others and lifts it. Returns whether the
// page scrolled.
fn swipe(tab: BrowserTab, target: Str, path: [(F64, F64)]) -> Bool {
  tab.finger_down(target, path[0].0, path[0].1)
  before = scrolled(tab)
  for (x, y) in path[1..] { tab.finger_move(target, x, y) }
  tab.finger_up()
  scrolled(tab) != before
}

// Each point is a band, and a height above the axis.
fn swipe_lathe(tab: BrowserTab, path: [(F64, F64)]) -> Bool {
  swipe(tab, css("#lathe"), path.map(((band, radius)) => lathe_spot(tab, band, radius)))
}

fn start_spin(tab: BrowserTab) {
  for button in ["4×", "Pull the string"] { tab.tap(button) }
  wait(1s)
}

// The verdict, the time and the taps of the spin that's under way, once it's over.
fn ending(tab: BrowserTab) -> (Text, Text, Text) {
  watch_it_stop(tab)
  row = logged(tab)
  (row[1], row[2], row[5])
}

test "a swipe up over the dish only scrolls, and a finger that lifts in place taps" {
  set_time_limit(120s)
  tab = open_phone()
  start_spin(tab)
  expect swipe(tab, css("#dish"), [(80.0, 200.0), (80.0, 60.0)])
  expect ending(tab) == ("Slept upright", "28.2 s", "0")
  start_spin(tab)
  expect not swipe(tab, css("#dish"), [(80.0, 120.0)])
  expect ending(tab).2 == "1"
}

test "a mouse taps as its button goes down, and not again as it comes up" {
  set_time_limit(120s)
  tab = open_phone()
  start_spin(tab)
  tab.point_at(css("#dish"), 80.0, 120.0)
  tab.pointer_down()
  expect ending(tab).2 == "1"
  start_spin(tab)
  tab.pointer_up()
  expect ending(tab).2 == "0"
}

test "a swipe up from the empty space on the lathe only scrolls" {
  set_time_limit(120s)
  tab = open_phone()
  start_spin(tab)
  expect swipe_lathe(tab, [(8.0, -27.0), (8.0, 0.0)])
  expect shown_code(tab) == sleeper and tab.is_disabled("Undo")
  expect ending(tab) == ("Slept upright", "28.2 s", "0")
}

test "a drag from the outline, a touch that lifts in place and a level drag all cut" {
  set_time_limit(120s)
  tab = open_phone()
  cuts: List<(List<(F64, F64)>, Text)> = [
    ([(8.0, 7.0), (8.0, 15.0)], "3b-6-10-15-21b-22b-15-15-3-2-2-2-3-4"),
    ([(8.0, -20.0)], "3b-6-10-15-21b-22b-15-20-3-2-2-2-3-4"),
    ([(1.0, -25.0), (12.0, -25.0)], "25b-25-25-25-25b-25b-25-25-25-25-25-25-3-4"),
  ]

  for (path, cut) in cuts {
    expect not swipe_lathe(tab, path)
    expect shown_code(tab) == cut
    tab.tap("Undo")
    expect shown_code(tab) == sleeper and tab.is_disabled("Undo")
  }
}
