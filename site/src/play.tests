import test_tabs { BrowserTab, css, open_tab, wait }
import ./helpers {
  lean_slider, open_workshop, pull_and_watch, pull_slider, shown_code, watch_it_stop,
}
import ./helpers { drag_string, keep_as }
import ./rules/helpers as rules { played_out }
import ./rules/profile

with test_tabs

// No classic has this top or this launch, so nothing can give them by default.
const code = "2b-4-7-10-14-14-16-18-20-21-21b-20-17-10-3-3"

fn turn_by_hand(drop: Str = "Slope") -> BrowserTab {
  tab = open_workshop()
  for button in ["Acorn", "Wider", "Add a band", "4×", drop] { tab.click(button) }
  tab.type(pull_slider, "73")
  tab.type(lean_slider, "17")
  expect shown_code(tab) == code
  tab
}

// Leaves another top spinning, with another launch and a tap, for the next spin to be kept from.
fn spin_another(tab: BrowserTab) {
  for button in ["Rambler", "Pull the string", "Tap"] { tab.click(button) }
  wait(500ms)
}

test "the page spins the top and the launch that it shows, and the least change tells" {
  set_time_limit(120s)
  spin = played_out(profile.of(code), Launch { pull: 73, lean: 17 })
  tab = turn_by_hand()
  first = pull_and_watch(tab)
  outcome = spin.outcome()
  expect first.in_short() == "{outcome.verdict.label}, {outcome.seconds.to_fixed(1)} s"
  expect (first.launch, first.taps) == ("73% and 17°", "0")

  // The chart counts down from 100, for a lean of 90°.
  points = first.leans.words().list()
  expect points.size == spin.story.readings.size and points.size > 100
  for i, reading in spin.story.readings {
    expect points[i] == "{i},{(100.0 * (1.0 - reading.lean / 90.0)).to_fixed(1)}"
  }

  tab.type(pull_slider, "74")
  expect pull_and_watch(tab).leans != first.leans
}

test "a link gives a friend the very same spin, at another frame rate and speed" {
  set_time_limit(120s)
  tab = turn_by_hand(drop: each("Slope", "Middle"))
  first = pull_and_watch(tab)
  tab.click("Copy link")
  query = (tab.copied() else "").cut('?').1 else panic("no link was copied")
  friend = open_tab("/?{query}", browser: "friend")
  friend.set_frame_rate(3)
  friend.click("Pull the string")
  expect watch_it_stop(friend, within: 30s) == first
}

test "a top from the shelf gives the very same spin, before a reload and after" {
  set_time_limit(120s)
  tab = turn_by_hand(drop: each("Slope", "Middle"))
  first = pull_and_watch(tab)
  keep_as(tab, "Plum")
  spin_another(tab)
  tab.click("Plum")
  expect pull_and_watch(tab) == first

  spin_another(tab)
  tab.reload()
  expect shown_code(tab) != code
  tab.click("Plum")
  expect pull_and_watch(tab) == first
}

test "launching again gives the very same spin, whatever has been done since" {
  set_time_limit(120s)
  tab = turn_by_hand(drop: each("Slope", "Middle"))
  tab.click("Pull the string")
  tab.type(pull_slider, "90")
  tab.type(lean_slider, "2")
  first = watch_it_stop(tab)

  // With a second row in the logbook, the first spin is no longer at the top.
  tab.click("Carrot")
  expect pull_and_watch(tab) != first
  spin_another(tab)
  tab.click("Launch spin 1 again")
  expect watch_it_stop(tab) == first
  expect shown_code(tab) == code and tab.count(css(".logbook tbody button")) == 3
}

test "a dragged string spins as the slider does, and launching again leaves out the taps" {
  set_time_limit(120s)
  tab = turn_by_hand()
  first = pull_and_watch(tab)
  tab.type(pull_slider, "90")
  drag_string(tab, 0.73 * 280.0)
  tab.pointer_up()
  expect watch_it_stop(tab) == first

  tab.click("Pull the string")
  tab.click("Tap")
  expect watch_it_stop(tab).leans != first.leans
  tab.click("Launch spin 3 again")
  expect watch_it_stop(tab) == first
}
