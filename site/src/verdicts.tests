// What the caption, the chart's key and the logbook call a spin that's over.
import test_tabs
import ./helpers { lean_slider, logged, open_workshop, pull_and_watch, pull_slider, watch_it_stop }

with test_tabs

test "README.md's first spin ends as it says" {
  set_time_limit(120s)
  tab = open_workshop("/?top=8-13b-16-18-19-20-19b-20-19-18-16-14-5-4-5&pull=70&lean=10")
  tab.click("Pull the string")
  expect watch_it_stop(tab).caption == [
    "Turned over",
    "It spun for 10.4 s. Friction lifted its heavy end, and stood it on its head.",
  ]
}

test "the caption and the logbook tell a top that stands from one that lies" {
  set_time_limit(120s)
  tab = open_workshop("/?top=20-20-20-20-20-20-20-20-3-3-3-3-3-3&pull=70&lean=10")
  expect pull_and_watch(tab).caption
    == ["Stopped standing", "It spun for 1.9 s. Try a harder pull, or a finer tip."]
  expect logged(tab, "What it did") == ["Stopped standing"]
  tab.close()

  other = open_workshop("/?top=1-28-28-3-3&pull=10&lean=10")
  expect pull_and_watch(other).caption
    == ["Toppled", "It spun for 0.1 s. Try a harder pull, or a wide band of brass low down."]
  expect logged(other, "What it did") == ["Toppled"]
}

test "the page says that a wobbling top circled, and that one on its side toppled" {
  set_time_limit(120s)
  tab = open_workshop("/?top=12-12-15-20b&pull=68&lean=1")
  wobble = pull_and_watch(tab)
  expect wobble.caption[0] == "Circled" and wobble.key.has("Turning over 1.2 s")
  expect logged(tab, "What it did") == ["Circled"]
  tab.visit("/?top=4b-2-1-1b&pull=84&lean=6")
  expect pull_and_watch(tab).caption[0] == "Toppled"
  expect logged(tab, "What it did") == ["Toppled"]
}

test "a top that has slept dead upright may be left on its tip, and never scrape or rattle" {
  set_time_limit(120s)
  tab = open_workshop()
  for button in ["Rambler", "Middle"] { tab.click(button) }
  tab.type(pull_slider, "70")
  tab.type(lean_slider, "0")
  ending = pull_and_watch(tab)
  expect ending.in_short() == "Slept upright, 17.4 s"
  expect ending.key == ["Asleep 15.8 s", "Nodding and circling 1.6 s", "Running down 1.6 s"]
}

test "a top that circled for longer than it wandered may still be said to have wandered" {
  set_time_limit(120s)
  tab = open_workshop()
  tab.click("Acorn")
  tab.type(pull_slider, "95")
  tab.type(lean_slider, "16")
  ending = pull_and_watch(tab)
  expect ending.in_short() == "Wandered, 14.3 s"
  expect ending.key.has("Nodding and circling 9.3 s") and ending.key.has("Wandering 5.0 s")
}

test "a top that turns on its side for many seconds has spun for less than one, and toppled" {
  set_time_limit(120s)
  shape = "8-13b-16-18-19-20-19b-20-19-18-16b-14b-5-4-5"
  ending = pull_and_watch(open_workshop("/?top={shape}&drop=middle&pull=100&lean=10"))
  expect ending.caption == ["Toppled", "It spun for 0.8 s. Try a wide band of brass low down."]
  expect ending.key.has("Scraping its side 12.5 s")
}

test "a top that only reaches its head as it runs down has tried to turn over" {
  set_time_limit(120s)
  tab = open_workshop("/?top=12-20-24-26-27-26-24-20-12&drop=middle&pull=100&lean=2")
  expect pull_and_watch(tab).caption
    == ["Tried to turn over", "It spun for 10.6 s. A rounder belly might get it there."]
}
