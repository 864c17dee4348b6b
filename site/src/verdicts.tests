// What the caption, the chart's key and the logbook call a spin that's over.
import test_tabs
import ./helpers { logged, open_workshop, pull_and_watch }

with test_tabs

test "the caption and the logbook tell a top that stands from one that lies" {
  set_time_limit(120s)
  tab = open_workshop("/?top=20-20-20-20-20-20-20-20-3-3-3-3-3-3&pull=70&lean=10")
  expect pull_and_watch(tab).caption
    == ["Stopped standing", "It spun for 1.9 s. Try a harder pull, or a finer tip."]
  expect logged(tab, "What it did") == ["Stopped standing"]
  tab.close()

  other = open_workshop("/?top=1-28-28-3-3&pull=10&lean=10")
  expect pull_and_watch(other).caption
    == ["Toppled", "It spun for 0.1 s. Try a harder pull, or a wide band of brass low down."]
  expect logged(other, "What it did") == ["Toppled"]
}

test "the page says that a wobbling top circled, and that one on its side toppled" {
  set_time_limit(120s)
  tab = open_workshop("/?top=12-12-15-20b&pull=68&lean=1")
  wobble = pull_and_watch(tab)
  expect wobble.caption[0] == "Circled" and wobble.key.has("Turning over 1.2 s")
  expect logged(tab, "What it did") == ["Circled"]
  tab.visit("/?top=4b-2-1-1b&pull=84&lean=6")
  expect pull_and_watch(tab).caption[0] == "Toppled"
  expect logged(tab, "What it did") == ["Toppled"]
}
