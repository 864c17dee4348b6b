import test_tabs { css, wait }
import ./helpers { finish_map, logged, open_workshop, tallies, watch_it_stop }

with test_tabs

test "a finished map is summed up, and a longest spin is launched like a square" {
  set_time_limit(480s)
  tab = open_workshop()
  for button in ["4×", "Tippe top"] { tab.click(button) }
  blank = "This shape has no map yet. Trying every launch takes a few seconds."
  expect tab.is_visible(blank)

  // Until it's finished, there's only a key to the squares so far.
  tab.click("Try every launch")
  wait(45ms)
  expect tab.texts(css(".key li")) == ["Turned over", "Tried to turn over", "Circled"]
  expect tallies(tab).is_empty() and not tab.is_visible(blank)
  wait(1s)
  expect tallies(tab)
    == ["Turned over 19", "Tried to turn over 18", "Wandered 3", "Circled 26", "Stopped standing 4"]
  expect tab.texts(css(".summary button")) == [
    "14.9 s at 100% and 0°",
    "5.1 s at 30% and 20°",
    "4.5 s at 100% and 10°",
    "6.4 s at 40% and 30°",
    "1.9 s at 10% and 15°",
  ]

  expect tab.count(css(".summary p")) == 0
  tab.click("Launch the longest Turned over, 14.9 s at 100% and 0°")
  ending = watch_it_stop(tab)
  expect (ending.in_short(), ending.launch, ending.taps)
    == ("Turned over, 14.9 s", "100% and 0°", "0")
  expect logged(tab, "Top") == ["Tippe top"]
  tab.click("Undo")
  expect helpers.marked(tab).starts_with("70% and 10°")
}

test "counts are compared with the last finished map that was shown, down to none" {
  set_time_limit(720s)
  tab = open_workshop()
  finish_map(tab)

  // An unfinished map in between doesn't count.
  for button in ["Acorn", "Try every launch"] { tab.click(button) }
  wait(25ms)
  tab.click("Carrot")
  finish_map(tab)
  expect tallies(tab) == [
    "Slept upright none, 45 fewer",
    "Wandered none, 2 fewer",
    "Circled none, 8 fewer",
    "Toppled 70, 55 more",
  ]

  expect tab.count(css(".summary button")) == 1 and tab.count(css(".summary p")) == 1

  // With a brass head, it still always topples.
  tab.click("Band 18, wood")
  finish_map(tab)
  expect tallies(tab) == ["Toppled 70, the same"]

  // It's the last map that was shown that counts, and not the last that was made.
  tab.click("Sleeper")
  expect tallies(tab)[0] == "Slept upright 45, 45 more"
  tab.click("Carrot")
  expect tallies(tab)[3] == "Toppled 70, 55 more"

  // Leaving for a shape with no map, and coming back, changes nothing.
  for button in ["Blank", "Carrot"] { tab.click(button) }
  expect tallies(tab)[3] == "Toppled 70, 55 more"
}
