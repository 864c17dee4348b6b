// The advice in the caption: first the general kind, and then what a finished map adds.
import test_tabs { BrowserTab, css, wait }
import ./helpers {
  caption, chosen_drop, finish_map, lean_slider, open_phone, open_workshop, pull_and_watch,
  pull_slider, shown_code, square, squares, tallies, watch_it_stop,
}
import ./rules/advice { Advice }
import ./rules/helpers as rules { launched, to_its_end }

with test_tabs

fn advice_shown(tab: BrowserTab) -> Text {
  caption(tab)[1].cut_text(" s. ").1 else panic("no advice")
}

test "the advice leaves out a harder pull at 100%, and less lean at 0°" {
  set_time_limit(120s)
  for (top, pull, lean, verdict, advice) in [
    ("Carrot", "100", "10", "Toppled", "Try a wide band of brass low down."),
    ("Blank", "100", "20", "Stopped standing", "Try a finer tip."),
    ("Blank", "100", "10", "Tried to turn over", "A rounder belly might get it there."),
    ("Sleeper", "20", "0", "Circled", "A rounder tip would help it rise and sleep."),
    ("Sleeper", "20", "5", "Circled", "A rounder tip or less lean would help it rise and sleep."),
  ] {
    tab = open_workshop()
    tab.click(top)
    tab.type(pull_slider, pull)
    tab.type(lean_slider, lean)
    words = pull_and_watch(tab).caption
    expect (words[0], words[1].cut_text(" s. ").1) == (verdict, some(advice))
    tab.close()
  }
}

test "the finest tip isn't called blunt" {
  tab = open_workshop()
  tab.click("Flywheel")
  tab.type(pull_slider, "28")
  tab.type(lean_slider, "15")
  expect pull_and_watch(tab).caption
    == ["Wandered", "It spun for 2.9 s. Even the finest tip rolls along while a top is tilted."]
}

test "the advice is about the spin's own launch, wherever the sliders go afterwards" {
  tab = open_workshop()
  tab.click("Carrot")
  tab.type(pull_slider, "100")
  words: List<Text> = ["Toppled", "It spun for 0.3 s. Try a wide band of brass low down."]
  expect pull_and_watch(tab).caption == words
  tab.type(pull_slider, "50")
  wait(1s)
  expect caption(tab) == words and tab.value(pull_slider) == "50"
}

test "a top that ends on its heavy head rolled over, and the tippe top was lifted" {
  set_time_limit(120s)
  for (link, words) in [
    ("11-19-22-24-26b-27b&pull=40&lean=0", "It spun for 3.0 s. It rolled over onto its head."),
    (
      "12-19-23b-27b&drop=middle&pull=80&lean=0",
      "It spun for 3.2 s. It rolled over onto its head.",
    ),
  ] {
    tab = open_workshop("/?top={link}")
    expect pull_and_watch(tab).caption == ["Turned over", words]
    tab.close()
  }

  tippe = open_workshop()
  tippe.click("Tippe top")
  expect pull_and_watch(tippe).caption == [
    "Turned over",
    "It spun for 10.4 s. Friction lifted its heavy end, and stood it on its head.",
  ]
}

test "a caption that's up changes when the map finishes, and its offer turns the top over" {
  set_time_limit(720s)
  tab = open_workshop()
  tab.click("Tippe top")
  finish_map(tab)
  tippe_map = squares(tab)
  tab.click("Narrower")
  expect shown_code(tab) == "8-13b-16-18-18-20-19b-20-19-18-16-14-5-4-5"
  expect squares(tab).all(it => it.is_empty())
  guess = pull_and_watch(tab).caption
  expect guess[0] == "Tried to turn over"
  expect advice_shown(tab) == "A harder pull or a rounder belly might get it there."
  tab.click("Try every launch")
  wait(200ms)
  expect tab.is_visible("Stop") and caption(tab) == guess and tab.count(css(".offer")) == 0
  wait(1s)
  expect tallies(tab)[..2] == ["Turned over 3, 16 fewer", "Tried to turn over 34, 16 more"]
  promised = advice_shown(tab)
  tab.press_in("Launch it at 70% and 15°", "enter")
  expect tab.is_focused(css(".caption"))
  ending = watch_it_stop(tab)
  expect (ending.verdict, ending.launch) == ("Turned over", "70% and 15°")
  expect promised == "At 70% and 15° it turns over, and spins for {ending.time}."
  expect advice_shown(tab) == "Friction lifted its heavy end, and stood it on its head."
  expect tab.count(css(".offer")) == 0

  for _ in 0..2 { tab.click("Undo") }
  expect squares(tab) == tippe_map and tallies(tab)[0] == "Turned over 19, 16 more"
}

test "the launch that's named is the nearest to the spin's own, wherever the sliders go" {
  set_time_limit(720s)
  tab = open_workshop()
  tab.click("4×")
  finish_map(tab)
  tab.click(square(60, 30))
  watch_it_stop(tab)
  words: List<Text> = [
    "Toppled",
    "It spun for 0.1 s. At 50% and 30° it wanders, and spins for 13.5 s.",
  ]
  expect caption(tab) == words
  tab.type(pull_slider, "100")
  tab.type(lean_slider, "0")
  expect caption(tab) == words and tab.is_visible("Launch it at 50% and 30°")
  tab.click(square(70, 30))
  watch_it_stop(tab)
  expect advice_shown(tab) == "At 70% and 25° it sleeps upright, and spins for 27.9 s."
}

test "a launch between the squares is advised too, but a tapped one gets the general advice" {
  set_time_limit(720s)
  tab = open_workshop()
  tab.click("Acorn")
  finish_map(tab)
  map = squares(tab)
  expect pull_and_watch(tab).caption[0] == "Circled" and tab.is_visible("Launch it at 80% and 5°")
  for button in ["Pull the string", "Tap"] { tab.click(button) }
  watch_it_stop(tab)

  var spin = launched("Acorn")
  spin.tap(0.0)
  outcome = to_its_end(spin).outcome()
  expect outcome.verdict is not (:slept | :turned_over)
  expect advice_shown(tab) == Advice.general.words(outcome) and tab.count(css(".offer")) == 0
  expect squares(tab) == map
}

test "the Carrot is told that no launch does better, and isn't asked for one" {
  set_time_limit(720s)
  tab = open_workshop()
  tab.click("Carrot")
  finish_map(tab)
  expect pull_and_watch(tab).caption[0] == "Toppled" and tab.count(css(".offer")) == 0
  expect advice_shown(tab) == "No launch on the map does better. Try a wide band of brass low down."
}

test "after a spin from the middle, the advice says that its launch is from the slope" {
  set_time_limit(720s)
  tab = open_workshop()
  for button in ["Tippe top", "Middle"] { tab.click(button) }
  tab.type(lean_slider, "0")
  finish_map(tab)
  expect pull_and_watch(tab).caption == [
    "Circled",
    "It spun for 16.8 s. At 70% and 0° from the slope it turns over, and spins for 9.4 s.",
  ]

  tab.click("Launch it at 70% and 0° from the slope")
  expect chosen_drop(tab) == "Slope" and watch_it_stop(tab).in_short() == "Turned over, 9.4 s"
}

test "after a spin from the middle, the advice owns that only the slope's launches were tried" {
  set_time_limit(720s)
  tab = open_workshop("/?top=7-8-11-14-17-20-22-24-24-22-15-7-3-3-3-4&drop=middle&pull=50&lean=0")
  finish_map(tab)
  expect pull_and_watch(tab).caption == [
    "Circled",
    "It spun for 13.0 s. No launch on the slope's map does better, but one from the middle might. Try a rounder tip.",
  ]

  // The words go by the spin's own drop, and not by the one that's chosen now.
  tab.click("Slope")
  expect advice_shown(tab).contains("from the middle")
  tab.type(pull_slider, "20")
  expect pull_and_watch(tab).caption
    == ["Circled", "It spun for 6.3 s. No launch on the map does better. Try a rounder tip."]
}

// A touch screen gets taller buttons than a narrow window does.
test "on a phone, the offer is clear of the caption's words, and can be tapped" {
  set_time_limit(480s)
  tab = open_phone("/?top=2b-5b-3-1-1&pull=10&lean=30", width: each(340, 390))
  finish_map(tab)
  expect pull_and_watch(tab).caption[0] == "Toppled" and not tab.overflows_horizontally(css(".map"))
  expect not tab.bounding_box(css(".offer")).overlaps(tab.bounding_box(css(".caption p")))
  offered = tab.name_of(css(".offer"))
  tab.tap(css(".offer"))
  expect offered == "Launch it at {tab.value(pull_slider)}% and {tab.value(lean_slider)}°"
  expect tab.is_enabled("Tap")
}
