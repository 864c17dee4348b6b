// The choice of where a top is dropped, and the spins that it gives.
import test_tabs { css, wait }
import ./helpers {
  caption, chosen_drop, drag_string, lean_slider, open_phone, open_workshop, pull_and_watch,
  watch_it_stop,
}
import ./rules/launch { Drop }

with test_tabs

test "the page opens on the slope, and the middle stays chosen from pull to pull" {
  set_time_limit(240s)
  tab = open_workshop()
  expect chosen_drop(tab) == "Slope"
  expect pull_and_watch(tab).in_short() == "Slept upright, 28.2 s"
  tab.click("Rambler")
  expect pull_and_watch(tab).in_short() == "Wandered, 14.7 s"
  tab.click("Middle")
  for _ in 0..2 {
    expect pull_and_watch(tab).in_short() == "Slept upright, 15.8 s"
  }

  // This is the Rambler's own pull of 75%.
  drag_string(tab, 210.0)
  tab.pointer_up()
  expect watch_it_stop(tab).in_short() == "Slept upright, 15.8 s" and chosen_drop(tab) == "Middle"
}

test "a drop that's chosen during a spin is for the next one, which the key can pull" {
  set_time_limit(120s)
  tab = open_workshop()
  for button in ["4×", "Rambler", "Pull the string"] { tab.click(button) }
  wait(1s)
  tab.click("Middle")
  expect watch_it_stop(tab).in_short() == "Wandered, 14.7 s"
  tab.press("s")
  expect watch_it_stop(tab).in_short() == "Slept upright, 15.8 s"
}

test "the Carrot topples from the middle too, and a cut leaves the middle chosen" {
  tab = open_workshop()
  tab.click("Carrot")
  tab.type(lean_slider, "0")
  tab.click("Middle")
  expect pull_and_watch(tab).in_short() == "Toppled, 0.5 s"
  tab.click("Wider")
  expect chosen_drop(tab) == "Middle" and caption(tab)[0] == "Wound and ready"
}

test "a top that doesn't fit under the dome on the slope stops standing from either place" {
  tab = open_workshop("/?top=28b-1-1-1-1-1-1-1-1-1-1-1-1-1-1-1-1-1-1-28&pull=70&lean=30")
  for drop in Drop.all {
    tab.click(drop.label)
    expect pull_and_watch(tab).caption[0] == "Stopped standing"
  }
}

// The widths are on either side of those at which the controls change rows.
test "the drop can be seen and chosen at any width, by touch or by keys" {
  set_time_limit(120s)
  tab = open_phone()
  for width in [320, 390, 502, 503, 740, 921, 1280, 1440] {
    tab.resize(width, 800)
    for box in ["html", ".stage", ".drop"] {
      expect (width, box, tab.overflows_horizontally(css(box))) == (width, box, false)
    }

    tab.focus(lean_slider)
    for key in ["tab", "tab", "space"] { tab.press(key) }
    expect chosen_drop(tab) == "Middle"
    for key in ["shift+tab", "enter"] { tab.press(key) }
    expect chosen_drop(tab) == "Slope"
    for label in ["Middle", "Slope"] {
      tab.tap(label)
      expect chosen_drop(tab) == label
    }
  }
}

test "the chosen drop has a picture of its own, so it can be told without color" {
  tab = open_workshop()
  (chosen, other) = (css(".drop [aria-pressed=true] path"), css(".drop [aria-pressed=false] path"))
  (tick, ring) = (tab.attribute(chosen, "d"), tab.attribute(other, "d"))
  tab.click("Middle")
  expect tick != ring and (tab.attribute(chosen, "d"), tab.attribute(other, "d")) == (tick, ring)
}
