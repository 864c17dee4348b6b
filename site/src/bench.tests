import test_tabs { BrowserTab, wait }
import ./helpers { lean_slider, open_workshop, pull_slider, shown_code, sleeper }

with test_tabs

const carrot = "1-2-3-4-5-6-7-8-9-10-11-12-12-12-12-10-4-3"

// The shape, the pull and the lean.
type Shown = (Text, Int, Int)

fn shown(tab: BrowserTab) -> Shown {
  (shown_code(tab), slider(tab, pull_slider), slider(tab, lean_slider))
}

fn slider(tab: BrowserTab, label: Str) -> Int { tab.value(label).to_int() else panic("no number") }

test "undoing a top from the shelf brings back the launch too, and undoing a cut doesn't" {
  mine = "3b-6-10-15-21b-22b-15-7-3-2-2-2-3-5"
  tab = open_workshop("/?top={mine}&pull=91&lean=3")
  tab.click("Carrot")
  tab.click("Undo")
  expect shown(tab) == (mine, 91, 3)
  tab.click("Redo")
  expect shown(tab) == (carrot, 70, 10)
  tab.click("Wider")
  tab.type(pull_slider, "40")
  tab.click("Undo")
  expect shown(tab) == (carrot, 40, 10)
}

test "a top from the shelf that changes only the launch is a step" {
  tab = open_workshop()
  tab.type(pull_slider, "91")
  expect tab.is_disabled("Undo")
  tab.click("Sleeper")
  expect shown(tab) == (sleeper, 65, 13) and tab.is_enabled("Undo")
  tab.click("Undo")
  expect shown(tab) == (sleeper, 91, 13)
}
