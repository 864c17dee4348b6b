import test_tabs { BrowserTab, TestColor, becomes_true, css, open_blank_tab, open_tab }

pub const sleeper = "3b-6-10-15-21b-22b-15-7-3-2-2-2-3-4"
pub const pull_slider = "Pull, in percent"
pub const lean_slider = "Lean, in degrees"

// Frames are few, since every one of them has to be painted.
pub fn open_workshop(address: Str = "/") -> BrowserTab {
  tab = open_tab(address)
  tab.resize(1280, 900)
  tab.set_frame_rate(4)
  tab
}

pub fn open_phone(address: Str = "/", width: Int = 390) -> BrowserTab {
  tab = open_blank_tab()
  tab.add_touch_screen()
  tab.visit(address)
  tab.resize(width, 800)
  tab.set_frame_rate(4)
  tab
}

// The profile as the swatches under the lathe show it.
pub fn shown_code(tab: BrowserTab) -> Text {
  var parts = List<Text>()
  for i, radius in tab.texts(css(".swatch")) {
    is_brass = tab.count(css(".swatch[aria-label='Band {i + 1}, brass']")) == 1
    parts.push(if is_brass { "{radius}b" } else { radius })
  }

  parts.join("-")
}

pub fn chosen_drop(tab: BrowserTab) -> Text { tab.name_of(css(".drop [aria-pressed=true]")) }

// The shape, the pull, the lean and the drop.
pub type Shown = (Text, Int, Int, Text)

pub fn shown_setup(tab: BrowserTab) -> Shown {
  (shown_code(tab), slider(tab, pull_slider), slider(tab, lean_slider), chosen_drop(tab))
}

fn slider(tab: BrowserTab, label: Str) -> Int { tab.value(label).to_int() else panic("no number") }

// Where on the lathe's canvas a band is at this radius. Bands count from 1, as the page's do.
pub fn lathe_spot(tab: BrowserTab, band: F64, radius: F64) -> (F64, F64) {
  zoom = tab.bounding_box(css("#lathe")).width / 480.0
  tip = 240.0 - 9.0 * F64(tab.count(css(".swatch")))
  ((tip + 18.0 * (band - 0.5)) * zoom, (178.0 - 6.0 * radius) * zoom)
}

pub fn aim_chisel(tab: BrowserTab, band: F64, radius: F64) {
  (x, y) = lathe_spot(tab, band, radius)
  tab.point_at(css("#lathe"), x, y)
}

pub fn lathe_color(tab: BrowserTab, band: F64, radius: F64) -> TestColor {
  (x, y) = lathe_spot(tab, band, radius)
  tab.color_at(css("#lathe"), x, y)
}

// Where on the dish's canvas one of the picture's own pixels is. The picture is 800 by 540.
pub fn dish_spot(tab: BrowserTab, x: F64, y: F64) -> (F64, F64) {
  zoom = tab.bounding_box(css("#dish")).width / 800.0
  (x * zoom, y * zoom)
}

pub fn aim_at_dish(tab: BrowserTab, x: F64, y: F64) {
  (across, down) = dish_spot(tab, x, y)
  tab.point_at(css("#dish"), across, down)
}

// Draws the string to the right, and keeps hold of it. A full pull is 280 pixels.
pub fn drag_string(tab: BrowserTab, length: F64) {
  aim_at_dish(tab, 420.0, 200.0)
  tab.pointer_down()
  aim_at_dish(tab, 420.0 + length, 200.0)
}

pub fn is_wood_at(tab: BrowserTab, x: F64, y: F64) -> Bool {
  (across, down) = dish_spot(tab, x, y)
  color = tab.color_at(css("#dish"), across, down)
  color.a == 255 and color.r > 2 * color.b
}

pub fn keep_as(tab: BrowserTab, name: Str) {
  tab.click("Keep this top")
  tab.type("Name", name)
  tab.click("Keep")
}

pub fn finish_map(tab: BrowserTab) {
  tab.click("Try every launch")
  expect becomes_true(2s, () => tab.texts(css(".count")) == ["70 of 70 done"])
}

// What each square of the map says, row by row. One that's empty says nothing.
pub fn squares(tab: BrowserTab) -> List<Text> { tab.texts(css(".square")) }

pub fn square(pull: Int, lean: Int) -> Text { css(".square[aria-label^='{pull}% and {lean}°:']") }

// The label of the square that's marked, or nothing.
pub fn marked(tab: BrowserTab) -> Text {
  target = css(".square[aria-current=true]")
  if tab.count(target) == 0 { "" } else { tab.name_of(target) }
}

// Each line of a finished map's summary, without its longest spin.
pub fn tallies(tab: BrowserTab) -> List<Text> { tab.texts(css(".tally")) }

// A phone doesn't show these, so they can't be read from the page.
pub const logbook_headings: List<Text> = [
  "Spin", "Top", "What it did", "Spun for", "Pull", "Lean", "Taps", "Drop", "Again",
]

// The logbook's cells under one heading, newest spin first.
pub fn logged(tab: BrowserTab, heading: Str) -> List<Text> {
  at = logbook_headings.find(heading) else panic("no such heading")
  tab.texts(css(".logbook tbody td:nth-child({at + 1})"))
}

pub fn caption(tab: BrowserTab) -> List<Text> { tab.texts(css(".caption h2, .caption p")) }

// All that the page tells of a spin that's over, but for its number and its top's name.
pub data Ending {
  caption: List<Text>,

  // The chart has its speed and lean twenty times a second, and the key adds up its moods.
  speeds: Text,
  leans: Text,
  key: List<Text>,

  // These are from the logbook.
  verdict: Text,
  time: Text,
  launch: Text,
  taps: Text,
}

pub fn Ending.in_short(self) -> Text { "{@verdict}, {@time}" }

pub fn chart_line(tab: BrowserTab, name: Str) -> Text {
  tab.attribute(css("polyline.{name}"), "points") else panic("no such line")
}

// Waits for the spin that's under way to end.
pub fn watch_it_stop(tab: BrowserTab, within: Duration = 20s) -> ignorable Ending {
  expect tab.is_enabled("Tap")
  expect becomes_true(within, () => tab.is_disabled("Tap"))
  Ending {
    caption: caption(tab),
    speeds: chart_line(tab, "speed"),
    leans: chart_line(tab, "lean"),
    key: tab.texts(css("figcaption span")),
    verdict: logged(tab, "What it did")[0],
    time: logged(tab, "Spun for")[0],
    launch: "{logged(tab, "Pull")[0]} and {logged(tab, "Lean")[0]}",
    taps: logged(tab, "Taps")[0],
  }
}

pub fn pull_and_watch(tab: BrowserTab) -> Ending {
  for button in ["4×", "Pull the string"] { tab.click(button) }
  watch_it_stop(tab)
}
