import test_tabs { BrowserTab, css, wait }
import ./helpers { aim_chisel, lathe_color, lathe_spot, open_workshop, shown_code, sleeper }

with test_tabs

fn sweep(tab: BrowserTab, from: (F64, F64), to: (F64, F64)) {
  aim_chisel(tab, from.0, from.1)
  tab.pointer_down()
  aim_chisel(tab, to.0, to.1)
  tab.pointer_up()
}

test "a sweep of the chisel cuts every band on its way, and is undone in one step" {
  tab = open_workshop()
  expect shown_code(tab) == sleeper and tab.is_disabled("Undo")
  sweep(tab, (8.0, 20.0), (12.0, 8.0))
  cut = "3b-6-10-15-21b-22b-15-20-17-14-11-8-3-4"
  expect shown_code(tab) == cut
  aim_chisel(tab, 2.0, 25.0)
  expect shown_code(tab) == cut
  tab.click("Undo")
  expect shown_code(tab) == sleeper and tab.is_disabled("Undo")
  tab.click("Redo")
  expect shown_code(tab) == cut
}

test "the chisel can't cut through the axis, and works from below as well" {
  tab = open_workshop()
  sweep(tab, (3.0, 10.0), (3.0, 0.0))
  expect tab.texts(css("#radius")) == ["1 mm"] and tab.is_disabled("Narrower")
  tab.press_in(css("#lathe"), "down")
  sweep(tab, (14.0, -9.0), (14.0, -30.0))
  expect shown_code(tab) == "3b-6-1-15-21b-22b-15-7-3-2-2-2-3-28" and tab.is_disabled("Wider")
}

test "a press beside the work cuts nothing" {
  tab = open_workshop()
  sweep(tab, (-2.0, 20.0), (3.0, 20.0))
  expect shown_code(tab) == sleeper and tab.is_disabled("Undo")
}

test "a second finger is ignored, and a canceled touch leaves no cut" {
  tab = open_workshop()
  (x, y) = lathe_spot(tab, 10.0, 20.0)
  tab.finger_down(css("#lathe"), x, lathe_spot(tab, 10.0, 2.0).1)
  tab.finger_move(css("#lathe"), x, y)
  tab.finger_down(css("#lathe"), x - 100.0, y, finger: 2)
  expect shown_code(tab) == "3b-6-10-15-21b-22b-15-7-3-20-2-2-3-4"
  tab.cancel_touch()
  expect shown_code(tab) == sleeper and tab.is_disabled("Undo")
}

test "the keys and the buttons change the chosen band" {
  tab = open_workshop()
  for key in ["right", "right", "up", "up", "enter", "left", "down"] {
    tab.press_in(css("#lathe"), key)
  }

  expect shown_code(tab) == "3b-6-10-15-21b-21b-17b-7-3-2-2-2-3-4"
  tab.click("Band 1, brass")
  tab.click("Wider")
  tab.click("Add a band")
  tab.click("Brass")
  expect shown_code(tab) == "4b-4-6-10-15-21b-21b-17b-7-3-2-2-2-3-4"
}

test "adding or removing a band leaves the others as they were, at either end or between" {
  for (chosen, added, removed) in [
    (1, "2b-2b-9-14b-5", "9-14b-5"),
    (3, "2b-9-14b-14b-5", "2b-9-5"),
    (4, "2b-9-14b-5-5", "2b-9-14b"),
  ] {
    tab = open_workshop("/?top=2b-9-14b-5")
    for _ in chosen..4 { tab.press_in(css("#lathe"), "left") }
    tab.click("Add a band")
    expect shown_code(tab) == added
    tab.click("Remove this band")
    expect shown_code(tab) == "2b-9-14b-5"
    tab.click("Remove this band")
    expect shown_code(tab) == removed
    tab.close()
  }
}

test "bands can be removed down to three, even when it's the last that's chosen" {
  tab = open_workshop()
  tab.click("Band 14, wood")
  for _ in 0..11 { tab.click("Remove this band") }
  expect shown_code(tab) == "3b-6-10" and tab.is_disabled("Remove this band")
  expect tab.texts(css("#band")) == ["Band 3"]
}

// These figures are for a brass rod of radius 10 and length 42. They come from adding up thin coins
// in another program, with the same fourteen slices in each cap.
test "the figures are those of the top on the lathe" {
  tab = open_workshop()
  sweep(tab, (1.0, 10.0), (14.0, 10.0))
  for band in [2, 3, 4, 7, 8, 9, 10, 11, 12, 13, 14] { tab.click("Band {band}, wood") }
  expect tab.texts(css(".figures dt"))
    == ["Weight", "Balance point", "Resists spinning", "Resists tipping"]
  expect tab.texts(css(".figures dd"))
    == ["110.0 g", "21.0 mm from tip", "5,449 g·mm²", "18,280 g·mm²"]
}

test "the picture has the profile's shape and materials" {
  tab = open_workshop()
  wait(300ms)
  (brass, wood) = (lathe_color(tab, 6.0, 14.0), lathe_color(tab, 7.0, 8.0))
  expect brass.a == 255 and brass.g * 10 > brass.r * 7
  expect wood.a == 255 and wood.g * 10 < wood.r * 7
  expect lathe_color(tab, 6.0, -21.0).a == 255 and lathe_color(tab, 6.0, -23.0).a < 64
  expect lathe_color(tab, 11.0, -12.0).a < 64
  sweep(tab, (10.0, 14.0), (12.0, 14.0))
  wait(300ms)
  expect lathe_color(tab, 11.0, -12.0).a == 255
}

// The Sleeper balances 14.9 mm from its tip, which is just short of the end of band 5.
test "the balance mark is at the balance point" {
  tab = open_workshop()
  wait(300ms)
  expect lathe_color(tab, 5.65, -0.5).b > 220 and lathe_color(tab, 5.28, -0.5).r < 40
}
