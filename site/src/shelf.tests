import json
import test_tabs { BrowserTab, becomes_true, css, wait }
import ./helpers { chosen_drop, open_workshop, shown_code, sleeper, lean_slider, pull_slider }
import ./helpers { keep_as, logged, pull_and_watch, shown_setup, watch_it_stop }
import ./rules/helpers as rules { classic }

with test_tabs

fn own_tops(tab: BrowserTab) -> List<Text> { tab.texts(css("li:has(.remove) .tile")) }
fn lit_tops(tab: BrowserTab) -> List<Text> { tab.texts(css(".tile[aria-pressed=true]")) }
fn warnings(tab: BrowserTab) -> List<Text> { tab.texts(css(".shelf [role=alert]")) }
fn saved_text(tab: BrowserTab) -> Text { tab.stored(:local, "collection") else panic("no shelf") }

fn reload_with(tab: BrowserTab, saved: Str) {
  tab.store(:local, "collection", saved)
  tab.reload()
}

fn expect_on_the_shelf(tab: BrowserTab, wanted: [Design]) {
  expect own_tops(tab) == wanted.map(it => it.name)
  for design in wanted {
    tab.click(design.name)
    expect (shown_code(tab), tab.value(pull_slider), tab.value(lean_slider))
      == (design.profile.code(), "{design.launch.pull}", "{design.launch.lean}")
  }
}

// Keeps the Sleeper as Plum, and the Rambler at 60% and 4° from the middle as Pear.
fn keep_plum_and_pear(tab: BrowserTab) -> Text {
  keep_as(tab, "Plum")
  for button in ["Rambler", "Middle"] { tab.click(button) }
  tab.type(pull_slider, "60")
  tab.type(lean_slider, "4")
  keep_as(tab, "Pear")
  saved_text(tab)
}

test "the tippe top comes off the shelf with its launch, and turns over" {
  set_time_limit(120s)
  tab = open_workshop()
  tab.click("Tippe top")
  expect lit_tops(tab) == ["Tippe top"]
  expect (tab.value(pull_slider), tab.value(lean_slider)) == ("70", "10")
  tab.click("Pull the string")
  expect becomes_true(4s, () => tab.texts(css(".caption h2")) == ["On its head"])
  tab.click("4×")
  expect watch_it_stop(tab, within: 10s).caption[0] == "Turned over"
}

test "work that a top from the shelf replaced can be had back" {
  tab = open_workshop()
  tab.click("Wider")
  mine = shown_code(tab)
  expect tab.count(css(".tile[aria-pressed=true]")) == 0
  tab.click("Carrot")
  tab.click("Undo")
  expect shown_code(tab) == mine and mine != sleeper
}

test "a kept top outlasts a reload, with its launch" {
  tab = open_workshop()
  tab.click("Wider")
  tab.type(lean_slider, "3")
  mine = shown_code(tab)
  keep_as(tab, "  Plum ")
  tab.click("Carrot")
  tab.reload()
  expect own_tops(tab) == ["Plum"]
  tab.click("Plum")
  expect shown_code(tab) == mine and tab.value(lean_slider) == "3"
}

test "a name can't be blank or taken, and a canceled one is forgotten" {
  tab = open_workshop()
  keep_as(tab, "Plum")
  tab.click("Keep this top")
  for name in ["", "  ", "PLUM", "acorn"] {
    tab.type("Name", name)
    tab.press_in("Name", "enter")
    expect tab.is_disabled("Keep")
    expect tab.is_visible("There's already a top with that name.") == not name.is_blank()
  }

  tab.click("Cancel")
  tab.click("Keep this top")
  expect tab.value("Name") == "" and own_tops(tab) == ["Plum"]
}

test "a removed top can be put back" {
  tab = open_workshop()
  keep_as(tab, "Plum")
  keep_as(tab, "Pear")
  tab.click("Remove Plum")
  expect own_tops(tab) == ["Pear"]
  tab.click("Put it back")
  expect own_tops(tab) == ["Pear", "Plum"]
}

test "a removed top whose name has been taken goes back on the lathe, as a step to undo" {
  tab = open_workshop()
  for button in ["Acorn", "Middle"] { tab.click(button) }
  keep_as(tab, "Plum")
  for button in ["Remove Plum", "Carrot"] { tab.click(button) }
  keep_as(tab, "plum")
  tab.click("Put it back")
  expect tab.is_visible("Another top has that name now, so this one is on the lathe.")
  expect own_tops(tab) == ["plum"]
  expect shown_setup(tab) == (classic("Acorn").profile.code(), 80, 12, "Middle")
  tab.click("Undo")
  expect shown_setup(tab) == (classic("Carrot").profile.code(), 70, 10, "Slope")
}

test "two tabs share one shelf" {
  (first, second) = (open_workshop(), open_workshop())
  second.click("Keep this top")
  second.type("Name", "Plum")
  keep_as(first, "Plum")
  expect becomes_true(1s, () => second.is_disabled("Keep"))
  second.type("Name", "Pear")
  second.click("Keep")
  expect becomes_true(1s, () => own_tops(first) == ["Plum", "Pear"])
}

test "a saved top that's been cut through by hand isn't let onto the shelf" {
  tab = open_workshop()
  keep_as(tab, "Plum")
  reload_with(tab, saved_text(tab).replace(`"radius":7`, `"radius":0`))
  expect own_tops(tab).is_empty() and shown_code(tab) == sleeper
}

test "one damaged top costs only itself, and the shelf says so" {
  tab = open_workshop()
  for name in ["Plum", "Pear", "Fig"] {
    tab.click("Wider")
    keep_as(tab, name)
  }

  damaged = saved_text(tab).replace(`"radius":23`, `"radius":0`)
  reload_with(tab, damaged)
  expect own_tops(tab) == ["Plum", "Fig"] and saved_text(tab) == damaged
  expect warnings(tab) == ["1 top can't be read. Keeping or removing a top will drop it."]
  keep_as(tab, "New")
  expect warnings(tab).is_empty()
  tab.reload()
  expect own_tops(tab) == ["Plum", "Fig", "New"] and warnings(tab).is_empty()
}

test "the tops between damaged ones keep their launches, and outlast a keep or a removal" {
  set_time_limit(120s)
  plum = Design { ..classic("Acorn"), name: "Plum" }
  fig = Design { ..classic("Flywheel"), name: "Fig" }
  bad = json.encode(classics.sleeper).replace(`"pull":65`, `"pull":0`)
  text = `{"designs":[` + [bad, json.encode(plum), "null", json.encode(fig), bad].join(",") + "]}"
  tab = open_workshop()
  reload_with(tab, text)
  expect warnings(tab) == ["3 tops can't be read. Keeping or removing a top will drop them."]
  expect_on_the_shelf(tab, [plum, fig])
  expect saved_text(tab) == text

  is_removing = each(true, false)
  if is_removing { tab.click("Remove Plum") } else { keep_as(tab, "New") }
  expect warnings(tab).is_empty()
  tab.reload()
  expect_on_the_shelf(
    tab,
    if is_removing { [fig] } else { [plum, fig, Design { ..fig, name: "New" }] },
  )
}

test "a shelf that can't be read at all is warned of, and left alone until a top is kept" {
  tab = open_workshop()
  expect warnings(tab).is_empty()
  reload_with(tab, `{"designs":[`)
  expect tab.texts(css("li:not(:last-child) .tile")) == classics.all.map(it => it.name)
  expect warnings(tab) == ["Your saved shelf can't be read. Keeping a top will start a new one."]
  tab.click("Carrot")
  wait(10s)
  expect saved_text(tab) == `{"designs":[`
  keep_as(tab, "Plum")
  expect warnings(tab).is_empty()
  tab.reload()
  expect own_tops(tab) == ["Plum"] and warnings(tab).is_empty()
}

test "every open tab is warned of damage, which only a keep that goes through drops" {
  (first, second) = (open_workshop(), open_workshop())
  keep_as(first, "Plum")
  damaged = saved_text(first).replace(`{"designs":[`, `{"designs":[0,0,`)
  first.click("Remove Plum")
  first.store(:local, "collection", damaged)
  warning = "2 tops can't be read. Keeping or removing a top will drop them."
  expect becomes_true(1s, () => warnings(first) == [warning] and warnings(second) == [warning])

  // Its name is taken again, so this keeps nothing.
  first.click("Put it back")
  expect saved_text(first) == damaged and warnings(first) == [warning]
  keep_as(second, "Pear")
  expect becomes_true(1s, () => own_tops(first) == ["Plum", "Pear"] and warnings(first).is_empty())
}

test "if damage gives two tops one name, removing one leaves the other" {
  tab = open_workshop()
  keep_as(tab, "Top 1")
  tab.click("Carrot")
  keep_as(tab, "Top 2")
  tab.store(:local, "collection", saved_text(tab).replace("Top 2", "Top 1"))
  tab.visit("/")
  tab.click(css("li:has([aria-pressed=true]) .remove"))
  expect_on_the_shelf(tab, [Design { ..classic("Carrot"), name: "Top 1" }])
}

test "one shape that's kept with two launches goes by the name of the launch that's set" {
  tab = open_workshop("/?top=1-2-3-4&pull=20&lean=5")
  keep_as(tab, "Gentle")
  tab.type(pull_slider, "100")
  keep_as(tab, "Hard")
  for name in ["Gentle", "Hard"] {
    tab.click(name)
    tab.click("Pull the string")
    wait(5s)
    expect logged(tab, "Top")[0] == name
    expect lit_tops(tab) == [name]
  }

  // With neither launch, it's still that shape, and the logbook's rows keep their names.
  tab.type(pull_slider, "50")
  expect lit_tops(tab) == ["Gentle", "Hard"]
  expect logged(tab, "Top") == ["Hard", "Gentle"]
}

test "tops with one shape and launch are all lit, and a spin goes by the newest that's left" {
  set_time_limit(120s)
  tab = open_workshop()
  for name in ["Plum", "Pear"] { keep_as(tab, name) }
  expect lit_tops(tab) == ["Sleeper", "Plum", "Pear"]
  expect pull_and_watch(tab).in_short() == "Slept upright, 28.2 s"
  expect logged(tab, "Top") == ["Pear"]
  tab.click("Remove Pear")
  expect logged(tab, "Top") == ["Plum"]
}

test "a top that's kept with the other drop goes by its own name, and a classic is on the slope" {
  tab = open_workshop()
  for button in ["Carrot", "Middle"] { tab.click(button) }
  keep_as(tab, "Parsnip")
  for (name, drop) in [("Carrot", "Slope"), ("Parsnip", "Middle")] {
    tab.click(name)
    expect chosen_drop(tab) == drop and lit_tops(tab) == [name]
  }
}

test "a top whose material, pull, lean or drop is damaged is warned of, and not made into another" {
  set_time_limit(120s)
  tab = open_workshop()
  whole = keep_plum_and_pear(tab)
  for (part, spoiled, survivor) in [
    (`"radius":22,"material":"brass"`, `"radius":22,"materiak":"brass"`, "Pear"),
    (`"pull":65`, `"pulk":65`, "Pear"),
    (`"pull":65,`, "", "Pear"),
    (`"lean":13`, `"leak":13`, "Pear"),
    (`"lean":13,`, "", "Pear"),
    (`"drop":"middle"`, `"droX":"middle"`, "Plum"),
  ] {
    reload_with(tab, whole.replace(part, spoiled))
    expect own_tops(tab) == [survivor]
    expect warnings(tab) == ["1 top can't be read. Keeping or removing a top will drop it."]
  }
}

test "a launch with just a pull and a lean opens on the slope, without a warning" {
  tab = open_workshop()
  reload_with(tab, keep_plum_and_pear(tab).replace(`,"drop":"middle"`, ""))
  expect own_tops(tab) == ["Plum", "Pear"] and warnings(tab).is_empty()
  for button in ["Plum", "Middle", "Pear"] { tab.click(button) }
  expect (tab.value(pull_slider), tab.value(lean_slider), chosen_drop(tab)) == ("60", "4", "Slope")
}

test "a saved count, a launch in another order or an empty list is no damage, but a null drop is" {
  set_time_limit(120s)
  tab = open_workshop()
  keep_as(tab, "Plum")
  whole = saved_text(tab)
  reload_with(tab, whole.replace(`"designs"`, `"unreadable":3,"designs"`))
  expect own_tops(tab) == ["Plum"] and warnings(tab).is_empty()

  reload_with(tab, whole.replace(`{"pull":65,"lean":13,"drop":"slope"}`, `{"lean":4,"pull":60}`))
  for button in ["Middle", "Plum"] { tab.click(button) }
  expect shown_setup(tab) == (sleeper, 60, 4, "Slope") and warnings(tab).is_empty()

  reload_with(tab, whole.replace(`"drop":"slope"`, `"drop":null`))
  expect own_tops(tab).is_empty()
  expect warnings(tab) == ["1 top can't be read. Keeping or removing a top will drop it."]

  reload_with(tab, `{"designs":[]}`)
  expect own_tops(tab).is_empty() and warnings(tab).is_empty()
}
