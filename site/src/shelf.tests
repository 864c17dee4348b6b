import json
import test_tabs { BrowserTab, becomes_true, css, wait }
import ./helpers { open_workshop, shown_code, sleeper, lean_slider, pull_slider }
import ./rules/launch { Launch }
import ./rules/profile { Profile }

with test_tabs

fn keep_as(tab: BrowserTab, name: Str) {
  tab.click("Keep this top")
  tab.type("Name", name)
  tab.click("Keep")
}

fn own_tops(tab: BrowserTab) -> List<Text> { tab.texts(css("li:has(.remove) .tile")) }
fn warnings(tab: BrowserTab) -> List<Text> { tab.texts(css(".shelf [role=alert]")) }
fn saved_shelf(tab: BrowserTab) -> Text { tab.stored(:local, "collection") else panic("no shelf") }

test "the tippe top comes off the shelf with its launch, and turns over" {
  set_time_limit(120s)
  tab = open_workshop()
  tab.click("Tippe top")
  expect tab.texts(css(".tile[aria-pressed=true]")) == ["Tippe top"]
  expect (tab.value(pull_slider), tab.value(lean_slider)) == ("70", "10")
  tab.click("Pull the string")
  expect becomes_true(4s, () => tab.texts(css(".caption h2")) == ["On its head"])
  tab.click("4×")
  expect becomes_true(10s, () => tab.is_visible("Turned over"))
}

test "work that a top from the shelf replaced can be had back" {
  tab = open_workshop()
  tab.click("Wider")
  mine = shown_code(tab)
  expect tab.count(css(".tile[aria-pressed=true]")) == 0
  tab.click("Carrot")
  tab.click("Undo")
  expect shown_code(tab) == mine and mine != sleeper
}

test "a kept top outlasts a reload, with its launch" {
  tab = open_workshop()
  tab.click("Wider")
  tab.type(lean_slider, "3")
  mine = shown_code(tab)
  keep_as(tab, "  Plum ")
  tab.click("Carrot")
  tab.reload()
  expect own_tops(tab) == ["Plum"]
  tab.click("Plum")
  expect shown_code(tab) == mine and tab.value(lean_slider) == "3"
}

test "a name can't be blank or taken, and a canceled one is forgotten" {
  tab = open_workshop()
  keep_as(tab, "Plum")
  tab.click("Keep this top")
  for name in ["", "  ", "PLUM", "acorn"] {
    tab.type("Name", name)
    tab.press_in("Name", "enter")
    expect tab.is_disabled("Keep")
    expect tab.is_visible("There's already a top with that name.") == not name.is_blank()
  }

  tab.click("Cancel")
  tab.click("Keep this top")
  expect tab.value("Name") == "" and own_tops(tab) == ["Plum"]
}

test "a removed top can be put back" {
  tab = open_workshop()
  keep_as(tab, "Plum")
  keep_as(tab, "Pear")
  tab.click("Remove Plum")
  expect own_tops(tab) == ["Pear"]
  tab.click("Put it back")
  expect own_tops(tab) == ["Pear", "Plum"]
}

test "two tabs share one shelf" {
  (first, second) = (open_workshop(), open_workshop())
  second.click("Keep this top")
  second.type("Name", "Plum")
  keep_as(first, "Plum")
  expect becomes_true(1s, () => second.is_disabled("Keep"))
  second.type("Name", "Pear")
  second.click("Keep")
  expect becomes_true(1s, () => own_tops(first) == ["Plum", "Pear"])
}

test "a saved top that's been cut through by hand isn't let onto the shelf" {
  tab = open_workshop()
  keep_as(tab, "Plum")
  tab.store(:local, "collection", saved_shelf(tab).replace(`"radius":7`, `"radius":0`))
  tab.reload()
  expect own_tops(tab).is_empty() and shown_code(tab) == sleeper
}

test "one damaged top costs only itself, and the shelf says so" {
  tab = open_workshop()
  for name in ["Plum", "Pear", "Fig"] {
    tab.click("Wider")
    keep_as(tab, name)
  }

  damaged = saved_shelf(tab).replace(`"radius":23`, `"radius":0`)
  tab.store(:local, "collection", damaged)
  tab.reload()
  expect own_tops(tab) == ["Plum", "Fig"] and saved_shelf(tab) == damaged
  expect warnings(tab) == ["1 top can't be read. Keeping or removing a top will drop it."]
  keep_as(tab, "New")
  expect warnings(tab).is_empty()
  tab.reload()
  expect own_tops(tab) == ["Plum", "Fig", "New"] and warnings(tab).is_empty()
}

// Each spoils one top's text, by putting the second part in place of the first.
table Damage   | part: Str      | spoiled: Str {
  wide_band    | `"radius":`    | `"radius":99`
  odd_material | `"material":"` | `"material":"old `
  no_bands     | `"bands":`     | `"bands":[],"was":`
  hard_pull    | `"pull":`      | `"pull":99`
  wordy_lean   | `"lean":`      | `"lean":"far","was":`
  two_leans    | `"lean":`      | `"lean":1,"lean":`
  no_launch    | `"launch":`    | `"lunch":`
  null_name    | `"name":`      | `"name":null,"was":`
}

type Saved = whole(Profile, Launch) | damaged(Damage) | stray(Int?)
type SavedTops = List<Saved> where it.size <= 5

fn expect_on_the_shelf(tab: BrowserTab, wanted: [Design]) {
  expect own_tops(tab) == wanted.map(it => it.name)
  for design in wanted {
    tab.click(design.name)
    expect (shown_code(tab), tab.value(pull_slider), tab.value(lean_slider))
      == (design.profile.code(), "{design.launch.pull}", "{design.launch.lean}")
  }
}

test "whatever is damaged, every other top shows and outlasts a save, and the rest are counted" (
  tops: SavedTops,
  is_removing: Bool,
) {
  set_time_limit(300s)
  var texts = List<Text>(), whole = List<Design>()
  for i, top in tops {
    texts.push(match top {
      :whole(profile, launch) => {
        whole.push(Design { name: "Top {i}", profile, launch })
        json.encode(whole[whole.size - 1])
      }
      :damaged(damage) => json.encode(classics.sleeper).replace(damage.part, damage.spoiled)
      :stray(number) => json.encode(number)
    })
  }

  text = `{"designs":[` + texts.join(",") + "]}"
  tab = open_workshop()
  tab.store(:local, "collection", text)
  tab.reload()
  lost = tops.size - whole.size
  expect warnings(tab).map(it => it.cut_text(" can't be read.").0 + "")
    == if lost == 0 { [] } else { [lost.with_noun("top", "tops")] }
  expect_on_the_shelf(tab, whole)
  expect saved_shelf(tab) == text

  if is_removing and not whole.is_empty() {
    tab.click("Remove {whole.remove(0).name}")
  } else {
    tab.click("Sleeper")
    keep_as(tab, "New")
    whole.push(Design { ..classics.sleeper, name: "New" })
  }

  expect warnings(tab).is_empty()
  tab.reload()
  expect_on_the_shelf(tab, whole)
}

test "a shelf that can't be read at all is warned of, and left alone until a top is kept" {
  tab = open_workshop()
  expect warnings(tab).is_empty()
  tab.store(:local, "collection", `{"designs":[`)
  tab.reload()
  expect tab.texts(css("li:not(:last-child) .tile")) == classics.all.map(it => it.name)
  expect warnings(tab) == ["Your saved shelf can't be read. Keeping a top will start a new one."]
  tab.click("Carrot")
  wait(10s)
  expect saved_shelf(tab) == `{"designs":[`
  keep_as(tab, "Plum")
  expect warnings(tab).is_empty()
  tab.reload()
  expect own_tops(tab) == ["Plum"] and warnings(tab).is_empty()
}

test "one shape that's kept with two launches goes by the name of the launch that's set" {
  tab = open_workshop("/?top=1-2-3-4&pull=20&lean=5")
  keep_as(tab, "Gentle")
  tab.type(pull_slider, "100")
  keep_as(tab, "Hard")
  for name in ["Gentle", "Hard"] {
    tab.click(name)
    tab.click("Pull the string")
    wait(5s)
    expect tab.texts(css(".logbook tbody td:nth-child(2)"))[0] == name
    expect tab.texts(css(".tile[aria-pressed=true]")) == [name]
  }

  // With neither launch, it's still that shape, and the logbook's rows keep their names.
  tab.type(pull_slider, "50")
  expect tab.texts(css(".tile[aria-pressed=true]")) == ["Gentle", "Hard"]
  expect tab.texts(css(".logbook tbody td:nth-child(2)")) == ["Hard", "Gentle"]
}
