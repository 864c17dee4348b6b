import test_tabs { css, wait }
import ./helpers { chosen_drop, open_workshop, shown_code, sleeper, lean_slider, pull_slider }
import ./helpers { shown_setup }

with test_tabs

test "a link opens its top and its launch, with nothing to undo" {
  tab = open_workshop("/?top=2-9b-14-3&pull=40&lean=25")
  expect shown_code(tab) == "2-9b-14-3" and tab.is_disabled("Undo")
  expect (tab.value(pull_slider), tab.value(lean_slider)) == ("40", "25")
  expect chosen_drop(tab) == "Slope"
}

test "a link to a top in two pieces is refused, and a bad launch is replaced" {
  tab = open_workshop("/?top=5-0-5")
  expect shown_code(tab) == sleeper
  expect tab.is_visible("That link's top can't be turned on this lathe, so here's another.")
  tab.visit("/?top=5-1-5&pull=900&lean=x")
  expect shown_code(tab) == "5-1-5"
    and (tab.value(pull_slider), tab.value(lean_slider)) == ("70", "10")
}

test "the work on the lathe outlasts a reload" {
  tab = open_workshop("/?top=2-9b-14-3")
  tab.click("Band 3, wood")
  tab.type(pull_slider, "33")
  wait(1s)
  tab.reload()
  expect shown_code(tab) == "2-9b-14b-3" and tab.value(pull_slider) == "33"
}

test "a copied link has the very latest cut" {
  tab = open_workshop("/?top=2-9b-14-3")
  tab.click("Band 1, wood")
  tab.click("Copy link")
  expect (tab.copied() else "").ends_with("/?top=2b-9b-14-3&pull=70&lean=10")
}

test "the drop outlasts a reload, and a link only names it for the middle" {
  tab = open_workshop("/?top=2-9b-14-3&pull=40&lean=25")
  tab.click("Middle")
  wait(1s)
  expect tab.address().ends_with("/?top=2-9b-14-3&drop=middle&pull=40&lean=25")
  tab.reload()
  expect chosen_drop(tab) == "Middle" and tab.is_disabled("Undo")
  tab.click("Slope")
  wait(1s)
  expect tab.address().ends_with("/?top=2-9b-14-3&pull=40&lean=25")
}

test "a link whose drop can't be read opens on the slope, and says so" {
  tab = open_workshop("/?top=2-9b-14-3&drop=rim&pull=40&lean=25")
  expect (chosen_drop(tab), tab.value(pull_slider), tab.value(lean_slider)) == ("Slope", "40", "25")
  expect tab.is_visible("That link's drop can't be read, so this may be a different spin.")
}

test "a link whose pull and drop are both wrong keeps its lean, and is warned of once" {
  tab = open_workshop("/?top=2-9b-14-3&drop=rim&pull=4&lean=25")
  expect shown_setup(tab) == ("2-9b-14-3", 70, 25, "Slope")
  expect tab.count(css("[data-kind=warning]")) == 1
  expect tab.is_visible("That link's pull or lean can't be read, so this may be a different spin.")
}

test "a link that picks up a full stop says that its launch couldn't be read" {
  tab = open_workshop("/?top=2-9b-14-3&pull=40&lean=25.")
  expect shown_code(tab) == "2-9b-14-3"
  expect (tab.value(pull_slider), tab.value(lean_slider)) == ("40", "10")
  expect tab.is_visible("That link's pull or lean can't be read, so this may be a different spin.")
}

test "however a link is cut or added to, the page either shows just what it says or warns" {
  set_time_limit(120s)
  whole = each("/?top=2-9b-14-3&pull=40&lean=25", "/?top=2-9b-14-3&drop=middle&pull=40&lean=25")
  var links = List<Text>()
  for size in "/?top=".size..=whole.size { links.push(whole.first_bytes(size)) }
  for extra in [".", ")", "0"] {
    for part in ["-3", "=middle", "=40", "=25"] { links.push(whole.replace(part, part + extra)) }
  }

  tab = open_workshop()
  for link in links {
    tab.visit(link)
    drop = if chosen_drop(tab) == "Middle" { "&drop=middle" } else { "" }
    shown =
      "/?top={shown_code(tab)}{drop}&pull={tab.value(pull_slider)}&lean={tab.value(lean_slider)}"
    expect (link, tab.count(css("[data-kind=warning]")))
      == (link, if shown == link { 0 } else { 1 })
  }
}
