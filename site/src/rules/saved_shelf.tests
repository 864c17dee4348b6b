import ./launch { Launch }
import ./profile { Profile }

// This is as the page saved it before there was a choice of drop.
const plum = `{"name":"Plum","profile":{"bands":[{"radius":1,"material":"brass"},`
  + `{"radius":9,"material":"wood"},{"radius":3,"material":"wood"}]},"launch":{"pull":20,"lean":5}}`

const shelf = `{"designs":[` + plum + "]}"

test "a shelf that's already saved opens on the slope, and gains only that when it's saved again" {
  design = Design {
    name: "Plum",
    profile: profile.of("1b-9-3"),
    launch: Launch { pull: 20, lean: 5, drop: :slope },
  }

  expect from_text(shelf) == Collection { designs: [design] }
  expect json.encode(Collection { designs: [design], unreadable: 2 })
    == shelf.replace(`"lean":5`, `"lean":5,"drop":"slope"`)
}

// Each spoils one top's text, by putting the second part in place of the first.
table Damage   | part: Str      | spoiled: Str {
  wide_band    | `"radius":`    | `"radius":99`
  odd_material | `"material":"` | `"material":"old `
  no_bands     | `"bands":`     | `"bands":[],"was":`
  hard_pull    | `"pull":`      | `"pull":99`
  wordy_lean   | `"lean":`      | `"lean":"far","was":`
  two_leans    | `"lean":`      | `"lean":1,"lean":`
  odd_drop     | `"lean":`      | `"drop":"rim","lean":`
  no_launch    | `"launch":`    | `"lunch":`
  null_name    | `"name":`      | `"name":null,"was":`
}

type Saved = whole(Text, Profile, Launch) | damaged(Damage) | stray(Int?)

test "whatever is damaged, every other top is read and outlasts a save, and the rest are counted" (
  tops: List<Saved>,
) {
  var texts = List<Text>(), whole = List<Design>()
  for top in tops {
    texts.push(match top {
      :whole(name, shape, launch) => {
        design = Design { name, profile: shape, launch }
        whole.push(design)
        json.encode(design)
      }
      :damaged(damage) => plum.replace(damage.part, damage.spoiled)
      :stray(number) => json.encode(number)
    })
  }

  read = from_text(`{"designs":[` + texts.join(",") + "]}") else panic("the shelf was lost")
  expect read.designs == whole and read.unreadable == tops.size - whole.size
  expect from_text(json.encode(read)) == Collection { designs: whole }
}

test "a field that the page doesn't know is no damage, unless it may have been the drop" {
  with_drop = shelf.replace(`"lean":5`, `"lean":5,"drop":"slope"`)
  expect from_text(with_drop.replace("\{", `{"note":1,`)) == from_text(shelf)
  noted = shelf.replace("\{", `{"note":1,`)
  expect from_text(noted) == Collection { unreadable: 1 }
  expect from_text(noted.replace(`"note":1,"pull"`, `"pull"`)) == from_text(shelf)
}

test "a shelf that's cut short, or has lost its list, isn't taken for an empty one" {
  for size in 0..shelf.size { expect from_text(shelf.first_bytes(size)) is none }
  for text in [shelf.replace("designs", "desings"), `{"designs":null}`, `{"designs":7}`, "[]"] {
    expect from_text(text) is none
  }
}

data Spoiled { field: Text, text: Text }

// Every way to spoil one field of some JSON, at any depth. It's lost if there's no new name.
fn spoilings(node: json.Node, new_name: Str?) -> List<Spoiled> {
  var parts = List<Text>(), changes = List<(Size, Spoiled)>()
  if node.as_object() is some(members) {
    for json.Member { name, value } in members {
      renamed = new_name.map(other => "\"{other}\":{value.json()}") else ""
      if new_name != name {
        changes.push((parts.size, Spoiled { field: name, text: renamed }))
      }

      for inner in spoilings(value, new_name) {
        changes.push((parts.size, Spoiled { ..inner, text: "\"{name}\":{inner.text}" }))
      }

      parts.push("\"{name}\":{value.json()}")
    }
  } else if node.as_list() is some(items) {
    for item in items {
      for inner in spoilings(item, new_name) { changes.push((parts.size, inner)) }
      parts.push(item.json())
    }
  }

  changes.map(((at, change)) => {
    inside =
      (parts[..at] + [change.text] + parts[at + 1..]).filter(it => not it.is_empty()).join(",")
    Spoiled { ..change, text: if node.as_list() is none { "\{{inside}}" } else { "[{inside}]" } }
  })
}

// The fields are found in what's saved, so one that's added later is tried too.
test "whichever one field is lost or renamed, there's a warning, unless it's a lost drop" (
  design: Design,
) {
  saved = json.parse(json.encode(Collection { designs: [design] }))
  new_names: List<Text?> = [none, "other", "material", "pull", "drop"]
  for new_name in new_names {
    for Spoiled { field, text } in spoilings(saved.root(), new_name) {
      expected: Collection? = match field {
        "designs" => none
        "drop" if new_name is none => Collection {
          designs: [Design { ..design, launch: Launch { ..design.launch, drop: :slope } }],
        }
        else => Collection { unreadable: 1 }
      }

      expect (text, from_text(text)) == (text, expected)
    }
  }
}
