import ./profile

// This is as the page saved it before there was a choice of drop.
const plum = `{"name":"Plum","profile":{"bands":[{"radius":1,"material":"brass"},`
  + `{"radius":9,"material":"wood"},{"radius":3,"material":"wood"}]},"launch":{"pull":20,"lean":5}}`

const shelf = `{"designs":[` + plum + "]}"

test "a shelf that's already saved opens on the slope, and gains only that when it's saved again" {
  design = Design {
    name: "Plum",
    profile: profile.of("1b-9-3"),
    launch: Launch { pull: 20, lean: 5, drop: :slope },
  }

  expect from_saved(shelf) == Collection { designs: [design] }
  expect json.encode(Collection { designs: [design], unreadable: 2 })
    == shelf.replace(`"lean":5`, `"lean":5,"drop":"slope"`)
}

// Each spoils one top's text, by putting the second part in place of the first.
table Damage   | part: Str      | spoiled: Str {
  wide_band    | `"radius":`    | `"radius":99`
  odd_material | `"material":"` | `"material":"old `
  no_bands     | `"bands":`     | `"bands":[],"was":`
  hard_pull    | `"pull":`      | `"pull":99`
  wordy_lean   | `"lean":`      | `"lean":"far","was":`
  two_leans    | `"lean":`      | `"lean":1,"lean":`
  odd_drop     | `"lean":`      | `"drop":"rim","lean":`
  no_launch    | `"launch":`    | `"lunch":`
  null_name    | `"name":`      | `"name":null,"was":`
}

type Saved = whole(Text, Profile, Launch) | damaged(Damage) | stray(Int?)

test "whatever is damaged, every other top is read and outlasts a save, and the rest are counted" (
  tops: List<Saved>,
) {
  var texts = List<Text>(), whole = List<Design>()
  for top in tops {
    texts.push(match top {
      :whole(name, shape, how) => {
        design = Design { name, profile: shape, launch: how }
        whole.push(design)
        json.encode(design)
      }
      :damaged(damage) => plum.replace(damage.part, damage.spoiled)
      :stray(number) => json.encode(number)
    })
  }

  read = from_saved(`{"designs":[` + texts.join(",") + "]}") else panic("the shelf was lost")
  expect read.designs == whole and read.unreadable == tops.size - whole.size
  expect from_saved(json.encode(read)) == Collection { designs: whole }
}

test "a field that the page doesn't know is no damage" {
  expect from_saved(shelf.replace("\{", `{"note":1,`)) == from_saved(shelf)
}

test "a shelf that's cut short, or has lost its list, isn't taken for an empty one" {
  for size in 0..shelf.size { expect from_saved(shelf.first_bytes(size)) is none }
  for text in [shelf.replace("designs", "desings"), `{"designs":null}`, `{"designs":7}`, "[]"] {
    expect from_saved(text) is none
  }
}
