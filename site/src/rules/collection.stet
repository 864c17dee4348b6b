// The tops that a collector has named and kept.
import json { Json }
import unicode
import ./launch { Launch }
import ./profile { Material, Profile }

pub const max_name_length = 24

// A top, and the launch that suits it.
pub data Design { key name: Text, profile: Profile, launch: Launch }
pub Design is Json

// `unreadable` counts the saved tops that were left out of `designs`. The next save drops them.
pub data Collection { designs: List<Design> = [], unreadable: Size = 0 }

pub Collection is Json { skip unreadable }

// Returns none if the text can't be read at all. A whole shelf is read as the saved type that it
// is, so that changes to that type are still checked against saved/.
pub fn from_saved(text: Str) -> Collection? {
  saved = try json.try_decode<Unread>(text)
  if not saved.designs.all(has_its_fields) { return salvage(saved) }
  json.decode_saved<Collection>(text) catch _ { return salvage(saved) }
}

// A saved collection whose tops haven't been read yet. The list has no default, so text that has
// lost it isn't taken for an empty shelf.
data Unread is Json { designs: List<json.RawJson> }

// Reads each top by itself, so that a damaged one costs no other.
fn salvage(saved: Unread) -> Collection {
  designs =
    saved.designs.filter(has_its_fields).filter_map(it => json.try_decode<Design>(it.text()))
  Collection { designs, unreadable: saved.designs.size - designs.size }
}

// A saved top, without the defaults that would fill in a lost field and so make another top.
data SavedTop is Json { profile: SavedProfile, launch: Map<Text, json.RawJson> }
data SavedProfile is Json { bands: List<SavedBand> }
data SavedBand is Json { material: Material }

// A launch from before there was a choice of drop has none, but then it has no third field at all.
fn has_its_fields(saved: json.RawJson) -> Bool {
  top = json.try_decode<SavedTop>(saved.text()) else return false
  how = top.launch
  how.has("pull") and how.has("lean") and (how.has("drop") or how.size == 2)
}

// Returns false, and keeps nothing, if the name is taken. A kept top is never written over.
pub fn Collection.keep(edit self, design: Design) -> Bool {
  claim result == not old @designs.any(it => is_same_name(it.name, design.name))
  claim @designs == if result { old @designs + [design] } else { old @designs }

  if @designs.any(it => is_same_name(it.name, design.name)) { return false }
  @designs.push(design)
  @unreadable = 0
  true
}

pub fn Collection.remove(edit self, design: Design) {
  // Every other top stays, and in its place, even one that damage has given the same name.
  claim @designs == (old @designs).filter(it => it != design)

  @designs.retain(it => it != design)
  @unreadable = 0
}

// The designs that a top may go by. One shape can be kept with several launches, and then it's the
// launch that tells them apart.
pub fn namesakes(designs: [Design], profile: Profile, launch: Launch) -> List<Design> {
  claim every it in result { designs.has(it) and it.profile == profile }
  claim if designs.any(it => it.profile == profile) { not result.is_empty() }

  // A top that's just as it was kept goes by that name, and by none that has another launch.
  claim every kept in designs {
    if kept.profile == profile and kept.launch == launch {
      result.has(kept) and every it in result { it.launch == launch }
    }
  }

  exact = designs.filter(it => it.profile == profile and it.launch == launch)
  if exact.is_empty() { designs.filter(it => it.profile == profile) } else { exact }
}

pub fn is_same_name(a: Str, b: Str) -> Bool { unicode.name_key(a) == unicode.name_key(b) }
