// Reading the shelf that this browser has saved, which may be old or damaged.
import json { Json, RawJson }
import ./collection { Collection, Design }
import ./profile { Material }

// Reads each top by itself, so that a damaged one costs no other. Returns none if there's no list
// of tops, so that text that has lost it isn't taken for an empty shelf.
pub fn from_text(text: Str) -> Collection? {
  saved = try json.try_decode<SavedShelf>(text)
  designs = saved.designs.filter_map(it => read_top(it.text()))
  Collection { designs, unreadable: saved.designs.size - designs.size }
}

// This is the whole rule for whether a top can be read. It has to be a Design, and it mustn't have
// lost a field whose default would make it another top. Only the drop may be missing, and only from
// a launch that has no other field that might have been it, as before there was a choice of drop.
fn read_top(text: Str) -> Design? {
  design = try decode_design(text)
  saved = try json.try_decode<SavedTop>(text)
  has_every_material = saved.profile.bands.all(band => band.material is not none)
  has_pull_and_lean = saved.launch.has("pull") and saved.launch.has("lean")
  has_no_other_field = saved.launch.all((name, _) => name is "pull" | "lean")
  is_drop_known = saved.launch.has("drop") or has_no_other_field
  if has_every_material and has_pull_and_lean and is_drop_known { design } else { none }
}

// This reads the top as a shelf of one. The compiler only checks a change to the saved types
// against saved/ for as long as the page reads a Collection. `decode` is faster than `try_decode`.
fn decode_design(text: Str) -> Design? {
  shelf = json.decode<Collection>(`{"designs":[` + text + "]}") catch _ { return none }
  shelf.designs.first()
}

// These only show what's in the text, with no defaults filled in. `json.parse` could do that too,
// but it's slower, and would add a second parser to the page.
data SavedShelf is Json { designs: List<RawJson> }
data SavedTop is Json { profile: SavedProfile, launch: Map<Text, RawJson> }
data SavedProfile is Json { bands: List<SavedBand> }
data SavedBand is Json { material: Material? }
