// The tops that a collector has named and kept.
import json { Json }
import unicode
import ./launch { Launch }
import ./profile { Profile }
import ./setup { Setup }

pub const max_name_length = 24

// A top, and the launch that suits it.
pub data Design { key name: Text, profile: Profile, launch: Launch }
pub Design is Json

pub fn Design.setup(self) -> Setup { Setup { profile: @profile, launch: @launch } }

// `unreadable` counts the saved tops that were left out of `designs`. The next save drops them.
pub data Collection { designs: List<Design> = [], unreadable: Size = 0 }

pub Collection is Json { skip unreadable }

// Returns false, and keeps nothing, if the name is taken. A kept top is never written over.
pub fn Collection.keep(edit self, design: Design) -> Bool {
  claim result == not old @designs.any(it => is_same_name(it.name, design.name))
  claim @designs == if result { old @designs + [design] } else { old @designs }

  if @designs.any(it => is_same_name(it.name, design.name)) { return false }
  @designs.push(design)
  @unreadable = 0
  true
}

pub fn Collection.remove(edit self, design: Design) {
  // Every other top stays, and in its place, even one that damage has given the same name.
  claim @designs == (old @designs).filter(it => it != design)

  @designs.retain(it => it != design)
  @unreadable = 0
}

// The designs that a top may go by. One shape can be kept with several launches, and then it's the
// launch that tells them apart.
pub fn namesakes(designs: [Design], setup: Setup) -> List<Design> {
  claim every it in result { designs.has(it) and it.profile == setup.profile }
  claim if designs.any(it => it.profile == setup.profile) { not result.is_empty() }

  // A top that's just as it was kept goes by that name, and by none that has another launch.
  claim every kept in designs {
    if kept.profile == setup.profile and kept.launch == setup.launch {
      result.has(kept) and every it in result { it.launch == setup.launch }
    }
  }

  exact = designs.filter(it => it.profile == setup.profile and it.launch == setup.launch)
  if exact.is_empty() { designs.filter(it => it.profile == setup.profile) } else { exact }
}

pub fn is_same_name(a: Str, b: Str) -> Bool { unicode.name_key(a) == unicode.name_key(b) }
