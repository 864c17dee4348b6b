// What Undo and Redo bring back. For a cut that's the shape, and the sliders stay where they are.
// For a top that was mounted, from the shelf, the logbook or the map, it's the launch as well.
import extra/undo
import ./launch { Launch }
import ./profile { Profile }
import ./setup { Setup }

type Step = cut | mount

// Each version remembers the step that led to it, which is the one that's undone to leave it, and
// redone to come back.
data Version { setup: Setup, reached_by: Step }

pub type History { versions: undo.History<Version>, latest: Step = :cut }
  claim @versions.max_steps > 0

pub fn History.new() -> History { History { versions: undo.History<Version>.new() } }
pub fn History.can_undo(self) -> Bool { @versions.can_undo() }
pub fn History.can_redo(self) -> Bool { @versions.can_redo() }

pub fn History.record_cut(edit self, uncut: Profile, current: Setup) {
  if current.profile != uncut {
    @record(:cut, Setup { profile: uncut, launch: current.launch })
  }
}

pub fn History.mount(edit self, edit current: Setup, next: Setup) {
  claim current == next

  if next != current { @record(:mount, current) }
  current = next
}

fn History.record(edit self, step: Step, before: Setup) {
  @versions.record(Version { setup: before, reached_by: @latest })
  @latest = step
}

pub fn History.undo(edit self, edit current: Setup) {
  var version = Version { setup: current, reached_by: @latest }
  if not @versions.undo(edit version) { return }
  bring_back(edit current, version.setup, @latest)
  @latest = version.reached_by
}

pub fn History.redo(edit self, edit current: Setup) {
  var version = Version { setup: current, reached_by: @latest }
  if not @versions.redo(edit version) { return }
  @latest = version.reached_by
  bring_back(edit current, version.setup, @latest)
}

fn bring_back(edit current: Setup, recorded: Setup, step: Step) {
  match step {
    :cut => current.profile = recorded.profile
    :mount => current = recorded
  }
}

// The two rules below are only here to be proved. They hold after any earlier history, and wherever
// the sliders are moved before the Undo and before the Redo.
pub fn a_mount_comes_back_with_its_launch(
  take history: History,
  mine: Setup,
  other: Setup,
  before_undo: Launch,
  before_redo: Launch,
) -> Bool {
  claim result or other == mine

  var current = mine
  history.mount(edit current, other)
  current.launch = before_undo
  history.undo(edit current)
  is_undone = current == mine
  current.launch = before_redo
  history.redo(edit current)
  is_undone and current == Setup { profile: other.profile, launch: before_undo }
}

pub fn a_cut_comes_back_without_the_sliders(
  take history: History,
  mine: Setup,
  cut: Profile,
  before_undo: Launch,
  before_redo: Launch,
) -> Bool {
  claim result or cut == mine.profile

  var current = Setup { ..mine, profile: cut }
  history.record_cut(mine.profile, current)
  current.launch = before_undo
  history.undo(edit current)
  is_undone = current == Setup { profile: mine.profile, launch: before_undo }
  current.launch = before_redo
  history.redo(edit current)
  is_undone and current == Setup { profile: cut, launch: before_redo }
}
