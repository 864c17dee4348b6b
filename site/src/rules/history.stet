// What Undo and Redo bring back. For a cut that's the shape, and the sliders stay where they are.
// For a top that was mounted, from the shelf, the logbook or the map, it's the launch as well.
import extra/undo
import ./launch { Launch }
import ./profile { Profile }

type Step = cut | mount

// Each version remembers the step that led to it, which is the one that's undone to leave it, and
// redone to come back.
data Version { work: Profile, how: Launch, reached_by: Step }

pub type History { versions: undo.History<Version>, latest: Step = :cut }
  claim @versions.max_steps > 0

pub fn History.new() -> History { History { versions: undo.History<Version>.new() } }
pub fn History.can_undo(self) -> Bool { @versions.can_undo() }
pub fn History.can_redo(self) -> Bool { @versions.can_redo() }

pub fn History.record_cut(edit self, before: Profile, after: Profile, how: Launch) {
  if after != before { @record(:cut, before, how) }
}

pub fn History.mount(edit self, edit work: Profile, edit how: Launch, other: Profile, its: Launch) {
  claim work == other and how == its

  if other != work or its != how { @record(:mount, work, how) }
  work = other
  how = its
}

fn History.record(edit self, step: Step, work: Profile, how: Launch) {
  @versions.record(Version { work, how, reached_by: @latest })
  @latest = step
}

pub fn History.undo(edit self, edit work: Profile, edit how: Launch) {
  var version = Version { work, how, reached_by: @latest }
  if not @versions.undo(edit version) { return }
  work = version.work
  if @latest == :mount { how = version.how }
  @latest = version.reached_by
}

pub fn History.redo(edit self, edit work: Profile, edit how: Launch) {
  var version = Version { work, how, reached_by: @latest }
  if not @versions.redo(edit version) { return }
  work = version.work
  @latest = version.reached_by
  if @latest == :mount { how = version.how }
}

// The two rules below are only here to be proved. They hold after any earlier history, and wherever
// the sliders are moved before the Undo and before the Redo.
pub fn a_mount_comes_back_with_its_launch(
  take history: History,
  mine: (Profile, Launch),
  other: (Profile, Launch),
  before_undo: Launch,
  before_redo: Launch,
) -> Bool {
  claim result or other == mine

  var work = mine.0, how = mine.1
  history.mount(edit work, edit how, other.0, other.1)
  how = before_undo
  history.undo(edit work, edit how)
  is_undone = (work, how) == mine
  how = before_redo
  history.redo(edit work, edit how)
  is_undone and work == other.0 and how == before_undo
}

pub fn a_cut_comes_back_without_the_sliders(
  take history: History,
  mine: (Profile, Launch),
  cut: Profile,
  before_undo: Launch,
  before_redo: Launch,
) -> Bool {
  claim result or cut == mine.0

  history.record_cut(mine.0, cut, mine.1)
  var work = cut, how = before_undo
  history.undo(edit work, edit how)
  is_undone = work == mine.0 and how == before_undo
  how = before_redo
  history.redo(edit work, edit how)
  is_undone and work == cut and how == before_redo
}
