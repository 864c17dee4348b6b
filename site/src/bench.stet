// The work on the lathe, the launch that's set for it, and their history.
import ./rules/classics
import ./rules/history { History }
import ./rules/launch { Drop, Launch, Lean, Pull }
import ./rules/profile { Cut, Material, Profile, Radius }
import ./rules/top { Top }

// A drag of the chisel. It's one step in the history, however many cuts it makes.
data Stroke { pointer: Int, before: Profile, at: Cut }

pub var work = classics.sleeper.profile
pub var how = classics.sleeper.launch
pub live top = Top(@work)

var chosen: Size = 4
var stroke: Stroke? = none
var history = History()

// The band that the controls apply to. An undo may have removed the one that was chosen.
pub live selected: Size = min(@chosen, @work.bands.size - 1)
pub live band = @work.bands[@selected]
pub live chisel = @stroke?.at
pub live can_undo = @history.can_undo()
pub live can_redo = @history.can_redo()

pub fn set_pull(pull: Pull) { @how.pull = pull }
pub fn set_lean(lean: Lean) { @how.lean = lean }
pub fn set_drop(drop: Drop) { @how.drop = drop }
pub fn select(band: Int) { @chosen = band.clamp(0, @work.bands.size - 1) }

pub fn start_stroke(pointer: Int, cut: Cut) {
  if @stroke is some(other) and other.pointer != pointer { return }
  keep_stroke()
  @stroke = Stroke { pointer, before: @work, at: cut }
  move_stroke(pointer, cut)
}

pub fn move_stroke(pointer: Int, cut: Cut) {
  held = @stroke else return
  if held.pointer != pointer { return }
  @work.carve(held.at, cut)
  @stroke = Stroke { ..held, at: cut }
  @chosen = cut.band
}

pub fn end_stroke(pointer: Int) {
  if @stroke?.pointer == pointer { keep_stroke() }
}

// The browser took the pointer away, so what it cut may not have been meant.
pub fn cancel_stroke(pointer: Int) {
  held = @stroke else return
  if held.pointer != pointer { return }
  @work = held.before
  @stroke = none
}

// Every other change does this first, so that the chisel is never left at a band that has gone.
fn keep_stroke() {
  held = @stroke.take() else return
  @history.record_cut(held.before, @work, @how)
}

fn change(make_change: fn(edit Profile)) {
  keep_stroke()
  before = copy @work
  make_change(edit @work)
  @history.record_cut(before, @work, @how)
}

// Unlike `mount`, this leaves nothing to undo.
pub fn start_with(first: Profile, its: Launch) {
  @work = first
  @how = its
}

pub fn mount(other: Profile, its: Launch) {
  keep_stroke()
  @history.mount(edit @work, edit @how, other, its)
}

pub fn widen(by: Int) {
  radius = Radius.of(@band.radius + by) else return
  cut = Cut { band: @selected, radius }
  change(it => it.carve(cut, cut))
}

pub fn set_material(band: Size, material: Material) {
  @chosen = band
  change(it => it.set_material(band, material))
}

pub fn swap_material(band: Size) {
  set_material(band, if @work.bands[band].material == :wood { :brass } else { :wood })
}

pub fn add_band() {
  at = @selected
  change(it => it.double_band(at))
}

pub fn remove_band() {
  at = @selected
  change(it => it.remove_band(at))
}

pub fn step_back() {
  keep_stroke()
  @history.undo(edit @work, edit @how)
}

pub fn step_forward() {
  keep_stroke()
  @history.redo(edit @work, edit @how)
}
