// The shape on the lathe, the launch that's set for it, and their history.
import ./rules/classics
import ./rules/history { History }
import ./rules/launch { Drop, Launch, Lean, Pull }
import ./rules/profile { Cut, Material, Profile, Radius }
import ./rules/setup { Setup }
import ./rules/top { Top }

// A drag of the chisel. It's one step in the history, however many cuts it makes.
data Stroke { pointer: Int, before: Profile, at: Cut }

pub var setup = classics.sleeper.setup()

// Whatever reads just one of these halves is left alone when the other changes.
pub live profile = @setup.profile
pub live launch = @setup.launch
pub live top = Top(@profile)

var chosen: Size = 4
var stroke: Stroke? = none
var history = History()

// The band that the controls apply to. An undo may have removed the one that was chosen.
pub live selected: Size = min(@chosen, @profile.bands.size - 1)
pub live band = @profile.bands[@selected]
pub live chisel = @stroke?.at
pub live can_undo = @history.can_undo()
pub live can_redo = @history.can_redo()

pub fn set_pull(pull: Pull) { @setup.launch.pull = pull }
pub fn set_lean(lean: Lean) { @setup.launch.lean = lean }
pub fn set_drop(drop: Drop) { @setup.launch.drop = drop }
pub fn select(band: Int) { @chosen = band.clamp(0, @profile.bands.size - 1) }

pub fn start_stroke(pointer: Int, cut: Cut) {
  if @stroke is some(other) and other.pointer != pointer { return }
  keep_stroke()
  @stroke = Stroke { pointer, before: @profile, at: cut }
  move_stroke(pointer, cut)
}

pub fn move_stroke(pointer: Int, cut: Cut) {
  held = @stroke else return
  if held.pointer != pointer { return }
  @setup.profile.carve(held.at, cut)
  @stroke = Stroke { ..held, at: cut }
  @chosen = cut.band
}

pub fn end_stroke(pointer: Int) {
  if @stroke?.pointer == pointer { keep_stroke() }
}

// The browser took the pointer away, so what it cut may not have been meant.
pub fn cancel_stroke(pointer: Int) {
  held = @stroke else return
  if held.pointer != pointer { return }
  @setup.profile = held.before
  @stroke = none
}

// Every other change does this first, so that the chisel is never left at a band that has gone.
fn keep_stroke() {
  held = @stroke.take() else return
  @history.record_cut(held.before, @setup)
}

fn change(make_change: fn(edit Profile)) {
  keep_stroke()
  before = copy @profile
  make_change(edit @setup.profile)
  @history.record_cut(before, @setup)
}

// Unlike `mount`, this leaves nothing to undo.
pub fn start_with(first: Setup) { @setup = first }

pub fn mount(next: Setup) {
  keep_stroke()
  @history.mount(edit @setup, next)
}

pub fn widen(by: Int) {
  radius = Radius.of(@band.radius + by) else return
  cut = Cut { band: @selected, radius }
  change(it => it.carve(cut, cut))
}

pub fn set_material(band: Size, material: Material) {
  @chosen = band
  change(it => it.set_material(band, material))
}

pub fn swap_material(band: Size) {
  set_material(band, if @profile.bands[band].material == :wood { :brass } else { :wood })
}

pub fn add_band() {
  at = @selected
  change(it => it.double_band(at))
}

pub fn remove_band() {
  at = @selected
  change(it => it.remove_band(at))
}

pub fn step_back() {
  keep_stroke()
  @history.undo(edit @setup)
}

pub fn step_forward() {
  keep_stroke()
  @history.redo(edit @setup)
}
