// What's happening in the dish: the string in the hand, and the spin.
import ./bench
import ./paint/camera { Pixel }
import ./rules/launch { Launch, Pull }
import ./rules/motion { ticks_per_second }
import ./rules/outcome { Outcome }
import ./rules/spin { Spin }
import ./sound

// A drag of this many of the picture's pixels is a full pull. One under a tenth of that is more
// likely to be a late tap, and doesn't count.
const full_pull = 280.0
const least_dragged_pull = 10

// A hidden tab gets no frames, so a longer gap than this many milliseconds counts as this one.
const longest_frame = 250.0

pub table Pace | label: Str | factor: F64 {
  slow         | "⅛×"       | 0.125
  real         | "1×"       | 1.0
  fast         | "4×"       | 4.0
}

data Tug { pointer: Int, from: Pixel, offset: Pixel = Pixel.zero() }

pub var pace = Pace.real

// This is none while the top is held above the dish.
pub var current: Spin? = none
pub var outcomes: List<Outcome> = []
var tug: Tug? = none

pub live is_moving = @current is some(spin) and not spin.is_over()
pub live string_offset = @tug?.offset else Pixel.zero()

// The pull that letting go of the string would give.
pub live dragged_pull: Pull? = {
  percent = (100.0 * @string_offset.length() / full_pull).round().to_int_clamped(0, 100)
  if percent < least_dragged_pull { none } else { Pull.of(percent) }
}

// What the sliders show, which follows the string while it's dragged.
pub live sliders = Launch { ..bench.launch, pull: @dragged_pull else bench.launch.pull }

// A spin that's over stays in the dish until the string is really being pulled again.
pub live is_held = @current is none or @dragged_pull is not none

pub fn set_pace(to: Pace) { @pace = to }

pub fn let_go() {
  @tug = none
  @current = Spin(bench.top, bench.launch)
}

// Launches a spin from the logbook or a square of the map, where it can be seen.
pub fn launch_as(outcome: Outcome) {
  bench.mount(outcome.setup())
  let_go()
  Window.scroll_into_view("dish")
}

pub fn pick_up() { @current = none }

pub fn tap(heading: F64) {
  if edit @current is some(spin) { spin.tap(heading) }
}

pub fn tap_from_left() { tap(0.0) }

pub fn grab_string(pointer: Int, at: Pixel) {
  if @tug is none or @tug?.pointer == pointer { @tug = Tug { pointer, from: at } }
}

pub fn draw_string(pointer: Int, to: Pixel) {
  if edit @tug is some(held) and held.pointer == pointer { held.offset = to - held.from }
}

pub fn release_string(pointer: Int) {
  if @tug?.pointer != pointer { return }
  if @dragged_pull is some(pull) {
    bench.set_pull(pull)
    let_go()
  }

  @tug = none
}

// Unlike `release_string`, this spins nothing, however far the string was drawn.
pub fn abandon_string(pointer: Int) {
  if @tug?.pointer == pointer { @tug = none }
}

// There's only one top, so it can't be in the dish while it's being changed on the lathe.
task follow_the_lathe {
  restart on bench.profile

  if @current is some(spin) and spin.top.profile != bench.profile { pick_up() }
}

task keep_time {
  run while @is_moving

  var last_frame = await Window.next_frame(), owed_ticks = 0.0
  loop {
    now = await Window.next_frame()
    owed_ticks += min(now - last_frame, longest_frame) / 1000.0 * @pace.factor
      * F64(ticks_per_second)
    last_frame = now
    ticks = owed_ticks.floor()
    owed_ticks -= ticks
    advance(ticks.to_int_clamped())
  }
}

fn advance(ticks: Int) {
  if edit @current is some(spin) and not spin.is_over() {
    knock = spin.advance(ticks)
    sound.play(spin.body.rotation(spin.top).length(), knock)
    if spin.is_over() { @outcomes.push(spin.outcome()) }
  }
}
