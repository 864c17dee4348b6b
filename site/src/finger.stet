// A finger on the lathe may be there to cut, or only to scroll the page. A cut ends the spin in the
// dish for good, so the chisel is held back until the browser can no longer take the finger away.
import browser
import ./bench
import ./paint/camera { Pixel }
import ./paint/lathe_layout

// Both are in millimeters, by the lathe's scale. A finger that lands within reach of its band's
// radius is there to cut, and one that has moved by less than a slip is still in place.
const reach = 5.0
const slip = 2.0

data Finger { pointer: Int, from: Pixel, to: Pixel, means_to_cut: Bool }

var waiting: Finger? = none

pub fn land(pointer: Int, at: Pixel) {
  if @waiting is not none or bench.chisel is not none { return }
  means_to_cut = lathe_layout.distance_from_outline(bench.work, at) <= reach
  @waiting = Finger { pointer, from: at, to: at, means_to_cut }
}

// Away from the outline, a finger cuts if it sets off level, and is the browser's if it doesn't.
pub fn move(pointer: Int, to: Pixel) {
  held = @waiting else return
  if held.pointer != pointer { return }
  way = (to - held.from) / lathe_layout.scale
  if held.means_to_cut or way.length() < slip {
    @waiting = Finger { ..held, to }
  } else if way.x.abs() > way.y.abs() {
    @waiting = Finger { ..held, to, means_to_cut: true }
  } else {
    @waiting = none
  }
}

pub fn lift(pointer: Int) {
  if @waiting?.pointer == pointer { start_cutting() }
}

pub fn cancel(pointer: Int) {
  if @waiting?.pointer == pointer { @waiting = none }
}

// Only a touch event can stop a scroll, and each comes just after its pointer event. One that can't
// be canceled, as while the page is still gliding, may yet scroll it.
pub fn hold_the_page(event: TouchEvent) {
  if not event.cancelable { return }
  if @waiting is some(held) and held.means_to_cut { start_cutting() }
  if bench.chisel is not none { event.prevent_default() }
}

fn start_cutting() {
  held = @waiting.take() else return
  bench.start_stroke(held.pointer, lathe_layout.cut_at(bench.work, held.from))
  bench.move_stroke(held.pointer, lathe_layout.cut_at(bench.work, held.to))
}
