// What a mouse, a pen or a finger does on the lathe. A mouse or a pen cuts as soon as it's pressed.
//
// A finger may only be there to scroll the page, and a cut ends the spin in the dish for good. So
// a finger waits until the browser can no longer take it away, and then goes on as a mouse would.
// Its wait ends in one of three ways:
// - It lands near the outline, or sets off level, and cuts in `cut_instead_of_scrolling`.
// - It lifts in place, and cuts in `cut_and_lift`.
// - It sets off up or down, or is canceled, and cuts nothing.
import browser
import vectors { vec2 }
import ./bench
import ./paint/camera { Pixel }
import ./paint/lathe_layout

// Both are in millimeters, by the lathe's scale. A finger that lands within reach of its band's
// radius is there to cut, and one that has moved by less than a slip is still in place.
const reach = 5.0
const slip = 2.0

data Finger { pointer: Int, from: Pixel, to: Pixel, means_to_cut: Bool }

// The finger that hasn't begun to cut. Once it has, the bench follows it as a stroke.
var waiting: Finger? = none

pub fn press(event: PointerEvent) {
  point = point_of(event)
  if event.button != 0 or not lathe_layout.is_over_work(bench.profile, point) { return }
  if not event.touch {
    bench.start_stroke(event.id, lathe_layout.cut_at(bench.profile, point))
  } else if @waiting is none and bench.chisel is none {
    means_to_cut = lathe_layout.distance_from_outline(bench.profile, point) <= reach
    @waiting = Finger { pointer: event.id, from: point, to: point, means_to_cut }
  }
}

pub fn move(event: PointerEvent) {
  point = point_of(event)
  if @waiting is some(finger) and finger.pointer == event.id {
    @waiting = finger.moved_to(point)
  } else {
    bench.move_stroke(event.id, lathe_layout.cut_at(bench.profile, point))
  }
}

// Only a touch event can stop a scroll, and each comes just after its pointer event. One that can't
// be canceled, as while the page is still gliding, may yet scroll it.
pub fn cut_instead_of_scrolling(event: TouchEvent) {
  if not event.cancelable { return }
  if @waiting is some(finger) and finger.means_to_cut { start_waiting_cut() }
  if bench.chisel is not none { event.prevent_default() }
}

// A finger that has waited until now makes its whole stroke at once.
pub fn cut_and_lift(event: PointerEvent) {
  if @waiting?.pointer == event.id { start_waiting_cut() }
  bench.end_stroke(event.id)
}

pub fn cancel(event: PointerEvent) {
  if @waiting?.pointer == event.id { @waiting = none } else { bench.cancel_stroke(event.id) }
}

fn point_of(event: PointerEvent) -> Pixel {
  vec2(event.x, event.y) * (lathe_layout.width / event.width)
}

// Returns none for a finger that sets off up or down away from the outline, which is the browser's.
fn Finger.moved_to(self, to: Pixel) -> Finger? {
  way = (to - @from) / lathe_layout.scale
  if @means_to_cut or way.length() < slip { return Finger { ..self, to } }
  if way.x.abs() > way.y.abs() { Finger { ..self, to, means_to_cut: true } } else { none }
}

fn start_waiting_cut() {
  finger = @waiting.take() else return
  bench.start_stroke(finger.pointer, lathe_layout.cut_at(bench.profile, finger.from))
  bench.move_stroke(finger.pointer, lathe_layout.cut_at(bench.profile, finger.to))
}
