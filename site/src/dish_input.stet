// What a mouse, a pen or a finger does on the dish. A press taps a moving top, and otherwise takes
// hold of the string.
//
// A finger or a pen may only be there to scroll the page, so its tap waits until it lifts. If it
// scrolls, the browser cancels it, and it neither taps nor pulls.
import browser
import vectors { vec2 }
import ./paint/camera { Pixel }
import ./paint/scene
import ./play
import ./rules/launch
import ./viewpoint

// The fingers and pens that landed while the top was moving, and haven't tapped it yet.
var waiting = Set<Int>()

pub fn press(event: PointerEvent) {
  if event.button != 0 { return }
  if not play.is_moving {
    play.grab_string(event.id, point_of(event))
  } else if event.touch or event.pen {
    @waiting.add(event.id)
  } else {
    tap_away_from(point_of(event))
  }
}

pub fn move(event: PointerEvent) { play.draw_string(event.id, point_of(event)) }

pub fn tap_or_let_go(event: PointerEvent) {
  if @waiting.swap_remove(event.id) { tap_away_from(point_of(event)) }
  play.release_string(event.id)
}

pub fn cancel(event: PointerEvent) {
  _ = @waiting.swap_remove(event.id)
  play.abandon_string(event.id)
}

fn point_of(event: PointerEvent) -> Pixel { vec2(event.x, event.y) * (scene.width / event.width) }

fn tap_away_from(point: Pixel) {
  spin = play.current else return
  target = viewpoint.eye.project(launch.upper_end(spin.body, spin.top))
  play.tap(viewpoint.eye.heading(point, target))
}
