// Where the dish is seen from. The camera glides to wherever the chosen view wants it.
import math { pi }
import vectors { vec2 }
import ./paint/camera { Camera }
import ./play
import ./rules/body { Body }
import ./rules/dish
import ./rules/top { Top }
import ./rules/trail { Trail }

pub table View | label: Str {
  whole        | "Dish"
  close        | "Close"
  trail        | "Trail"
}

pub const whole_dish = Camera {
  target: dish.dome.center,
  center: vec2(400.0, 315.0),
  scale: 3.6,
  elevation: 0.48,
}

// The camera covers about two thirds of the way in this many milliseconds.
const glide_time = 220.0

// Close up, a top stays within this many pixels of the middle, however it's turned. That's clear of
// the hint and the buttons, and of the edge that fades on a phone.
const close_room = 210.0
const close_scale = 6.5

pub var chosen = View.whole
pub var eye = whole_dish

// The string needs the whole dish, whichever view is chosen.
pub live shown: View = if play.is_held { :whole } else { @chosen }

live goal = match (@shown, play.current) {
  (:close, some(spin)) => close_up(spin.top, spin.body)
  (:trail, some(spin)) => from_above(spin.trail)
  else => whole_dish
}

pub fn choose(view: View) { @chosen = view }

// Looks at the balance point. For a top that wouldn't fit, it looks nearer to its middle, and then
// backs away as far as it still has to.
fn close_up(top: Top, body: Body) -> Camera {
  excess = max(top.extent - close_room / close_scale, 0.0)
  shift = (top.outline.length() / 2.0 - top.balance).clamp(-excess, excess)
  Camera {
    target: body.position + body.axis() * shift,
    center: vec2(400.0, 270.0),
    scale: min(close_scale, close_room / top.outline.reach_from(top.balance + shift)),
    elevation: 0.3,
  }
}

// Looks straight down, from as near as fits the whole trail in.
fn from_above(trail: Trail) -> Camera {
  size = (trail.high - trail.low).xy().max(vec2(30.0, 30.0))
  scale = min(700.0 / size.x, 400.0 / size.y)
  Camera {
    target: trail.low.mix(trail.high, 0.5),
    center: vec2(400.0, 295.0),
    scale,
    elevation: pi / 2.0,
  }
}

task glide {
  run while @eye != @goal

  var last_frame = await Window.next_frame()
  loop {
    now = await Window.next_frame()
    @eye = @eye.toward(@goal, 1.0 - ((last_frame - now) / glide_time).exp())
    last_frame = now
  }
}
