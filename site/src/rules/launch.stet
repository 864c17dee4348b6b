// The two things that a hand does to a top: it pulls the string, and it taps.
import json { Json }
import vectors { vec3 }
import extra/space { Quat }
import ./body { Body }
import ./dish { Vector, up }
import ./top { Top }

// How much of the string is pulled, in percent, and how far the top leans, in degrees.
pub type Pull = Int where 5 <= it <= 100
pub type Lean = Int where 0 <= it <= 30

// Where the top is let go, in millimeters from the middle. At dead center, any top would balance.
pub table Drop | label: Str | distance: F64 {
  slope        | "Slope"    | 34.0
  middle       | "Middle"   | 5.0
}

pub Drop is Json

pub data Launch { pull: Pull = 70, lean: Lean = 10, drop: Drop = :slope }
pub Launch is Json

const drop_height = 5.0

// A full pull would spin a weightless top at this many radians a second. A real one has to share
// the work with the hand, whose inertia this is, so a heavy top starts more slowly.
const free_spin = 380.0
const hand_inertia = 20_000.0

// A tap is a blow from something this heavy and this fast, which doesn't rebound.
const finger_mass = 25.0
const finger_speed = 1000.0

pub fn Launch.text(self) -> Text { "{@pull}% and {@lean}°" }

pub fn Launch.spin_rate(self, top: Top) -> F64 {
  free_spin * F64(@pull) / 100.0 * (hand_inertia / (hand_inertia + top.spin_inertia)).sqrt()
}

// The top as it's held just above the dish, before the string is pulled. A tall one that leans far
// wouldn't fit under the dome there, so it's held over dead center instead.
pub fn Launch.held(self, top: Top) -> Body {
  usual = @held_over(top, vec3(-@drop.distance, 0.0, 0.0))
  if dish.dome.contact(top, usual.position, usual.axis()).gap > 0.0 { return usual }
  @held_over(top, Vector.zero())
}

fn Launch.held_over(self, top: Top, point: Vector) -> Body {
  turn = Quat.from_rotation_vector(vec3(0.0, -F64(@lean).to_radians(), 0.0))
  above = point + up * 40.0
  contact = dish.floor.contact(top, above, turn.rotate(up))
  position = above - contact.normal * (contact.gap - drop_height)
  Body { position, velocity: Vector.zero(), turn, momentum: Vector.zero() }
}

pub fn Launch.released(self, top: Top) -> Body {
  held = @held(top)
  Body { ..held, momentum: held.axis() * (top.spin_inertia * @spin_rate(top)) }
}

// A top leans the same way and gets the same spin, wherever it's dropped.
pub proof fn the_drop_only_changes_the_place(top: Top, launch: Launch, drop: Drop) {
  spec body = launch.released(top)
  spec other = Launch { ..launch, drop }.released(top)
  claim identical(body, Body { ..other, position: body.position })
}

// Where a tap lands: on whichever end of the top is uppermost.
pub fn upper_end(body: Body, top: Top) -> Vector {
  height = if body.axis().z >= 0.0 { top.outline.length() } else { 0.0 }
  body.position + body.axis() * (height - top.balance)
}

// Knocks the top sideways, toward a heading that's in radians from the x axis.
pub fn tap(edit body: Body, top: Top, heading: F64) {
  direction = vec3(heading.cos(), heading.sin(), 0.0)
  point = upper_end(body, top)
  give = body.response(top, point, direction).dot(direction)
  body.push(top, point, direction * (finger_speed / (give + 1.0 / finger_mass)))
}
