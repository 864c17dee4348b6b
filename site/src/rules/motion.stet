// One tick of a top's motion, under gravity, the air, and its contact with the dish. Nothing here
// knows about sleeping or turning over. Those come out of the friction at the contact point.
import vectors { vec3 }
import extra/space { Mat3 }
import ./body { Body, gravity, rotation_from }
import ./dish { Contact, Hollow, Vector, up }
import ./top { Top }

pub const ticks_per_second = 4000
const tick = 1.0 / F64(ticks_per_second)

// No part of a top comes this many millimeters nearer to a surface in one tick.
const longest_stride = 5.0

const air_grip = 0.00018

// The radius of the spot that a top drills into the glaze with.
const spot_radius = 0.4

// Rolling is hindered as much as by a slope this steep.
const rolling_drag = 0.04

// A rocking top also presses a little ahead of its contact point, by up to this much. That fades
// below this many radians a second, so it calms a wobble but doesn't hold a stopped top upright.
const rocking_lead = 0.06
const rocking_rate = 4.0

// A slower landing than this doesn't bounce, or a top would never lie still.
const least_bounce_speed = 40.0

// Friction and support depend on each other, and this many rounds bring them to agree.
const contact_rounds = 4

// A top is settling when its motion couldn't lift it by this many millimeters.
const settling_energy = 0.1

// The two points that it lies on share its weight out in this many rounds.
const sharing_rounds = 3

// How the top met the dish in a tick. The knock is the speed of a landing, or 0 if there was none.
pub data Touch { contact: Contact, knock: F64 }

// This is the contact that dish.stet finds for the body. If the top had sunk in, it was found
// there, and then the two were lifted out together.
pub spec fn is_contact_of(contact: Contact, body: Body, top: Top, hollow: Hollow) -> Bool {
  identical(contact, hollow.contact(top, body.position, body.axis()))
    or any sunk: Vector { was_lifted_from(sunk, contact, body, top, hollow) }
}

pub spec fn was_lifted_from(
  sunk: Vector,
  contact: Contact,
  body: Body,
  top: Top,
  hollow: Hollow,
) -> Bool {
  found = hollow.contact(top, sunk, body.axis())
  lift = found.normal * -found.gap
  not (found.gap >= 0.0)
    and identical(body.position, sunk + lift)
    and identical(contact, Contact { ..found, point: found.point + lift, gap: 0.0 })
}

pub fn step(edit body: Body, top: Top) -> Touch {
  claim is_contact_of(result.contact, body, top, dish.floor)

  // It's only pushed at its contact with the dish or the dome, or where it's about to sink in.
  claim never uses Body.push except [hold_up]
  claim before hold_up(pushed, _, contact, _) {
    is_contact_of(contact, pushed, top, dish.floor)
      or is_contact_of(contact, pushed, top, dish.dome)
      or any about_to_sink(_, _) returned next { identical(next, some(contact)) }
  }

  body.coast(top, tick)
  body.velocity -= up * (gravity * tick)
  body.momentum *= 1.0 - air_grip * top.windage / top.spin_inertia * tick
  glass_knock = if is_near_glass(body, top) { meet(edit body, top, dish.dome).knock } else { 0.0 }
  falling = copy body
  on_floor = meet(edit body, top, dish.floor)
  if on_floor.knock == 0.0 and body.kinetic_energy(top) < settling_energy * top.mass * gravity {
    settle(edit body, top, hold_between(falling, body, on_floor.contact))
  }

  Touch { contact: on_floor.contact, knock: max(glass_knock, on_floor.knock) }
}

// Most of the time it isn't, which saves a search of all its rings.
fn is_near_glass(body: Body, top: Top) -> Bool {
  (body.position - dish.dome.center).length() + top.extent + longest_stride > dish.dome.radius
}

fn meet(edit body: Body, top: Top, hollow: Hollow) -> Touch {
  claim is_contact_of(result.contact, body, top, hollow)

  spec found_at = body.position
  contact = lift_out(edit body, hollow.contact(top, body.position, body.axis()))
  prove identical(contact, hollow.contact(top, body.position, body.axis()))
    or was_lifted_from(found_at, contact, body, top, hollow)
  Touch { contact, knock: hold_up(edit body, top, contact) }
}

// What holding a top up at one point has added to its motion in this tick.
data Hold { contact: Contact, velocity: Vector = Vector.zero(), momentum: Vector = Vector.zero() }

fn hold_between(before: Body, after: Body, contact: Contact) -> Hold {
  Hold {
    contact,
    velocity: after.velocity - before.velocity,
    momentum: after.momentum - before.momentum,
  }
}

// A fallen top lies on two points that are equally low. Holding up just one in each tick would
// see-saw it for ever, so this also holds up whichever part is about to be the lowest.
fn settle(edit body: Body, top: Top, lowest: Hold) {
  var first = lowest, second = Hold { contact: about_to_sink(body, top) else return }
  hold_afresh(edit body, top, edit second)

  // The first point took the whole weight. Unless it gives some back, the two together push too
  // hard, and walk the top up the dish.
  for _ in 0..sharing_rounds {
    hold_afresh(edit body, top, edit first)
    hold_afresh(edit body, top, edit second)
  }

  if about_to_sink(body, top) is some(last) { _ = hold_up(edit body, top, last, may_bounce: false) }
}

// The part that would be lowest a tick from now, if it would be in the dish. This is where it is
// now.
fn about_to_sink(body: Body, top: Top) -> Contact? {
  spec later = a_tick_later(body, top)
  spec lowest = dish.floor.contact(top, later.position, later.axis())
  claim if result is some(part) {
    identical(part.ring, lowest.ring) and not (lowest.gap >= 0.0)
  }

  ahead = a_tick_later(body, top)
  next = dish.floor.contact(top, ahead.position, ahead.axis())
  if next.gap > -1e-6 { return none }
  travel = ahead.velocity_at(top, next.point) * tick
  Contact { ..next, point: next.point - travel, gap: max(next.gap - travel.dot(next.normal), 0.0) }
}

fn a_tick_later(body: Body, top: Top) -> Body {
  var ahead = body
  ahead.coast(top, tick)
  ahead
}

// Takes a hold back, and works it out again for the motion that the other one has left.
fn hold_afresh(edit body: Body, top: Top, edit hold: Hold) {
  body.velocity -= hold.velocity
  body.momentum -= hold.momentum
  unheld = copy body
  _ = hold_up(edit body, top, hold.contact, may_bounce: false)
  hold = hold_between(unheld, body, hold.contact)
}

// Keeps the contact point from sinking in during the next tick, and returns the knock.
fn hold_up(edit body: Body, top: Top, contact: Contact, may_bounce: Bool = true) -> F64 {
  claim before Body.push(_, _, point, _) { identical(point, contact.point) }

  approach = -body.velocity_at(top, contact.point).dot(contact.normal)
  if approach * tick <= contact.gap { return 0.0 }

  knock = if may_bounce and approach > least_bounce_speed { approach } else { 0.0 }
  bounce = top.material_at(contact.ring).bounce
  parting = if knock > 0.0 { knock * bounce } else { -contact.gap / tick }
  impulse = contact_impulse(body, top, contact, parting)
  body.push(top, contact.point, impulse)
  resist_turning(edit body, top, contact, impulse.dot(contact.normal))
  knock
}

fn resist_turning(edit body: Body, top: Top, contact: Contact, load: F64) {
  rotation = body.rotation(top)
  drilling = contact.normal * rotation.dot(contact.normal)
  rolling = rotation - drilling
  lead = rocking_lead * min(rolling.length() / rocking_rate, 1.0)
  brake(edit body, top, drilling, load * top.material_at(contact.ring).friction * spot_radius)
  brake(edit body, top, rolling, load * (lead + rolling_drag * contact.ring.radius))
}

// A tick can carry a top a hair's breadth into the surface.
fn lift_out(edit body: Body, contact: Contact) -> Contact {
  if contact.gap >= 0.0 { return contact }
  lift = contact.normal * -contact.gap
  body.position += lift
  Contact { ..contact, point: contact.point + lift, gap: 0.0 }
}

// The impulse that leaves the contact point parting from the surface at this speed, and stops it
// from sliding as far as Coulomb's law allows.
fn contact_impulse(body: Body, top: Top, contact: Contact, parting: F64) -> Vector {
  normal = contact.normal
  friction = top.material_at(contact.ring).friction
  before = body.velocity_at(top, contact.point)
  response = Mat3 {
    x: body.response(top, contact.point, vec3(1.0, 0.0, 0.0)),
    y: body.response(top, contact.point, vec3(0.0, 1.0, 0.0)),
    z: body.response(top, contact.point, vec3(0.0, 0.0, 1.0)),
  }

  give = response.apply(normal).dot(normal)

  // This is over half of the most that it can give along the surface, so the rounds settle.
  slide_give = 0.6 * (response.x.x + response.y.y + response.z.z - give)

  // A spot that's already rubbing round and round can't hold fast, and creeps under any sideways
  // force. That slight slip is what raises a top until it sleeps.
  creep = body.rotation(top).dot(normal).abs() * spot_radius
  var support = (parting - before.dot(normal)) / give, grip = Vector.zero()
  for _ in 0..contact_rounds {
    after = before + response.apply(normal * support + grip)
    slip = after - normal * after.dot(normal)
    limit = friction * support
    hold = if limit > 0.0 { limit / (limit + creep / slide_give) } else { 0.0 }
    grip = no_longer_than((grip - slip / slide_give) * hold, limit)
    support = max((parting - (before + response.apply(grip)).dot(normal)) / give, 0.0)
  }

  normal * support + no_longer_than(grip, friction * support)
}

fn no_longer_than(vector: Vector, limit: F64) -> Vector {
  length = vector.length()
  if length > limit { vector * (limit / length) } else { vector }
}

// Slows the body's turning about one direction, and at most stops it.
fn brake(edit body: Body, top: Top, about: Vector, limit: F64) {
  direction = about.normalize() else return
  give = rotation_from(top, body.axis(), direction).dot(direction)
  body.momentum -= direction * (body.rotation(top).dot(direction) / give).clamp(0.0, limit)
}
