// Words for what a top is doing. They're read from its motion, and have no effect on it.
import ./body { Body }
import ./dish { Contact }
import ./top { Top }

pub table Mood | label: Str             | is_spinning: Bool {
  asleep       | "Asleep"               | true
  circling     | "Nodding and circling" | true
  wandering    | "Wandering"            | true
  turning_over | "Turning over"         | true
  on_its_head  | "On its head"          | true
  scraping     | "Scraping its side"    | false
  rattling     | "Rattling to rest"     | false
  running_down | "Running down"         | false
}

// These rates are in radians a second. Below the first, a top is only rocking. Below the second, it
// can't hold itself up on its side. Below the third, any speed that it has is from its last wobble.
const least_spin = 8.0
const least_climbing_spin = 35.0
const least_wandering_spin = 60.0

// A sleeping top is within this many degrees of upright, and slower than this across the dish.
const sleeping_lean = 3.0
const sleeping_speed = 20.0
const wandering_speed = 50.0
const turning_lean = 35.0
const upturned_lean = 155.0

// The angle of the axis from upright, in degrees.
pub fn lean_of(body: Body) -> F64 { body.axis().z.clamp(-1.0, 1.0).acos().to_degrees() }

// A top that's on its side has fallen, unless its spin has lifted it higher than it stands upright.
pub fn is_scraping(body: Body, top: Top, contact: Contact) -> Bool {
  not is_on_an_end(body, top, contact) and not is_climbing(body, top, contact)
}

pub fn of(body: Body, top: Top, contact: Contact, has_just_scraped: Bool) -> Mood {
  // The limits are written out here, so that a slip in a constant is refused.
  claim if result == :on_its_head { lean_of(body) > 155.0 }
  claim if result == :asleep { lean_of(body) < 3.0 and body.velocity.length() < 20.0 }

  // A top that's spinning and hasn't scraped needs nothing more for either.
  claim if result.is_spinning and lean_of(body) > 155.0 { result == :on_its_head }
  claim if result.is_spinning and lean_of(body) < 3.0 and body.velocity.length() < 20.0 {
    result == :asleep
  }

  (lean, speed, spin) = (lean_of(body), body.velocity.length(), body.rotation(top).length())
  if has_just_scraped {
    return if spin > least_climbing_spin { :scraping } else { :rattling }
  }

  if spin < least_spin { return :running_down }
  if lean > upturned_lean { return :on_its_head }
  if lean > turning_lean and is_climbing(body, top, contact) { return :turning_over }
  if lean < sleeping_lean and speed < sleeping_speed { return :asleep }
  if speed > wandering_speed and spin > least_wandering_spin { :wandering } else { :circling }
}

fn is_on_an_end(body: Body, top: Top, contact: Contact) -> Bool {
  if contact.ring.band == 0 { return true }
  contact.ring.band == top.profile.bands.size - 1 and lean_of(body) > upturned_lean
}

fn is_climbing(body: Body, top: Top, contact: Contact) -> Bool {
  height = (body.position - contact.point).dot(contact.normal)
  height > top.balance and body.rotation(top).length() > least_climbing_spin
}
