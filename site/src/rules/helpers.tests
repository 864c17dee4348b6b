import math { tau }
import vectors { vec3 }
import ./body { Body }
import ./classics
import ./collection { Design }
import ./dish { Contact, Vector, up }
import ./launch { Launch, Lean, Pull }
import ./launch_map { Atlas, LaunchMap, Trial }
import ./outcome { Outcome }
import ./profile { Profile }
import ./spin { Spin }
import ./story { Verdict }
import ./top { Top }

pub fn classic(name: Str) -> Design {
  classics.all.first_where(it => it.name == name) else panic("no such top")
}

// A classic, just as it's let go at its own launch.
pub fn launched(name: Str) -> Spin { Spin(Top(classic(name).profile), classic(name).launch) }

// No spin lasts for three minutes.
pub fn to_its_end(take spin: Spin) -> Spin {
  spin.advance(3 * 60 * 4000)
  spin
}

pub fn played_out(shape: Profile, launch: Launch) -> Spin { to_its_end(Spin(Top(shape), launch)) }

// The height, in millimeters, that all of the top's energy would lift it to. A body's
// velocity is the one for the middle of its next tick, so this takes back half a tick of gravity.
pub fn energy_height(body: Body, top: Top) -> F64 {
  now = Body { ..body, velocity: body.velocity + up * (9810.0 / 4000.0 / 2.0) }
  now.position.z + now.kinetic_energy(top) / (top.mass * 9810.0)
}

// Each is a heading, and a pause before it.
pub type Taps = List<(u8, u8)> where it.size <= 4

// Plays a spin to its end, and shows it after each tick and each tap, with whether it was a tap.
pub fn follow(take spin: Spin, taps: [(u8, u8)], look: fn(Spin, Bool)) {
  while not spin.is_over() {
    expect spin.ticks < 3 * 60 * 4000
    since = spin.ticks - (spin.taps.last()?.tick else 0)
    if taps.get(spin.taps.size) is some((heading, pause)) and since >= 20 * Int(pause) {
      spin.tap(F64(heading) / 40.0)
      look(spin, true)
    }

    spin.advance(1)
    look(spin, false)
  }
}

pub fn gap_under(point: Vector) -> F64 { 330.0 - (point - up * 330.0).length() }

// How near the dish a top comes, from this height up. This walks round the surface in three
// dimensions, in steps of a degree, which can put the answer up to 0.002 mm too high.
pub fn clearance_by_search(spin: Spin, from_height: F64) -> F64 {
  var least = 330.0
  for degrees in 0..360 {
    angle = F64(degrees) * tau / 360.0
    (axis, spoke) = (spin.body.axis(), spin.body.turn.rotate(vec3(angle.cos(), angle.sin(), 0.0)))
    for ring in spin.top.outline.rings {
      if ring.height < from_height { continue }
      point = spin.body.position + axis * (ring.height - spin.top.balance) + spoke * ring.radius
      least = min(least, gap_under(point))
    }
  }

  least
}

// How far a contact's point is from the ring that it's said to be on.
pub fn distance_from_ring(contact: Contact, body: Body, top: Top) -> F64 {
  local = body.turn.inverse().rotate(contact.point - body.position)
  (local.xy().length() - contact.ring.radius).hypot(local.z + top.balance - contact.ring.height)
}

pub fn finished_map(shape: Profile) -> LaunchMap {
  var atlas = Atlas()
  for launch in launch_map.launches { atlas.add(Trial(shape, launch)) }
  atlas.map_of(shape)
}

// A spin or a square that's made up, for the rules that only read one.
pub fn made_up(
  verdict: Verdict,
  pull: Pull,
  lean: Lean,
  seconds: F64 = 1.0,
  code: Str = "2-9-1",
  taps: Int = 0,
) -> Outcome {
  launch = Launch { pull, lean }
  Outcome { profile: profile.of(code), mass: 1.0, launch, taps, seconds, verdict }
}
