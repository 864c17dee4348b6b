import vectors { vec3 }
import extra/space { Quat }
import ./dish { Vector, up }
import ./profile

// A spike sinks as it leans, and a drum rises onto its edge.
const spike = "1-1-1-1-1-1-1-1-1-1"
const drum = "20-20-20-20-20-20"

// This rises onto its edge too, but by 51° even a sharp edge would have let it back down.
const post = "10-10-10-10-10-10-10-10-10-10-10-10-10-10"

// A top over the middle of the dish. It leans in degrees, and spins in radians a second.
fn posed(code: Str, lean: F64, velocity: Vector, spin: F64) -> (Body, Top, Contact) {
  top = Top(profile.of(code))
  turn = Quat.from_rotation_vector(vec3(0.6, 0.8, 0.0) * lean.to_radians())
  momentum = turn.rotate(up) * (top.spin_inertia * spin)
  body = Body { position: up * 30.0, velocity, turn, momentum }
  (body, top, dish.floor.contact(top, body.position, body.axis()))
}

// The speed is in millimeters a second, and has a part along each axis.
fn mood_at(code: Str, lean: F64, speed: F64, spin: F64, has_just_scraped: Bool) -> Mood {
  (body, top, contact) = posed(code, lean, vec3(2.0, -6.0, 3.0) * (speed / 7.0), spin)
  of(body, top, contact, has_just_scraped)
}

// Each limit is tried from just inside and just outside, with the other conditions met.
test mood_at {
  spike, 2.99, 19.99, 100.0, false  => :asleep
  spike, 3.01, 0.0, 100.0, false    => :circling
  spike, 0.0, 20.01, 100.0, false   => :circling
  spike, 0.0, 300.0, 100.0, false   => :wandering
  spike, 0.0, 0.0, 8.01, false      => :asleep
  spike, 0.0, 0.0, 7.99, false      => :running_down

  spike, 155.01, 0.0, 8.01, false   => :on_its_head
  spike, 154.99, 0.0, 100.0, false  => :circling
  drum, 155.01, 300.0, 100.0, false => :on_its_head
  drum, 154.99, 0.0, 100.0, false   => :turning_over
  drum, 180.0, 0.0, 7.99, false     => :running_down

  drum, 35.01, 0.0, 35.01, false    => :turning_over
  drum, 35.01, 300.0, 100.0, false  => :turning_over
  drum, 34.99, 0.0, 100.0, false    => :circling
  drum, 60.0, 0.0, 34.99, false     => :circling
  post, 42.0, 0.0, 100.0, false     => :turning_over
  post, 51.0, 0.0, 100.0, false     => :circling

  spike, 10.0, 50.01, 60.01, false  => :wandering
  spike, 10.0, 49.99, 100.0, false  => :circling
  spike, 10.0, 300.0, 59.99, false  => :circling

  spike, 0.0, 0.0, 35.01, true      => :scraping
  spike, 0.0, 0.0, 34.99, true      => :rattling
  drum, 180.0, 0.0, 100.0, true     => :scraping
  drum, 180.0, 0.0, 0.0, true       => :rattling
}

fn scrapes_at(code: Str, lean: F64, spin: F64) -> Bool {
  (body, top, contact) = posed(code, lean, Vector.zero(), spin)
  is_scraping(body, top, contact)
}

test scrapes_at {
  // These are on the first band, the last band, and one between.
  spike, 60.0, 0.0         => false
  spike, 155.01, 0.0       => false
  spike, 154.99, 0.0       => true
  "1-1-28-1-1", 160.0, 0.0 => true

  // Its spin holds this one up on the edge of its head.
  drum, 130.0, 35.01       => false
  drum, 130.0, 34.99       => true
}

test "a top is spinning until it scrapes or runs down" {
  expect Mood.all.filter(it => not it.is_spinning) == [:scraping, :rattling, :running_down]
}

test "a top's lean is the angle between its axis and upright" {
  for degrees in 0..=180 {
    expect lean_of(posed(spike, F64(degrees), Vector.zero(), 0.0).0).is_near(F64(degrees), 1e-5)
  }
}
