import math { pi }
import extra/space { Quat }
import ./helpers { distance_from_ring, follow, gap_under }
import ./launch { Launch }
import ./profile { Profile }
import ./spin { Spin }

fn run(edit body: Body, top: Top, seconds: F64) {
  for _ in 0..(seconds * 4000.0).to_int_clamped() { _ = step(edit body, top) }
}

test "a dropped top falls as Galileo says" {
  top = Top(profile.of("1-6-20-6-2-2"))
  var body = Launch {}.held(top)
  body.position = up * 70.0
  run(edit body, top, 0.1)
  expect body.position.z.is_near(70.0 - 9810.0 * 0.1 * 0.1 / 2.0, 0.2)
}

// Drops a top on end into the middle of the dish, and returns the share of its speed that it keeps.
fn rebound(code: Str, tilt: F64) -> F64 {
  top = Top(profile.of(code))
  var body = Launch { lean: 0 }.held(top)
  body.turn = Quat.from_rotation_vector(vec3(tilt, 0.0, 0.0))
  body.position = up * 30.0
  for _ in 0..4000 {
    knock = step(edit body, top).knock
    if knock > 0.0 { return body.velocity.z / knock }
  }

  panic("it never landed")
}

test "a top bounces as the material of the band that lands does" {
  expect rebound("2b-9-2", 0.0).is_near(0.45, 1e-3) and rebound("2b-9-2", pi).is_near(0.35, 1e-3)
  expect rebound("2-9b-2b", 0.0).is_near(0.35, 1e-3) and rebound("2-9b-2b", pi).is_near(0.45, 1e-3)
}

// A sliding body is slowed by its weight times the friction of whatever it slides on.
test "a top slides as the material of the band that touches does" {
  for (code, friction) in [("2b-9-2", 0.22), ("2-9b-2b", 0.35)] {
    top = Top(profile.of(code))
    var body = Launch { lean: 0 }.held(top)
    (body.position, body.velocity) = (up * top.balance, vec3(100.0, 0.0, 0.0))
    _ = step(edit body, top)
    support = body.velocity.z + gravity * tick
    expect ((100.0 - body.velocity.x) / support).is_near(friction, 1e-3)
  }
}

// The textbook's rate for a fast top on a point is m g l / (I ω), in the same sense as its spin.
test "a leaning top circles at the rate of a gyroscope" {
  top = Top(profile.of("1-3-6-20b-22b-6-2-2"))
  var body = Launch { pull: 100, lean: 12 }.released(top)
  run(edit body, top, 1.0)
  var turned = 0.0, expected = 0.0
  for _ in 0..100 {
    before = body.momentum.xy()
    run(edit body, top, 0.02)
    after = body.momentum.xy()
    turned += before.cross(after).atan2(before.dot(after))
    expected += 0.02 * top.mass * 9810.0 * top.balance / body.momentum.dot(body.axis())
  }

  expect turned > pi and turned.is_near(expected, 0.05 * expected)
}

test "a tap tips a spinning top at right angles to the blow, and doesn't knock it down" {
  top = Top(profile.of("2-5-10-20b-22b-6-2-2-2-2-2"))
  var body = Launch { pull: 100, lean: 0 }.released(top)
  launch.tap(edit body, top, 0.0)
  expect body.velocity.x > 0.0 and body.velocity.y == 0.0
  expect body.momentum.y > 0.02 * body.momentum.z and body.momentum.x.abs() < 1e-6
  run(edit body, top, 1.0)
  expect body.axis().z > 0.95
}

test "the same pull spins a heavy top more slowly than a light one" {
  (wood, brass) = (Top(profile.of("2-20-20-2")), Top(profile.of("2-20b-20b-2")))
  expect Launch {}.spin_rate(brass) < 0.85 * Launch {}.spin_rate(wood)
  expect Launch { pull: 100 }.spin_rate(wood)
    .is_near(2.0 * Launch { pull: 50 }.spin_rate(wood), 1e-9)
}

fn starts_clear(shape: Profile, launch: Launch) -> Bool {
  top = Top(shape)
  body = launch.held(top)
  dish.dome.contact(top, body.position, body.axis()).gap > 0.0
    and dish.floor.contact(top, body.position, body.axis()).gap > 4.0
}

test "a top starts clear of the dish and the dome" (shape: Profile, launch: Launch) {
  expect starts_clear(shape, launch)
}

test "the largest tops start clear of the dish and the dome, at any lean and from either place" {
  drop = each(launch.Drop.slope, launch.Drop.middle)
  for code in [
    "28b" + "-1".repeat(18) + "-28",
    "1b-20b" + "-1".repeat(17) + "-28",
    "28" + "-28".repeat(19),
  ] {
    for lean in 0..=30 { expect starts_clear(profile.of(code), Launch { lean, drop }) }
  }
}

test "the glass is only passed over when no part of a top could reach it in a tick" (
  shape: Profile,
  launch: Launch,
  x: i8,
  y: i8,
) {
  top = Top(shape)
  body = Body { ..launch.released(top), position: vec3(F64(x) / 1.5, F64(y) / 1.5, 20.0) }
  if is_near_glass(body, top) { return }
  expect dish.dome.contact(top, body.position, body.axis()).gap > 4.99
}

// Plays a spin, and checks each second point that it would be held at while it's settling. Returns
// how many there were.
fn count_second_points(shape: Profile, launch: Launch) -> Int {
  top = Top(shape)
  var count = 0
  follow(Spin(top, launch), [], (spin, _) => {
    var body = Body { ..spin.body, velocity: spin.body.velocity - up * (gravity * tick) }
    first = meet(edit body, top, dish.floor)
    if first.knock > 0.0 or body.kinetic_energy(top) >= 0.1 * top.mass * gravity { return }
    second = about_to_sink(body, top) else return
    count += 1
    expect distance_from_ring(second, body, top) < 0.001
    expect second.gap.is_near(gap_under(second.point), 0.001)

    // It isn't held up in the air. Anything that's this near counts as touching.
    expect gap_under(second.point) < 0.05
  })

  count
}

test "a settling top's second point is on the top, and on the dish" (
  shape: Profile,
  launch: Launch,
) {
  set_time_limit(300s)
  _ = count_second_points(shape, launch)
}

test "a top that settles on its side, on both ends or on a whole ring has a true second point" {
  for code in ["1-6-20-6-2-2", "5-1-1-1-5", "28-28-28"] {
    expect count_second_points(profile.of(code), Launch { pull: 5, lean: 25 }) > 100
  }
}

test "a top that has fallen is held still at both of its points" {
  top = Top(profile.of("5-1-1-1-5"))
  var body = Launch { pull: 5, lean: 25 }.released(top)
  run(edit body, top, 5.0)
  for _ in 0..100 {
    _ = step(edit body, top)
    for band in [0, 4] {
      gaps = top.outline.rings
        .filter(ring => ring.band == band)
        .map(ring => dish.floor.gap_to(ring, top, body.position, body.axis()))
      expect (gaps.min() else 1.0).abs() < 1e-5
    }
  }
}
