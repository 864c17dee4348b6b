import ./classics
import ./helpers { Taps, clearance_by_search, distance_from_ring, energy_height, follow, gap_under }
import ./helpers { classic, launched, played_out }
import ./profile { Profile }

const minute = 60 * ticks_per_second

// The top is a classic's name, or a profile's code.
fn verdict_on(top: Str, pull: launch.Pull, lean: launch.Lean) -> Text {
  shape = profile.from_code(top) else classic(top).profile
  played_out(shape, Launch { pull, lean }).outcome().verdict.label
}

test "each classic does what it's known for" {
  set_time_limit(120s)
  for (name, verdict) in [
    ("Sleeper", story.Verdict.slept),
    ("Rambler", :wandered),
    ("Tippe top", :turned_over),
    ("Acorn", :circled),
    ("Flywheel", :circled),
    ("Carrot", :toppled),
  ] {
    var spin = launched(name)
    spin.advance(minute)
    expect (name, spin.is_over(), spin.outcome().verdict) == (name, true, verdict)
  }
}

// These were recorded before there was a choice of drop: the last tick, and where the top lay.
test "from the slope, each classic ends just when and where it always has" {
  set_time_limit(120s)
  for (name, ticks, x, y) in [
    ("Sleeper", 117_496, -6.386378396556501, 1.9369128246294571),
    ("Rambler", 64_359, -6.748058857598478, 5.679533539128715),
    ("Tippe top", 49_899, -24.603915629688274, 32.972691394187606),
    ("Acorn", 62_684, 38.79686055942541, 5.257310322717229),
    ("Flywheel", 122_890, -3.9335878326913045, -14.42819203793963),
    ("Carrot", 9247, -40.68648310429279, -26.10881722773187),
    ("Blank", 20_247, -3.714101286906812, 0.16313439679176944),
  ] {
    var spin = launched(name)
    spin.advance(minute)
    expect (name, spin.ticks, spin.body.position.x, spin.body.position.y) == (name, ticks, x, y)
  }
}

test "a top may do something else from the middle" {
  set_time_limit(120s)
  for (name, launch, from_slope, from_middle) in [
    ("Rambler", Launch { pull: 75, lean: 12 }, "Wandered 14.7", "Slept upright 15.8"),
    ("Tippe top", Launch { pull: 90, lean: 25 }, "Circled 3.9", "Turned over 7.4"),
    ("Tippe top", Launch { pull: 70, lean: 0 }, "Turned over 9.4", "Circled 16.8"),
    ("Sleeper", Launch { pull: 80, lean: 30 }, "Toppled 0.1", "Slept upright 29.1"),
    ("Carrot", Launch { pull: 70, lean: 0 }, "Toppled 0.3", "Toppled 0.5"),
  ] {
    told = launch.Drop.all.map(drop => {
      outcome = played_out(classic(name).profile, Launch { ..launch, drop }).outcome()
      "{outcome.verdict.label} {outcome.seconds.to_fixed(1)}"
    })

    expect (name, told) == (name, [from_slope, from_middle])
  }
}

test "a top that doesn't fit under the dome on the slope is still dropped near the middle" {
  shape = profile.of("28b" + "-1".repeat(18) + "-28")
  for (drop, out) in [(launch.Drop.slope, 1.12), (launch.Drop.middle, 6.35)] {
    launch = Launch { pull: 70, lean: 30, drop }

    // Lowering it square to the dish takes it a little past dead center, or past 5 mm.
    expect launch.held(Top(shape)).position.x.is_near(-out, 0.01)
    expect played_out(shape, launch).outcome().verdict == :stood
  }
}

test "a short spin that ends on the first band alone has stopped standing" {
  expect verdict_on("20-20-20-20-20-20-20-20-3-3-3-3-3-3", 70, 10) == "Stopped standing"
  expect verdict_on("Blank", 100, 20) == "Stopped standing"

  // This rocks onto its side, and rights itself.
  expect verdict_on("Tippe top", 10, 20) == "Stopped standing"

  // This leans by 12°, and its second band is only a quarter of a millimeter off the dish.
  expect verdict_on("7-25b-4", 41, 22) == "Stopped standing"
}

test "a short spin that ends with any other band on the dish has toppled" {
  // This lies on its tip and the edge of its second band, and leans by only 10°.
  expect verdict_on("1-28-28-3-3", 10, 10) == "Toppled"

  // This lies on its tip and the very line where its second band begins.
  expect verdict_on("4-7-7-6", 9, 0) == "Toppled"

  // This ends upside down.
  expect verdict_on("8-6-10-10-7b", 12, 27) == "Toppled"
}

test "a top that rests on its first band alone has toppled if it leans by more than 45°" {
  // These stop at 73° and 42°.
  expect verdict_on("4b-2-1-1b", 84, 6) == "Toppled"
  expect verdict_on("4-6-3-3", 14, 30) == "Stopped standing"
}

test "a longer spin that ends standing is still named for what it did" {
  expect verdict_on("Tippe top", 70, 30) == "Circled"
}

test "a top that sleeps through most of a brief spin has slept" {
  // These sleep for 2.6 of 3.8 s, 2.9 of 3.1 s and 2.3 of 3.0 s.
  expect verdict_on("Flywheel", 24, 0) == "Slept upright"
  expect verdict_on("1b-14b-2b", 22, 0) == "Slept upright"
  expect verdict_on("2b-5b-3-1-1", 100, 1) == "Slept upright"
}

test "a top that only wobbles like a coin has circled, though its chart says turning over" {
  spin = played_out(profile.of("12-12-15-20b"), Launch { pull: 68, lean: 1 })
  expect [Mood.wandering, :circling, :turning_over].map(it => spin.story.seconds_in(it))
    == [1.75, 2.35, 1.2]
  expect spin.outcome().verdict.label == "Circled"
  expect verdict_on("19-19-21-21-20-21-20-21-19b-20-20-21-19-20", 65, 0) == "Circled"
}

test "a top that climbs past 45° has tried to turn over" {
  // These reach 49° and 115°.
  expect verdict_on("6-7-3b", 87, 0) == "Tried to turn over"
  expect verdict_on("8-9-5-3-3b-3", 60, 7) == "Tried to turn over"
}

test "no top that stands is said to have toppled, and none that lies is said to stand" (
  shape: Profile,
  launch: Launch,
  tap_heading: u8?,
) {
  set_time_limit(300s)
  var spin = Spin(Top(shape), launch)
  if tap_heading is some(heading) { spin.tap(F64(heading) / 40.0) }
  spin.advance(3 * minute)
  expect_named_for_its_rest(spin)
}

// Its first band is wide and heavy, so it often rests on that alone, at any lean.
test "a top with a heavy foot is said to stand only if it does, and to topple only if it doesn't" {
  set_time_limit(120s)
  for foot in 3..=6 {
    for rest in ["2-1-1", "2-1-1b", "3-2-2", "4-2-1b", "5-3-3", "6-3-3"] {
      for launch in [
        Launch { pull: 5, lean: 30 },
        Launch { pull: 14, lean: 30 },
        Launch { pull: 84, lean: 6 },
      ] {
        expect_named_for_its_rest(played_out(profile.of("{foot}b-{rest}"), launch))
      }
    }
  }
}

fn expect_named_for_its_rest(spin: Spin) {
  (said, axis) = (spin.outcome().verdict.label, spin.body.axis())
  is_within_45 = axis.z >= axis.xy().length()
  expect said != "Toppled" or clearance_by_search(spin, 3.0) < 0.052 or not is_within_45
  expect said != "Stopped standing" or (clearance_by_search(spin, 3.0) >= 0.05 and is_within_45)
}

test "the tippe top needs both its brass and its spin" {
  shape = classic("Tippe top").profile
  all_wood = profile.of(shape.code().replace("b", ""))
  expect played_out(all_wood, Launch {}).outcome().verdict != :turned_over
  expect played_out(shape, Launch { pull: 15 }).outcome().verdict != :turned_over
}

test "a tippe top that stops short of its head has only tried to turn over" {
  spin = played_out(classic("Tippe top").profile, Launch { pull: 35, lean: 10 })
  expect spin.outcome().verdict.label == "Tried to turn over"
  expect spin.story.seconds_in(:on_its_head) == 0.0
}

test "an upright top that roams the dish hasn't slept" {
  outcome = played_out(classic("Rambler").profile, Launch { pull: 100, lean: 3 }).outcome()
  expect (outcome.verdict.label, outcome.seconds) == ("Wandered", 18.1)
}

test "each reading on a classic's chart is true of the top at that moment" {
  set_time_limit(120s)
  var seen = Set<Mood>()
  for design in classics.all {
    follow(launched(design.name), [], (spin, _) => {
      if spin.ticks % ticks_per_reading != 0 { return }
      (reading, axis) = (spin.story.readings[spin.ticks / ticks_per_reading], spin.body.axis())
      lean = axis.xy().length().atan2(axis.z).to_degrees()
      expect reading.lean.is_near(lean, 1e-5)
      expect reading.mood != :on_its_head or lean > 155.0
      expect reading.mood != :asleep or (lean < 3.0 and spin.body.velocity.length() < 20.0)
      seen.add(reading.mood)
    })
  }

  expect seen.has(:asleep) and seen.has(:on_its_head)
}

test "a tap wakes a sleeping top" {
  var spin = launched("Sleeper")
  spin.advance(14 * ticks_per_second)
  expect spin.story.readings.last()?.mood == :asleep
  spin.tap(1.0)
  spin.advance(ticks_per_second)
  expect spin.story.readings.last()?.mood is some(:circling | :wandering) and spin.taps.size == 1
}

test "the tip draws on the dish until the side scrapes, and then there are only scuffs" {
  var spin = launched("Acorn")
  while spin.trail.scuffs.is_empty() { spin.advance(1) }
  expect spin.story.seconds_spun() > 5.0 and spin.contact.ring.band > 0
  drawn = copy spin.trail.strokes
  spin.advance(minute)
  expect spin.trail.strokes == drawn and drawn.sum(stroke => stroke.size) > 500
  expect spin.story.readings.last()?.mood == :rattling
  for point in drawn.flat_map(stroke => stroke) + spin.trail.scuffs {
    expect point.z.is_near(dish.floor_height(point.xy().length()), 0.06)
  }
}

test "a top at rest stays as it is, even if it's tapped" {
  var spin = launched("Carrot")
  spin.advance(minute)
  before = copy spin
  spin.tap(0.0)
  spin.advance(minute)
  expect spin == before
}

test "a spin goes the same way however its time is cut into frames" (
  shape: Profile,
  launch: Launch,
  frames: [u8; 6],
) {
  var whole = Spin(Top(shape), launch), pieces = Spin(Top(shape), launch)
  for ticks in frames { pieces.advance(ticks) }
  whole.advance(frames.sum(ticks => Int(ticks)))
  expect whole == pieces
}

test "every top comes to rest in the dish, from either place" (shape: Profile, launch: Launch) {
  set_time_limit(300s)
  for drop in launch.Drop.all {
    spin = played_out(shape, Launch { ..launch, drop })
    expect spin.is_over()
    expect spin.body.position.xy().length() < dish.rim_radius and spin.contact.gap < 0.05
  }
}

test "a thin rod that lies on both of its ends stops rattling" {
  expect played_out(profile.of("1-1b-1"), Launch { pull: 5, lean: 0 }).is_over()
}

test "no flurry of taps knocks a top out of the dish or through it" (
  shape: Profile,
  taps: [(u8, u8); 12],
) {
  set_time_limit(120s)
  var spin = Spin(Top(shape), Launch { pull: 100 })
  for (heading, pause) in taps {
    spin.tap(F64(heading) / 40.0)
    spin.advance(1 + Int(pause))
    expect spin.contact.gap >= 0.0
    expect_lowest_contact(spin)
    expect (spin.body.position - dish.dome.center).length() < dish.dome.radius
  }
}

// Plays a spin to its end, and returns the most that its energy ever rose above an earlier low.
// Only a tap may add any, so the count starts again after each one.
fn most_energy_gained(first: Spin, taps: [(u8, u8)] = []) -> F64 {
  var least = energy_height(first.body, first.top), most = 0.0
  follow(first, taps, (spin, was_tapped) => {
    energy = energy_height(spin.body, spin.top)
    expect energy.is_finite()
    least = if was_tapped { energy } else { min(least, energy) }
    most = max(most, energy - least)
  })

  most
}

// This is in millimeters of height. A hard pull gives a top some hundreds.
const energy_error = 0.02

test "no top gains energy between its launch and its rest, but from a tap" (
  shape: Profile,
  launch: Launch,
  taps: Taps,
) {
  set_time_limit(300s)
  expect most_energy_gained(Spin(Top(shape), launch), taps) <= energy_error
}

test "no classic gains energy as it sleeps, turns over, scrapes and rattles" {
  set_time_limit(120s)
  for design in classics.all {
    expect most_energy_gained(launched(design.name)) <= energy_error
  }
}

// Each of these ends on two points that are close together, and once rose by 0.04 mm or more.
test "a fallen top doesn't creep up the dish" {
  set_time_limit(120s)
  for (code, launch) in [
    ("1b-2-3-7b-9-10b", Launch { pull: 95, lean: 3 }),
    ("1-1-3-4b-1-1", Launch { pull: 94, lean: 10 }),
    ("2-2b-1-1-2-3-2-2b-3b-2b-3-1-3b-2-28-28b-1-28", Launch { pull: 100, lean: 25 }),
  ] {
    expect most_energy_gained(Spin(Top(profile.of(code)), launch)) <= energy_error / 2.0
  }
}

fn expect_lowest_contact(spin: Spin) {
  (body, top, contact) = (spin.body, spin.top, spin.contact)

  // The proof that dish.stet finds the lowest part only holds for such a pose.
  tip = body.position - body.axis() * top.balance
  expect tip.max_abs_component() <= 120.0 and body.axis().length_squared().is_near(1.0, 1e-14)

  expect distance_from_ring(contact, body, top) < 1e-5
  expect contact.gap >= 0.0 and contact.gap.is_near(gap_under(contact.point), 1e-9)
  expect (contact.point + contact.normal * (330.0 - contact.gap) - dish.floor.center).length()
    < 1e-9

  // Lifting one part out of the dish can leave another a hair lower, until the next tick.
  expect dish.floor.contact(top, body.position, body.axis()).gap >= contact.gap - 0.001
  expect dish.dome.contact(top, body.position, body.axis()).gap >= -0.5
  if spin.ticks % 4000 == 500 or spin.is_over() {
    expect clearance_by_search(spin, 0.0).is_near(contact.gap + 0.0005, 0.0015)
  }
}

test "at every tick of a spin, its contact is on the top and is the lowest part" (
  shape: Profile,
  launch: Launch,
  taps: Taps,
) {
  set_time_limit(300s)
  follow(Spin(Top(shape), launch), taps, (spin, _) => expect_lowest_contact(spin))
}

test "a classic's contact is its lowest part as it sleeps, turns over, scrapes and rattles" {
  set_time_limit(120s)
  for design in classics.all {
    follow(launched(design.name), [], (spin, _) => expect_lowest_contact(spin))
  }
}

test "a spin that's foretold ends just as one that's watched, in frames of any length" (
  shape: Profile,
  launch: Launch,
  frame: u16,
) {
  set_time_limit(300s)
  var watched = Spin(Top(shape), launch)
  while not watched.is_over() { watched.advance(Int(frame) + 1) }
  expect foretell(Top(shape), launch) == watched.outcome()
}
