// One spin of a top, from the pull of the string until it lies still. It moves in fixed ticks, and
// `uses nothing` keeps it from the clock and from chance, so the same top and launch always do the
// same thing.
import ./body { Body, gravity }
import ./dish { Contact, Vector }
import ./launch { Launch }
import ./mood { Mood }
import ./motion { ticks_per_second }
import ./outcome { Outcome }
import ./profile { band_height }
import ./story { Reading, Story, readings_per_second }
import ./top { Top }
import ./trail { Trail }

const ticks_per_mark = 10
const ticks_per_reading = ticks_per_second / readings_per_second

// A top that bounces along on its side is still scraping between the bounces.
const scrape_memory = ticks_per_second / 4

// A top is at rest once, for this long, its motion couldn't lift it by this many millimeters.
const resting_ticks = ticks_per_second / 2
const resting_energy = 0.003

// Anything that's nearer than this to the dish is on it, so a lower hop doesn't break the trail.
const touching_gap = 0.05

// A top that rests at more degrees of lean than this is lying down.
const standing_lean = 45.0

pub data Tap { tick: Int, point: Vector }

pub type Spin {
  pub readonly top: Top,
  pub readonly launch: Launch,
  pub readonly body: Body,
  pub readonly contact: Contact,
  pub readonly trail: Trail = Trail(),
  pub readonly story: Story = Story {},
  pub readonly taps: List<Tap> = [],
  pub readonly ticks: Int = 0,
  last_moved: Int = 0,
  scraping_until: Int = 0,
}
  // The contact is never stale, and never another surface's.
  claim motion.is_contact_of(@contact, @body, @top, dish.floor)

pub fn Spin.new(top: Top, launch: Launch) -> Spin uses nothing {
  claim identical(result.top, top) and result.launch == launch
  claim identical(result.body, launch.released(top))
    and result.ticks == 0
    and result.taps.is_empty()

  body = launch.released(top)
  contact = dish.floor.contact(top, body.position, body.axis())
  var spin = Spin { top, launch, body, contact }
  spin.take_reading()
  spin
}

pub fn Spin.is_over(self) -> Bool { @ticks - @last_moved >= resting_ticks }

// Returns the speed of the hardest knock in that time, or 0.
pub fn Spin.advance(edit self, ticks: Int) -> ignorable F64 uses nothing {
  claim identical(@top, old @top) and @launch == old @launch and identical(@taps, old @taps)
  claim @ticks == old @ticks + max(ticks, 0)
    or (@is_over() and @ticks <= old @ticks + max(ticks, 0))

  // Only the physics moves it. Its moods and its trail have no say.
  claim identical(@body, moved(old @body, @top, @ticks - old @ticks))

  // The length of a frame can't change its path, its story or when it ends.
  claim identical(self, after(old self, ticks))

  var hardest = 0.0
  for done in 0..ticks {
    invariant @ticks == old @ticks + done and identical(self, after(old self, done))

    // Each pass is one tick of motion, which watching leaves alone.
    invariant identical(@body, moved(old @body, @top, done))

    if @is_over() {
      proof stays_over(old self, done, ticks)
      break
    }

    hardest = max(hardest, @tick())
  }

  hardest
}

pub fn Spin.outcome(self) -> Outcome {
  // This is what the logbook launches again, and what the advice is about.
  claim result.profile == @top.profile and result.launch == @launch and result.taps == @taps.size

  // A top that lies down is never said to stand, whichever part of it is on the dish.
  claim if result.verdict == :stood { mood.lean_of(@body) <= 45.0 and @is_on_first_band() }
  claim if mood.lean_of(@body) <= 45.0 and @is_on_first_band() { result.verdict != :toppled }

  Outcome {
    profile: @top.profile,
    mass: @top.mass,
    launch: @launch,
    taps: @taps.size,
    seconds: @story.seconds_spun(),
    verdict: @story.verdict(@is_standing()),
  }
}

pub fn Spin.tap(edit self, heading: F64) uses nothing {
  claim identical(@top, old @top) and @launch == old @launch

  if @is_over() { return }
  launch.tap(edit @body, @top, heading)
  @taps.push(Tap { tick: @ticks, point: launch.upper_end(@body, @top) })
  @last_moved = @ticks
}

// Plays a whole spin at once, with nobody watching.
pub fn foretell(top: Top, launch: Launch) -> Outcome uses nothing {
  claim always_gives(top, launch, result)
  claim result.profile == top.profile and result.launch == launch and result.taps == 0

  var spin = Spin(top, launch)
  while not spin.is_over() {
    invariant spin.ticks >= 0 and identical(spin, after(Spin(top, launch), spin.ticks))
    invariant identical(spin.top, top) and spin.launch == launch and spin.taps.is_empty()

    spin.advance(1)
  }

  prove every ticks: Size {
    if after(Spin(top, launch), ticks).is_over() {
      identical(after(Spin(top, launch), ticks), spin)
    }
  } by {
    stays_over(Spin(top, launch), ticks, spin.ticks)
    stays_over(Spin(top, launch), spin.ticks, ticks)
  }

  spin.outcome()
}

fn Spin.tick(edit self) -> F64 {
  touch = motion.step(edit @body, @top)
  @contact = touch.contact
  @ticks += 1
  @watch()
  touch.knock
}

fn Spin.watch(edit self) {
  if @is_scraping() { @scraping_until = @ticks + scrape_memory }
  if @body.kinetic_energy(@top) > resting_energy * @top.mass * gravity { @last_moved = @ticks }
  if @ticks % ticks_per_mark == 0 { @leave_mark() }
  if @ticks % ticks_per_reading == 0 { @take_reading() }
}

fn Spin.leave_mark(edit self) {
  if @is_scraping() {
    @trail.scuff(@contact.point)
  } else if @is_touching() and not @has_just_scraped() {
    @trail.draw_to(@contact.point)
  } else {
    @trail.lift()
  }
}

fn Spin.is_touching(self) -> Bool { @contact.gap < touching_gap }

fn Spin.is_standing(self) -> Bool { @is_on_first_band() and mood.lean_of(@body) <= standing_lean }

// Only the first band is on the dish. The contact point can't tell that, since a top that lies on
// its tip and its side has just one of the two as its contact. This goes by a ring's height and not
// its band, so that the ring where the second band begins has to be clear too.
fn Spin.is_on_first_band(self) -> Bool {
  @top.outline.rings.all(ring => {
    ring.height < band_height
      or dish.floor.gap_to(ring, @top, @body.position, @body.axis()) >= touching_gap
  })
}

fn Spin.is_scraping(self) -> Bool { @is_touching() and mood.is_scraping(@body, @top, @contact) }

fn Spin.has_just_scraped(self) -> Bool { @ticks < @scraping_until }

fn Spin.take_reading(edit self) {
  @story.readings.push(Reading {
    mood: mood.of(@body, @top, @contact, @has_just_scraped()),
    lean: mood.lean_of(@body),
    turns_per_minute: story.turns_per_minute(@body.rotation(@top).length()),
  })
}

// The rest of this file is only for the proofs, and never runs on the page. It describes a spin in
// two ways, and `advance` claims both.
//
// `after` follows the whole spin, tick by tick, so it shows that frames make no difference. But it
// goes by `Spin.tick`, and would be just as true of a tick that let a mood push the top.
//
// `moved` rules that out. It follows the body alone, and knows nothing but the physics.

// What this many ticks without a tap make of a spin. One that's over stays as it is.
pub spec fn after(spin: Spin, ticks: Int) -> Spin {
  if ticks <= 0 { return spin }
  earlier = after(spin, ticks - 1)

  // This is `is_over`, in numbers that can't overflow.
  if earlier.ticks - earlier.last_moved >= resting_ticks { earlier } else { ticked(earlier) }
}

fn ticked(spin: Spin) -> Spin {
  var next = spin
  _ = next.tick()
  next
}

// Cutting a frame in two changes no part of a spin, its body included.
pub proof fn two_frames_are_as_one(spin: Spin, first: Size, second: Size) {
  claim identical(after(after(spin, first), second), after(spin, first + second))

  if second > 0 { two_frames_are_as_one(spin, first, second - 1) }
}

// However long a spin is left after its end, it ends in the same way.
proof fn stays_over(spin: Spin, ticks: Int, later: Int) {
  require ticks >= 0
  claim if later >= ticks and after(spin, ticks).is_over() {
    identical(after(spin, later), after(spin, ticks))
  }

  decreases max(later - ticks, 0)

  if later > ticks { stays_over(spin, ticks, later - 1) }
}

// Any spin of this top and launch that's left to its end, without taps, has this outcome.
pub spec fn always_gives(top: Top, launch: Launch, outcome: Outcome) -> Bool {
  every ticks: Size {
    if after(Spin(top, launch), ticks).is_over() {
      identical(after(Spin(top, launch), ticks).outcome(), outcome)
    }
  }
}

// Where this many ticks of motion take a body.
spec fn moved(body: Body, top: Top, ticks: Int) -> Body {
  if ticks <= 0 { body } else { stepped(moved(body, top, ticks - 1), top) }
}

fn stepped(body: Body, top: Top) -> Body {
  var next = body
  _ = motion.step(edit next, top)
  next
}
