// The story of a spin: a reading every twentieth of a second, and the verdict that they add up to.
import math { tau }
import ./mood { Mood }

pub const readings_per_second = 20

// A top that never leans by more degrees than this only wobbles, even if it reads "Turning over".
const wobbling_lean = 45.0

// The lean is in degrees from upright.
pub data Reading { mood: Mood, lean: F64, turns_per_minute: F64 }

pub data Story { readings: List<Reading> = [] }

pub table Verdict | label: Str {
  turned_over     | "Turned over"
  tried           | "Tried to turn over"
  slept           | "Slept upright"
  wandered        | "Wandered"
  circled         | "Circled"
  stood           | "Stopped standing"
  toppled         | "Toppled"
}

pub fn turns_per_minute(radians_per_second: F64) -> F64 { radians_per_second * 60.0 / tau }

// The first reading is taken as the top is let go.
pub fn Story.seconds(self) -> F64 { F64(max(@readings.size - 1, 0)) / F64(readings_per_second) }

// The commonest mood of the last half second, which is steady enough to be read.
pub fn Story.recent_mood(self) -> Mood {
  recent = @readings[max(@readings.size - readings_per_second / 2, 0)..]
  Mood.all.max_by(mood => recent.count(it => it.mood == mood)) else panic("there are moods")
}

fn Story.seconds_while(self, is_wanted: fn(Mood) -> Bool) -> F64 {
  F64(@readings.count(reading => is_wanted(reading.mood))) / F64(readings_per_second)
}

pub fn Story.seconds_spun(self) -> F64 { @seconds_while(mood => mood.is_spinning) }

pub fn Story.seconds_in(self, wanted: Mood) -> F64 { @seconds_while(mood => mood == wanted) }

// Circling and turning over are counted together, since a sum of seconds could round a tie away.
fn Story.seconds_with_wobble(self) -> F64 {
  @seconds_while(mood => mood is :circling | :turning_over)
}

// A run of readings that have the same mood.
pub data Chapter { mood: Mood, start: Size, size: Size }

pub fn Story.chapters(self) -> List<Chapter> {
  var chapters = List<Chapter>()
  for i, reading in @readings {
    if chapters.last()?.mood != reading.mood {
      chapters.push(Chapter { mood: reading.mood, start: i, size: 0 })
    }

    chapters[chapters.size - 1].size += 1
  }

  chapters
}

// The rarest thing that the top did for long enough to be seen. A brief sleep counts if the top did
// nothing else for longer. If its spin was too short for any, the verdict is how it ended.
pub fn Story.verdict(self, is_standing: Bool) -> Verdict {
  claim result != if is_standing { Verdict.toppled } else { :stood }

  // A wobble is no try at turning over. A top that climbed and passed 45° always gets the credit.
  claim (result == :tried)
    == (@seconds_in(:on_its_head) < 0.5
      and @seconds_in(:turning_over) >= 0.5
      and any reading in @readings { reading.lean > 45.0 })

  // A top isn't named for wandering or circling if it did less of each than of sleeping. Only
  // a wobble adds to its circling.
  claim if result is :wandered | :circled {
    @seconds_in(:wandering) > @seconds_in(:asleep)
      or @seconds_in(:circling) > @seconds_in(:asleep)
      or (@seconds_with_wobble() > @seconds_in(:asleep)
        and every reading in @readings { not (reading.lean > 45.0) })
  }

  is_wobble = not @readings.any(reading => reading.lean > wobbling_lean)
  if @seconds_in(:on_its_head) >= 0.5 { return :turned_over }
  if @seconds_in(:turning_over) >= 0.5 and not is_wobble { return :tried }
  if @seconds_spun() < 2.0 {
    return if is_standing { :stood } else { :toppled }
  }

  (asleep, wandering) = (@seconds_in(:asleep), @seconds_in(:wandering))
  circling = if is_wobble { @seconds_with_wobble() } else { @seconds_in(:circling) }
  if asleep >= 3.0 or asleep >= max(wandering, circling) { return :slept }
  if 2.0 * wandering >= circling { :wandered } else { :circled }
}

// How a top ends only decides between "Toppled" and "Stopped standing".
pub proof fn standing_changes_no_other_verdict(story: Story) {
  spec if_lying = story.verdict(false)
  claim story.verdict(true) == if if_lying == :toppled { Verdict.stood } else { if_lying }
}
