// A story with so many readings of each mood, at twenty to the second. Only its last one leans.
fn story_of(parts: [(Mood, Size)], steepest: F64 = 90.0) -> Story {
  var readings = parts.flat_map(((mood, count)) => {
    List.filled(count, Reading { mood, lean: 0.0, turns_per_minute: 0.0 })
  })

  if not readings.is_empty() { readings[readings.size - 1].lean = steepest }
  Story { readings }
}

test "time on its side doesn't count as spinning" {
  story = story_of([(:circling, 30), (:scraping, 7), (:asleep, 20), (:rattling, 50)])
  expect story.seconds_spun() == 2.5
}

test "the verdict is the rarest thing that lasted" {
  expect story_of([]).verdict(false) == :toppled
  expect story_of([(:circling, 39), (:rattling, 200)]).verdict(false) == :toppled
  expect story_of([(:circling, 100), (:wandering, 49), (:asleep, 59)]).verdict(false) == :circled
  expect story_of([(:circling, 100), (:wandering, 50)]).verdict(false) == :wandered
  expect story_of([(:wandering, 200), (:asleep, 60)]).verdict(false) == :slept
  expect story_of([(:asleep, 200), (:turning_over, 10), (:on_its_head, 9)]).verdict(false) == :tried
  expect story_of([(:turning_over, 20), (:on_its_head, 10)]).verdict(false) == :turned_over
}

test "a sleep of under three seconds counts only if nothing else lasted longer" {
  expect story_of([(:asleep, 40)]).verdict(false) == :slept
  expect story_of([(:wandering, 30), (:circling, 30), (:asleep, 30)]).verdict(false) == :slept
  expect story_of([(:circling, 31), (:asleep, 30)]).verdict(false) == :circled
  expect story_of([(:wandering, 31), (:asleep, 30)]).verdict(false) == :wandered
}

test "a short spin that ends standing has stood, unless it did something rarer" {
  expect story_of([(:circling, 39), (:scraping, 20), (:running_down, 200)]).verdict(true) == :stood
  expect story_of([(:circling, 40)]).verdict(true) == :circled
  expect story_of([(:turning_over, 10)]).verdict(true) == :tried
}

test "past 45°, turning over is a try if it lasts half a second, and is never circling" {
  expect story_of([(:turning_over, 10), (:circling, 50)], steepest: 45.01).verdict(false) == :tried
  brief: List<(Mood, Size)> = [(:turning_over, 9), (:asleep, 30), (:circling, 25)]
  expect story_of(brief, steepest: 45.01).verdict(false) == :slept
  expect story_of(brief, steepest: 45.0).verdict(false) == :circled
}

test "a wobble that brings circling level with a sleep doesn't outlast it" {
  for circling in 0..=48 {
    story = story_of(
      [(:asleep, 48), (:circling, circling), (:turning_over, 48 - circling)],
      steepest: 40.0,
    )
    expect story.verdict(false) == :slept
  }
}

// These are the moods that vie for a verdict, for up to three and a half seconds each.
type Count = Size where it <= 70

test "in a spin that never passes 45°, turning over counts just as circling does" (
  asleep: Count,
  wandering: Count,
  circling: Count,
  wobbling: Count,
  is_standing: Bool,
) {
  others: List<(Mood, Size)> = [(:asleep, asleep), (:wandering, wandering), (:circling, circling)]
  expect story_of(others + [(:turning_over, wobbling)], steepest: 45.0).verdict(is_standing)
    == story_of(others + [(:circling, wobbling)]).verdict(is_standing)
}

test "the recent mood ignores a flicker, and the distant past" {
  expect story_of([(:wandering, 50), (:asleep, 7), (:circling, 3)]).recent_mood() == :asleep
}

test "a story is cut into chapters where its mood changes" {
  chapters = story_of([(:circling, 3), (:asleep, 5), (:circling, 1)]).chapters()
  expect chapters.map(it => (it.mood, it.start, it.size))
    == [(:circling, 0, 3), (:asleep, 3, 5), (:circling, 8, 1)]
}
