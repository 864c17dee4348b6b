// What to try after a spin. With a finished map that's known, and without one it's a guess.
import ./launch { Drop, Launch }
import ./launch_map { LaunchMap }
import ./outcome { Outcome }
import ./profile { Radius }
import ./story { Verdict }

pub type Advice = general | better_launch(Outcome) | change_shape

pub fn of(spun: Outcome, map: LaunchMap) -> Advice {
  claim (result is :general)
    == (spun.taps > 0
      or spun.verdict is :slept | :turned_over
      or map.shape != spun.profile
      or not map.is_finished())

  // A launch that's named does what's said of it, with the top that was spun, and is better.
  claim if result is :better_launch(square) {
    launch_map.is_true(square)
      and square.profile == spun.profile
      and is_better(square.verdict, spun.verdict)
      and identical(nearest_better(spun, map.squares), some(square))
  }

  // Nobody is sent back to the lathe while a launch on the map would do.
  claim if result is :change_shape {
    every square in map.squares { not is_better(square.verdict, spun.verdict) }
  }

  if spun.taps > 0 or spun.verdict is :slept | :turned_over { return :general }
  if map.shape != spun.profile or not map.is_finished() { return :general }
  :better_launch(nearest_better(spun, map.squares) else return :change_shape)
}

spec fn is_better(verdict: Verdict, than: Verdict) -> Bool {
  match than {
    :toppled | :stood => verdict is not (:toppled | :stood)
    :wandered | :circled => verdict is :slept | :turned_over
    :tried => verdict == :turned_over
    :slept | :turned_over => false
  }
}

spec fn distance(a: Launch, b: Launch) -> Int {
  (a.pull - b.pull).abs() + 2 * (a.lean - b.lean).abs()
}

fn nearest_better(spun: Outcome, squares: [Outcome]) -> Outcome? {
  claim (result is none) == every square in squares { not is_better(square.verdict, spun.verdict) }
  claim if result is some(best) {
    is_better(best.verdict, spun.verdict) and any square in squares { identical(square, best) }
  }

  // Ties go to the gentler pull, and then to less lean.
  claim every other in squares {
    if is_better(other.verdict, spun.verdict) and result is some(best) {
      (distance(best.launch, spun.launch), best.launch.pull, best.launch.lean)
        <= (distance(other.launch, spun.launch), other.launch.pull, other.launch.lean)
    }
  }

  squares.filter(it => improves_on(spun.verdict, it.verdict)).min_by(it => {
    Launch { pull, lean, drop: _ } = it.launch
    ((pull - spun.launch.pull).abs() + 2 * (lean - spun.launch.lean).abs(), pull, lean)
  })
}

table improves_on(before: Verdict, after: Verdict) -> Bool {
  :toppled or :stood    | :toppled or :stood     => false
  :toppled or :stood    | _                      => true
  :wandered or :circled | :slept or :turned_over => true
  :tried                | :turned_over           => true
  _                     | _                      => false
}

pub fn Advice.words(self, spun: Outcome) -> Text {
  // The map only knows the slope. So after a spin from anywhere else, its words name the slope.
  tested claim if spun.launch.drop != :slope {
    match self {
      :general => true
      :better_launch(square) => square.launch.drop != :slope or result.contains("slope")
      :change_shape => result.contains("slope")
    }
  }

  match self {
    :general => spun.advice()
    :better_launch(square) => "At {directions(square.launch, spun.launch)} it {deed(square.verdict)}, and spins for {square.seconds.to_fixed(1)} s."
    :change_shape => "{none_better(spun.launch.drop)} {change_of_shape(spun)}"
  }
}

table none_better(drop: Drop) -> Str {
  :slope  => "No launch on the map does better."
  :middle => "No launch on the slope's map does better, but one from the middle might."
}

// The same pull and lean may do something else from another drop, so a change of drop is spelled
// out.
pub fn directions(next: Launch, last: Launch) -> Text {
  if next.drop == last.drop { next.text() } else { "{next.text()} from the {next.drop.name}" }
}

table deed(verdict: Verdict) -> Str {
  :turned_over => "turns over"
  :tried       => "tries to turn over"
  :slept       => "sleeps upright"
  :wandered    => "wanders"
  :circled     => "circles"
  :stood       => "stops standing"
  :toppled     => "topples"
}

fn change_of_shape(spun: Outcome) -> Str {
  claim not result.is_empty() and not result.contains("pull") and not result.contains("lean")
  claim if result.contains("finer") {
    any radius: Radius { radius < spun.profile.bands[0].radius }
  }

  match spun.verdict {
    :tried => "Try a rounder belly."
    :circled => "Try a rounder tip."
    :wandered | :stood if spun.profile.bands[0].radius > 1 => "Try a finer tip."
    else => "Try a wide band of brass low down."
  }
}
