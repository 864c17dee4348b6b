// What to try after a spin. With a finished map that's known, and without one it's a guess.
import ./launch { Drop, Launch, Lean, Pull }
import ./launch_map { LaunchMap }
import ./outcome { Outcome }
import ./profile { Radius }
import ./story { Verdict }
import ./top { Top }

pub type Advice = general | better_launch(Outcome) | change_shape

pub fn of(spun: Outcome, map: LaunchMap) -> Advice {
  claim (result is :general)
    == (spun.taps > 0
      or spun.verdict is :slept | :turned_over
      or map.shape != spun.profile
      or not map.is_finished())

  // A launch that's named does what's said of it, with the top that was spun, and is better.
  claim if result is :better_launch(square) {
    launch_map.is_true(square)
      and square.profile == spun.profile
      and is_better(square.verdict, spun.verdict)
      and identical(nearest_better(spun, map.squares), some(square))
  }

  // Nobody is sent back to the lathe while a launch on the map would do.
  claim if result is :change_shape {
    every square in map.squares { not is_better(square.verdict, spun.verdict) }
  }

  if spun.taps > 0 or spun.verdict is :slept | :turned_over { return :general }
  if map.shape != spun.profile or not map.is_finished() { return :general }
  :better_launch(nearest_better(spun, map.squares) else return :change_shape)
}

spec fn is_better(verdict: Verdict, than: Verdict) -> Bool {
  match than {
    :toppled | :stood => verdict is not (:toppled | :stood)
    :wandered | :circled => verdict is :slept | :turned_over
    :tried => verdict == :turned_over
    :slept | :turned_over => false
  }
}

spec fn distance(a: Launch, b: Launch) -> Int {
  (a.pull - b.pull).abs() + 2 * (a.lean - b.lean).abs()
}

fn nearest_better(spun: Outcome, squares: [Outcome]) -> Outcome? {
  claim (result is none) == every square in squares { not is_better(square.verdict, spun.verdict) }
  claim if result is some(best) {
    is_better(best.verdict, spun.verdict) and any square in squares { identical(square, best) }
  }

  // Ties go to the gentler pull, and then to less lean.
  claim every other in squares {
    if is_better(other.verdict, spun.verdict) and result is some(best) {
      (distance(best.launch, spun.launch), best.launch.pull, best.launch.lean)
        <= (distance(other.launch, spun.launch), other.launch.pull, other.launch.lean)
    }
  }

  squares.filter(it => improves_on(spun.verdict, it.verdict)).min_by(it => {
    Launch { pull, lean, drop: _ } = it.launch
    ((pull - spun.launch.pull).abs() + 2 * (lean - spun.launch.lean).abs(), pull, lean)
  })
}

table improves_on(before: Verdict, after: Verdict) -> Bool {
  :toppled or :stood    | :toppled or :stood     => false
  :toppled or :stood    | _                      => true
  :wandered or :circled | :slept or :turned_over => true
  :tried                | :turned_over           => true
  _                     | _                      => false
}

pub fn Advice.words(self, spun: Outcome) -> Text {
  // The map only knows the slope. So after a spin from anywhere else, its words name the slope.
  tested claim if spun.launch.drop != :slope {
    match self {
      :general => true
      :better_launch(square) => square.launch.drop != :slope or result.contains("slope")
      :change_shape => result.contains("slope")
    }
  }

  match self {
    :general => general_words(spun)
    :better_launch(square) => "At {directions(square.launch, spun.launch)} it {deed(square.verdict)}, and spins for {square.seconds.to_fixed(1)} s."
    :change_shape => "{none_better(spun.launch.drop)} {change_of_shape(spun)}"
  }
}

table none_better(drop: Drop) -> Str {
  :slope  => "No launch on the map does better."
  :middle => "No launch on the slope's map does better, but one from the middle might."
}

// The same pull and lean may do something else from another drop, so a change of drop is spelled
// out.
pub fn directions(next: Launch, last: Launch) -> Text {
  if next.drop == last.drop { next.text() } else { "{next.text()} from the {next.drop.name}" }
}

table deed(verdict: Verdict) -> Str {
  :turned_over => "turns over"
  :tried       => "tries to turn over"
  :slept       => "sleeps upright"
  :wandered    => "wanders"
  :circled     => "circles"
  :stood       => "stops standing"
  :toppled     => "topples"
}

// Why the top did that, or what to try next, as far as can be told without a map.
fn general_words(spun: Outcome) -> Text {
  claim not result.is_empty()

  // It never asks for a launch that can't be set, or a tip that can't be cut.
  claim if result.contains("pull") {
    any pull: Pull { pull > spun.launch.pull }
  }

  claim if result.contains("lean") {
    any lean: Lean { lean < spun.launch.lean }
  }

  claim if result.contains("finer") or result.contains("blunt") {
    any radius: Radius { radius < spun.profile.bands[0].radius }
  }

  // A tap can knock a top over too, so friction doesn't get all the credit after one.
  claim if spun.verdict == :turned_over and spun.taps > 0 { result.contains("tap") }

  // Turning over only lifts the balance point if it's higher on the head than it was on the tip.
  spec turned = Top(spun.profile)
  claim if result.contains("lifted") { turned.outline.length() - turned.balance > turned.balance }

  (can_pull_harder, can_lean_less) = (spun.launch.pull < 100, spun.launch.lean > 0)
  match spun.verdict {
    :turned_over => how_it_turned_over(spun)
    :slept => "Friction at its tip raised it until it seemed still."
    :wandered => why_it_wandered(spun)
    :tried => {
      remedy = if can_pull_harder { "A harder pull or a rounder belly" } else { "A rounder belly" }
      "{remedy} might get it there."
    }
    :circled => {
      remedy = if can_lean_less { "A rounder tip or less lean" } else { "A rounder tip" }
      "{remedy} would help it rise and sleep."
    }
    :stood | :toppled if can_pull_harder => "Try a harder pull, or {better_shape(spun)}."
    :stood | :toppled => change_of_shape(spun)
  }
}

fn how_it_turned_over(spun: Outcome) -> Str {
  if spun.taps > 0 {
    "Friction or a tap stood it on its head."
  } else if is_heavy_at_tip(Top(spun.profile)) {
    "Friction lifted its heavy end, and stood it on its head."
  } else {
    "It rolled over onto its head."
  }
}

fn why_it_wandered(spun: Outcome) -> Str {
  if has_finest_tip(spun) {
    "Even the finest tip rolls along while a top is tilted."
  } else {
    "A blunt tip rolls like a wheel. A finer one stays at home."
  }
}

fn change_of_shape(spun: Outcome) -> Text {
  claim not result.is_empty() and not result.contains("pull") and not result.contains("lean")
  claim if result.contains("finer") {
    any radius: Radius { radius < spun.profile.bands[0].radius }
  }

  "Try {better_shape(spun)}."
}

fn better_shape(spun: Outcome) -> Str {
  match spun.verdict {
    :tried => "a rounder belly"
    :circled => "a rounder tip"
    :wandered | :stood if not has_finest_tip(spun) => "a finer tip"
    else => "a wide band of brass low down"
  }
}

fn has_finest_tip(spun: Outcome) -> Bool { spun.profile.bands[0].radius == 1 }

// Its balance point is at least a tenth of a millimeter nearer its tip than its head.
fn is_heavy_at_tip(top: Top) -> Bool {
  to_head = top.outline.length() - top.balance
  to_head - top.balance >= 0.1
}
