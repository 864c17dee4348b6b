import ./launch { Launch, Lean, Pull }
import ./profile { Profile, Radius }
import ./story { Verdict }
import ./top { Top }

// What's worth remembering of a spin once it's over.
pub data Outcome {
  profile: Profile,
  mass: F64,
  launch: Launch,
  taps: Int,
  seconds: F64,
  verdict: Verdict,
}

// Why the top did that, or what to try next, as far as can be told without a map.
pub fn Outcome.advice(self) -> Str {
  claim not result.is_empty()

  // It never asks for a launch that can't be set, or a tip that can't be cut.
  claim if result.contains("pull") {
    any pull: Pull { pull > @launch.pull }
  }

  claim if result.contains("lean") {
    any lean: Lean { lean < @launch.lean }
  }

  claim if result.contains("finer") or result.contains("blunt") {
    any radius: Radius { radius < @profile.bands[0].radius }
  }

  // A tap can knock a top over too, so friction doesn't get all the credit after one.
  claim if @verdict == :turned_over and @taps > 0 { result.contains("tap") }

  // Turning over only lifts the balance point if it's higher on the head than it was on the tip.
  spec turned = Top(@profile)
  claim if result.contains("lifted") { turned.outline.length() - turned.balance > turned.balance }

  (is_hardest, is_finest) = (@launch.pull == 100, @profile.bands[0].radius == 1)
  match @verdict {
    :turned_over if @taps > 0 => "Friction or a tap stood it on its head."
    :turned_over if is_heavy_at_tip(Top(@profile)) =>
      "Friction lifted its heavy end, and stood it on its head."
    :turned_over => "It rolled over onto its head."
    :tried if is_hardest => "A rounder belly might get it there."
    :tried => "A harder pull or a rounder belly might get it there."
    :slept => "Friction at its tip raised it until it seemed still."
    :wandered if is_finest => "Even the finest tip rolls along while a top is tilted."
    :wandered => "A blunt tip rolls like a wheel. A finer one stays at home."
    :circled if @launch.lean == 0 => "A rounder tip would help it rise and sleep."
    :circled => "A rounder tip or less lean would help it rise and sleep."
    :stood if is_hardest and not is_finest => "Try a finer tip."
    :stood if not is_finest => "Try a harder pull, or a finer tip."
    :stood | :toppled if is_hardest => "Try a wide band of brass low down."
    :stood | :toppled => "Try a harder pull, or a wide band of brass low down."
  }
}

// Its balance point is at least a tenth of a millimeter nearer its tip than its head.
fn is_heavy_at_tip(top: Top) -> Bool {
  to_head = top.outline.length() - top.balance
  to_head - top.balance >= 0.1
}
