// What a finished map adds up to, and how that differs from another shape's.
import ./launch_map { LaunchMap }
import ./outcome { Outcome }
import ./profile { Profile }
import ./story { Verdict }

// `change` is none if there's no other map to compare with.
pub data Tally { key verdict: Verdict, count: Size, longest: Outcome?, change: Int? }

pub fn of(squares: [Outcome], earlier: [Outcome]?) -> List<Tally> {
  // A verdict is listed if it's on either map, so one that has fallen to none is too.
  claim result.map(it => it.verdict) == Verdict.all.filter(verdict => {
    squares.any(it => it.verdict == verdict)
      or (earlier is some(others) and others.any(it => it.verdict == verdict))
  })

  claim every it in result { identical(it, tally(it.verdict, squares, earlier)) }

  listed = Verdict.all.filter(verdict => {
    has(squares, verdict) or (earlier is some(others) and has(others, verdict))
  })

  listed.map(verdict => tally(verdict, squares, earlier))
}

fn has(squares: [Outcome], verdict: Verdict) -> Bool { squares.any(it => it.verdict == verdict) }

fn tally(verdict: Verdict, squares: [Outcome], earlier: [Outcome]?) -> Tally {
  claim result.verdict == verdict and identical(result.longest, longest(verdict, squares))
  claim result.count == squares.count(it => it.verdict == verdict)
  claim match earlier {
    some(others) => result.change == some(result.count - others.count(it => it.verdict == verdict))
    none => result.change is none
  }

  count = squares.count(it => it.verdict == verdict)
  change = earlier.map(others => count - others.count(it => it.verdict == verdict))
  Tally { verdict, count, longest: longest(verdict, squares), change }
}

fn longest(verdict: Verdict, squares: [Outcome]) -> Outcome? {
  claim (result is none) == not squares.any(it => it.verdict == verdict)
  claim if result is some(best) {
    best.verdict == verdict and any square in squares { identical(square, best) }
  }

  // Ties go to the gentler pull, and then to less lean.
  claim every other in squares {
    if other.verdict == verdict and result is some(best) {
      not (other.seconds > best.seconds)
        and if other.seconds == best.seconds {
          (best.launch.pull, best.launch.lean) <= (other.launch.pull, other.launch.lean)
        }
    }
  }

  var best: Outcome? = none
  for square in squares {
    if square.verdict != verdict { continue }
    if best is some(so_far) and not outlasts(square, so_far) { continue }
    best = square
  }

  best
}

fn outlasts(a: Outcome, b: Outcome) -> Bool {
  if a.seconds != b.seconds { return a.seconds > b.seconds }
  (a.launch.pull, a.launch.lean) < (b.launch.pull, b.launch.lean)
}

// The last finished map that was shown, and the last before it that was for another shape.
pub type Seen { last: LaunchMap? = none, before: LaunchMap? = none }
  claim if @before is some(before) { @last is some(last) and last.shape != before.shape }

pub fn Seen.new() -> Seen {
  claim every shape: Profile { result.other_than(shape) is none }

  Seen {}
}

pub fn Seen.note(edit self, shown: LaunchMap) {
  // A finished map becomes the one to compare every other shape with, and nothing else changes.
  claim every shape: Profile {
    if shown.is_finished() and shape != shown.shape {
      identical(@other_than(shape), some(shown))
    } else {
      identical(@other_than(shape), (old self).other_than(shape))
    }
  }

  if not shown.is_finished() { return }
  if @last?.shape != shown.shape { @before = @last }
  @last = shown
}

// The last finished map that was shown for any other shape.
pub fn Seen.other_than(self, shape: Profile) -> LaunchMap? {
  claim if result is some(map) { map.shape != shape }

  if @last?.shape == shape { @before } else { @last }
}
