import ./classics
import ./helpers { finished_map, made_up }
import ./launch_map { Atlas, Trial }
import ./top { Top }
import ./spin

fn words_after(map: LaunchMap, pull: launch.Pull, lean: launch.Lean) -> (Verdict, Text) {
  spun = spin.foretell(Top(map.shape), Launch { pull, lean })
  (spun.verdict, of(spun, map).words(spun))
}

test "the advice names the nearest square that does better, and the gentler pull in a tie" {
  set_time_limit(120s)
  sleeper = finished_map(classics.sleeper.profile)
  expect words_after(sleeper, 60, 30)
    == (:toppled, "At 50% and 30° it wanders, and spins for 13.5 s.")
  expect words_after(sleeper, 70, 30)
    == (:toppled, "At 70% and 25° it sleeps upright, and spins for 27.9 s.")
  expect words_after(sleeper, 65, 13)
    == (:slept, "Friction at its tip raised it until it seemed still.")
}

test "a degree of lean counts twice, and a tie at one pull goes to less lean" {
  spun = made_up(:toppled, 50, 15)
  for (winner, loser) in [
    (made_up(:circled, 60, 15), made_up(:slept, 50, 9)),
    (made_up(:circled, 50, 19), made_up(:slept, 40, 15)),
    (made_up(:circled, 40, 15), made_up(:slept, 50, 10)),
    (made_up(:circled, 50, 10), made_up(:slept, 50, 20)),
    (made_up(:tried, 100, 30), made_up(:stood, 50, 10)),
  ] {
    expect nearest_better(spun, [winner, loser]) == winner
    expect nearest_better(spun, [loser, winner]) == winner
  }
}

test "each verdict is bettered by just those in README.md's table" {
  lively: List<Verdict> = [:turned_over, :tried, :slept, :wandered, :circled]
  expect Verdict.all.map(before => Verdict.all.filter(after => improves_on(before, after)))
    == [[], [:turned_over], [], [:turned_over, :slept], [:turned_over, :slept], lively, lively]
}

test "a map that lacks one square, or is another shape's, gives no advice, and nor does a tap" {
  shape = profile.of("1-2-3-4")
  spun = spin.foretell(Top(shape), Launch {})
  var atlas = Atlas()
  for how in launch_map.launches[1..] { atlas.add(Trial(shape, how)) }
  expect of(spun, atlas.map_of(shape)) is :general
  expect of(spun, finished_map(profile.of("1-2-3-4b"))) is :general
  expect of(Outcome { ..spun, taps: 1 }, finished_map(shape)) is :general
  expect of(spun, finished_map(shape)) is :change_shape
}

test "a named launch is told by its own verdict" {
  expect Verdict.all[..5].map(verdict => {
    Advice.better_launch(made_up(verdict, 20, 5, seconds: 2.5)).words(made_up(:toppled, 70, 10))
  })
    == ["turns over", "tries to turn over", "sleeps upright", "wanders", "circles"].map(does => {
      "At 20% and 5° it {does}, and spins for 2.5 s."
    })
}

test "with no better launch, each verdict gets a change of shape that can be made" {
  brass = "Try a wide band of brass low down."
  for (verdict, usual, if_finest) in [
    (Verdict.tried, "Try a rounder belly.", "Try a rounder belly."),
    (Verdict.wandered, "Try a finer tip.", brass),
    (:circled, "Try a rounder tip.", "Try a rounder tip."),
    (Verdict.stood, "Try a finer tip.", brass),
    (Verdict.toppled, brass, brass),
  ] {
    spun = made_up(verdict, 70, 10)
    expect change_of_shape(spun) == usual
    expect change_of_shape(Outcome { ..spun, profile: profile.of("1-9-2") }) == if_finest
  }
}
