import ./classics
import ./helpers { finished_map, made_up, to_its_end }
import ./launch_map { Atlas, Trial }
import ./spin { Spin }

fn words_after(map: LaunchMap, pull: launch.Pull, lean: launch.Lean) -> (Verdict, Text) {
  spun = spin.foretell(Top(map.shape), Launch { pull, lean })
  (spun.verdict, of(spun, map).words(spun))
}

test "the advice names the nearest square that does better, and the gentler pull in a tie" {
  set_time_limit(120s)
  sleeper = finished_map(classics.sleeper.profile)
  expect words_after(sleeper, 60, 30)
    == (:toppled, "At 50% and 30° it wanders, and spins for 13.5 s.")
  expect words_after(sleeper, 70, 30)
    == (:toppled, "At 70% and 25° it sleeps upright, and spins for 27.9 s.")
  expect words_after(sleeper, 65, 13)
    == (:slept, "Friction at its tip raised it until it seemed still.")
}

test "a degree of lean counts twice, and a tie at one pull goes to less lean" {
  spun = made_up(:toppled, 50, 15)
  for (winner, loser) in [
    (made_up(:circled, 60, 15), made_up(:slept, 50, 9)),
    (made_up(:circled, 50, 19), made_up(:slept, 40, 15)),
    (made_up(:circled, 40, 15), made_up(:slept, 50, 10)),
    (made_up(:circled, 50, 10), made_up(:slept, 50, 20)),
    (made_up(:tried, 100, 30), made_up(:stood, 50, 10)),
  ] {
    expect nearest_better(spun, [winner, loser]) == winner
    expect nearest_better(spun, [loser, winner]) == winner
  }
}

test "each verdict is bettered by just those in README.md's table" {
  lively: List<Verdict> = [:turned_over, :tried, :slept, :wandered, :circled]
  expect Verdict.all.map(before => Verdict.all.filter(after => improves_on(before, after)))
    == [[], [:turned_over], [], [:turned_over, :slept], [:turned_over, :slept], lively, lively]
}

test "a map that lacks one square, or is another shape's, gives no advice, and nor does a tap" {
  shape = profile.of("1-2-3-4")
  spun = spin.foretell(Top(shape), Launch {})
  var atlas = Atlas()
  for launch in launch_map.launches[1..] { atlas.add(Trial(shape, launch)) }
  expect of(spun, atlas.map_of(shape)) is :general
  expect of(spun, finished_map(profile.of("1-2-3-4b"))) is :general
  expect of(Outcome { ..spun, taps: 1 }, finished_map(shape)) is :general
  expect of(spun, finished_map(shape)) is :change_shape
}

test "a named launch is told by its own verdict" {
  expect Verdict.all[..5].map(verdict => {
    Advice.better_launch(made_up(verdict, 20, 5, seconds: 2.5)).words(made_up(:toppled, 70, 10))
  })
    == ["turns over", "tries to turn over", "sleeps upright", "wanders", "circles"].map(does => {
      "At 20% and 5° it {does}, and spins for 2.5 s."
    })
}

test "with no better launch, each verdict gets a change of shape that can be made" {
  brass = "Try a wide band of brass low down."
  for (verdict, usual, if_finest) in [
    (Verdict.tried, "Try a rounder belly.", "Try a rounder belly."),
    (Verdict.wandered, "Try a finer tip.", brass),
    (:circled, "Try a rounder tip.", "Try a rounder tip."),
    (Verdict.stood, "Try a finer tip.", brass),
    (Verdict.toppled, brass, brass),
  ] {
    expect change_of_shape(made_up(verdict, 70, 10)) == usual
    expect change_of_shape(made_up(verdict, 70, 10, code: "1-9-2")) == if_finest
  }
}

test "the general advice is given whole while there's a harder pull and less lean to be had" {
  for (pull, lean) in [(99, 1), (5, 30)] {
    expect Verdict.all.map(verdict => general_words(made_up(verdict, pull, lean))) == [
      "Friction lifted its heavy end, and stood it on its head.",
      "A harder pull or a rounder belly might get it there.",
      "Friction at its tip raised it until it seemed still.",
      "A blunt tip rolls like a wheel. A finer one stays at home.",
      "A rounder tip or less lean would help it rise and sleep.",
      "Try a harder pull, or a finer tip.",
      "Try a harder pull, or a wide band of brass low down.",
    ]
  }
}

test "a launch at one limit loses no advice about the other" {
  for verdict in Verdict.all {
    at_limit = if verdict == :circled { made_up(verdict, 100, 10) } else { made_up(verdict, 70, 0) }
    expect general_words(at_limit) == general_words(made_up(verdict, 70, 10))
  }
}

test "the finest tip loses only the advice about a finer one, and a tap only friction's credit" {
  for verdict in Verdict.all {
    usual = general_words(made_up(verdict, 70, 10))
    expect (general_words(made_up(verdict, 70, 10, code: "1-9-2-1")) != usual)
      == (verdict is :wandered | :stood)
    expect (general_words(made_up(verdict, 70, 10, taps: 1)) != usual) == (verdict == :turned_over)
  }
}

// The first two balance 0.102 mm and 0.0998 mm nearer their tips than their heads.
test "friction only lifts a heavy end if the balance point is 0.1 mm nearer the tip" {
  expect general_words(made_up(:turned_over, 70, 10, code: "4-24-3")).starts_with("Friction lifted")
  for code in ["7-28-6", "9-9-9", "3-24-4", "9-9-9b"] {
    spun = made_up(:turned_over, 70, 10, code: code)
    expect general_words(spun) == "It rolled over onto its head."
    expect general_words(Outcome { ..spun, taps: 1 }) == "Friction or a tap stood it on its head."
  }
}

test "friction isn't said to have lifted a top that taps knocked onto its heavy head" {
  var spin = Spin(Top(profile.of("12-16b-18-23-28-28b")), Launch { pull: 80, lean: 0 })
  for pause in [767, 1694] {
    spin.advance(pause)
    spin.tap(1.25)
  }

  outcome = to_its_end(spin).outcome()
  expect outcome.verdict == :turned_over and spin.top.balance > spin.top.outline.length() / 2.0
  expect general_words(outcome) == "Friction or a tap stood it on its head."
}
