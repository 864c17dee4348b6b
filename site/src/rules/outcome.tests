fn advice_for(verdict: Verdict, how: Launch) -> Text {
  shape = profile.of("2-9-1")
  Outcome { profile: shape, mass: 1.0, launch: how, taps: 0, seconds: 1.0, verdict }.advice()
}

test "advice is given whole while there's a harder pull and less lean to be had" {
  for how in [Launch { pull: 99, lean: 1 }, Launch { pull: 5, lean: 30 }] {
    expect Verdict.all.map(verdict => advice_for(verdict, how)) == [
      "Friction lifted its heavy end, and stood it on its head.",
      "A harder pull or a rounder belly might get it there.",
      "Friction at its tip raised it until it seemed still.",
      "A blunt tip rolls like a wheel. A finer one stays at home.",
      "A rounder tip or less lean would help it rise and sleep.",
      "Try a harder pull, or a finer tip.",
      "Try a harder pull, or a wide band of brass low down.",
    ]
  }
}

test "a launch at one limit loses no advice about the other" {
  (hardest, upright) = (Launch { pull: 100, lean: 10 }, Launch { pull: 70, lean: 0 })
  for verdict in Verdict.all {
    how = if verdict == :circled { hardest } else { upright }
    expect advice_for(verdict, how) == advice_for(verdict, Launch { pull: 70, lean: 10 })
  }
}
