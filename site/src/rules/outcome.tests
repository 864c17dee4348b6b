fn advice_for(verdict: Verdict, how: Launch, code: Str = "2-9-1", taps: Int = 0) -> Text {
  Outcome {
    profile: profile.of(code),
    mass: 1.0,
    launch: how,
    taps,
    seconds: 1.0,
    verdict,
  }.advice()
}

test "advice is given whole while there's a harder pull and less lean to be had" {
  for how in [Launch { pull: 99, lean: 1 }, Launch { pull: 5, lean: 30 }] {
    expect Verdict.all.map(verdict => advice_for(verdict, how)) == [
      "Friction lifted its heavy end, and stood it on its head.",
      "A harder pull or a rounder belly might get it there.",
      "Friction at its tip raised it until it seemed still.",
      "A blunt tip rolls like a wheel. A finer one stays at home.",
      "A rounder tip or less lean would help it rise and sleep.",
      "Try a harder pull, or a finer tip.",
      "Try a harder pull, or a wide band of brass low down.",
    ]
  }
}

test "a launch at one limit loses no advice about the other" {
  (hardest, upright) = (Launch { pull: 100, lean: 10 }, Launch { pull: 70, lean: 0 })
  for verdict in Verdict.all {
    how = if verdict == :circled { hardest } else { upright }
    expect advice_for(verdict, how) == advice_for(verdict, Launch { pull: 70, lean: 10 })
  }
}

test "the finest tip loses only the advice about a finer one, and a tap only friction's credit" {
  for verdict in Verdict.all {
    usual = advice_for(verdict, Launch {})
    expect (advice_for(verdict, Launch {}, code: "1-9-2-1") != usual)
      == (verdict is :wandered | :stood)
    expect (advice_for(verdict, Launch {}, taps: 1) != usual) == (verdict == :turned_over)
  }
}

// The first two balance 0.102 mm and 0.0998 mm nearer their tips than their heads.
test "friction only lifts a heavy end if the balance point is 0.1 mm nearer the tip" {
  expect advice_for(:turned_over, Launch {}, code: "4-24-3").starts_with("Friction lifted")
  for code in ["7-28-6", "9-9-9", "3-24-4", "9-9-9b"] {
    expect advice_for(:turned_over, Launch {}, code: code) == "It rolled over onto its head."
    expect advice_for(:turned_over, Launch {}, code: code, taps: 1)
      == "Friction or a tap stood it on its head."
  }
}
