import ./helpers { classic, finished_map, made_up }
import ./launch { Launch }
import ./launch_map { Atlas, Trial }

fn counts(squares: [Outcome], earlier: [Outcome]?) -> List<(Verdict, Size, Int?)> {
  of(squares, earlier).map(it => (it.verdict, it.count, it.change))
}

test "a summary lists the verdicts of both maps, and no others" {
  now = [made_up(:circled, 10, 0), made_up(:slept, 20, 0), made_up(:slept, 30, 0)]
  before = [made_up(:toppled, 10, 0), made_up(:circled, 20, 0), made_up(:toppled, 30, 0)]
  expect counts(now, none) == [(:slept, 2, none), (:circled, 1, none)]
  expect counts(now, before) == [(:slept, 2, 2), (:circled, 1, 0), (:toppled, 0, -2)]
  expect of(now, before)[2].longest is none
}

test "the longest goes by the unrounded time, then the gentler pull, then less lean" {
  for (winner, loser) in [
    (made_up(:slept, 90, 30, seconds: 0.3), made_up(:slept, 10, 0, seconds: 0.26)),
    (made_up(:slept, 10, 30), made_up(:slept, 20, 0)),
    (made_up(:slept, 10, 5), made_up(:slept, 10, 10)),
    (made_up(:slept, 90, 30), made_up(:circled, 10, 0, seconds: 9.0)),
  ] {
    expect longest(:slept, [winner, loser]) == winner and longest(:slept, [loser, winner]) == winner
  }
}

test "the Rambler's longest topple is a tie at a pull of 10%, which 5° wins over 10°" {
  set_time_limit(120s)
  map = finished_map(classic("Rambler").profile)
  best = longest(:toppled, map.squares) else panic("it never topples")
  expect best.launch == Launch { pull: 10, lean: 5 } and best.seconds.to_fixed(1) == "0.3"
  expect map.at(Launch { pull: 10, lean: 10 })?.seconds == best.seconds
}

test "a shape is compared with the last finished map that was shown for another" {
  set_time_limit(120s)
  var atlas = Atlas()
  atlas.add(Trial(profile.of("1-1-4"), launch_map.launches[0]))
  finished = ["1-1-1", "1-1-2", "1-1-3"].map(code => finished_map(profile.of(code)))
  maps = finished + [atlas.map_of(profile.of("1-1-4"))]

  // Every run of five maps is shown, and the last of the four is unfinished.
  for run in 0..1024 {
    var seen = Seen(), shown = List<Int>()
    for step in 0..5 {
      at = run / 4.pow(step) % 4
      seen.note(maps[at])
      shown.push(at)
      wanted = shown.last_where(it => it != at and it != 3)
      expect seen.other_than(maps[at].shape)?.shape == wanted.map(it => maps[it].shape)
    }
  }
}
