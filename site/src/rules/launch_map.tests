import ./helpers { classic, finished_map }
import ./story { Verdict }

test "there are 70 launches, with pulls in tens across and leans in fives down" {
  expect launches == List.filled_by(70, i => Launch { pull: 10 + i % 10 * 10, lean: i / 10 * 5 })
}

test "the tippe top tries at 50% and 10°, turns over from 60% to 90%, and wanders at 100%" {
  set_time_limit(120s)
  map = finished_map(classic("Tippe top").profile)
  expect Verdict.all.map(verdict => map.squares.count(it => it.verdict == verdict))
    == [19, 18, 0, 3, 26, 4, 0]
  expect pulls[4..].filter_map(pull => map.at(Launch { pull, lean: 10 })?.verdict)
    == [:tried, :turned_over, :turned_over, :turned_over, :turned_over, :wandered]
  expect map.at(Launch { pull: 100, lean: 10 })?.seconds == 4.5
}

test "a map is finished by its last square, and a square that's found twice counts once" {
  shape = profile.of("1-2-3-4")
  var atlas = Atlas()
  for i, launch in reverse launches {
    expect not atlas.map_of(shape).is_finished() and atlas.map_of(shape).untried() == launches[..=i]
    atlas.add(Trial(shape, launch))
    atlas.add(Trial(shape, launch))
  }

  expect atlas.map_of(shape).is_finished() and atlas.map_of(shape).squares.size == 70
}

test "a shape with one other material has a map of its own" {
  (wood, brass) = (profile.of("1-2-3-4"), profile.of("1-2b-3-4"))
  var atlas = Atlas()
  atlas.add(Trial(wood, launches[0]))
  expect atlas.map_of(brass).squares.is_empty()
  atlas.add(Trial(brass, launches[1]))
  expect atlas.map_of(wood).squares.map(it => it.launch) == [launches[0]]
  expect atlas.map_of(brass).squares.map(it => it.launch) == [launches[1]]
}
