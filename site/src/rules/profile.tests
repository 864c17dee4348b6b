test "a sweep of the chisel cuts a straight line, whichever way it goes" {
  (near, far) = (Cut { band: 1, radius: 2 }, Cut { band: 4, radius: 12 })
  var forward = of("9-9-9b-9-9-9"), backward = of("9-9-9b-9-9-9")
  forward.carve(near, far)
  backward.carve(far, near)
  expect forward.code() == "9-2-5b-9-12-9"
  expect backward == forward
}

test "within one band, the chisel leaves the radius where it stopped" {
  var profile = of("9-9-9")
  profile.carve(Cut { band: 1, radius: 2 }, Cut { band: 1, radius: 20 })
  expect profile.code() == "9-20-9"
}

test "bands are doubled and removed, within the lathe's limits" {
  var profile = of("1-7b-3")
  profile.remove_band(0)
  expect profile.code() == "1-7b-3"
  profile.double_band(1)
  expect profile.code() == "1-7b-7b-3"
  profile.remove_band(3)
  expect profile.code() == "1-7b-7b"
  for _ in 0..30 { profile.double_band(0) }
  expect profile.bands.size == 20
}

test "a profile reads back from its code" (profile: Profile) {
  expect from_code(profile.code()) == profile
}

test "a code for an impossible top is refused" {
  for code in ["", "1-2", "1-0-3", "1--2-3", "1-2.5-3", "1-29-3", "1-2bb-3", "1-b-3", "1-+2-3"] {
    expect from_code(code) is none
  }

  expect from_code("1" + "-1".repeat(20)) is none
}
