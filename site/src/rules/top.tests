import ./profile

fn is_within(found: F64, expected: F64, share: F64) -> Bool {
  (found - expected).abs() <= share * expected.abs()
}

// The rod is 60 long. Integrating its caps by hand, they leave the weight of a cylinder that's 59.2
// long, and the spin inertia of one that's 58.84 long.
test "a wooden rod has a cylinder's weight and moments" {
  rod = Top(profile.of("10" + "-10".repeat(19)))
  per_length = 0.0007 * pi * 100.0
  expect is_within(rod.mass, per_length * 59.2, 0.001)
  expect rod.balance.is_near(30.0, 1e-9)
  expect is_within(rod.spin_inertia, per_length * 58.84 * 100.0 / 2.0, 0.001)
  expect is_within(rod.tumble_inertia, per_length * 59.2 * (25.0 + 59.2 * 59.2 / 12.0), 0.002)
}

test "a brass ball has a sphere's weight and moments" {
  ball = Top(profile.of("7b-12b-15b-16b-17b-18b-18b-17b-16b-15b-12b-7b"))
  mass = 0.0085 * 4.0 / 3.0 * pi * 18.0.powi(3)
  expect is_within(ball.mass, mass, 0.03)
  expect is_within(ball.spin_inertia, 0.4 * mass * 18.0 * 18.0, 0.05)
  expect is_within(ball.tumble_inertia, 0.4 * mass * 18.0 * 18.0, 0.05)
}

test "brass draws the balance point toward it" {
  rod = Top(profile.of("10b" + "-10b".repeat(9) + "-10".repeat(10)))
  expect is_within(rod.balance, (8.5 * 15.0 + 0.7 * 45.0) / 9.2, 0.01)
}

// This cuts the top into very thin coins, and finds each one's material by its height alone.
test "the figures match a slow count of thin coins" (shape: Profile) {
  top = Top(shape)
  rings = top.outline.rings
  var mass = 0.0, moment = 0.0, spin = 0.0, about_tip = 0.0, above = 1
  for coin in 0..shape.bands.size * 1000 {
    height = (F64(coin) + 0.5) * 0.003
    while rings[above].height < height { above += 1 }
    (lower, upper) = (rings[above - 1], rings[above])
    part = (height - lower.height) / (upper.height - lower.height)
    radius = lower.radius * (1.0 - part) + upper.radius * part
    density = if shape.bands[coin / 1000].material == :brass { 0.0085 } else { 0.0007 }
    weight = density * pi * radius * radius * 0.003
    mass += weight
    moment += weight * height
    spin += weight * radius * radius / 2.0
    about_tip += weight * (radius * radius / 4.0 + height * height)
  }

  expect is_within(top.mass, mass, 0.001)
  expect is_within(top.balance, moment / mass, 0.001)
  expect is_within(top.spin_inertia, spin, 0.001)
  expect is_within(top.tumble_inertia, about_tip - moment * moment / mass, 0.001)
}
