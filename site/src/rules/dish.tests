import math { tau }
import ./profile { Profile }

test "an upright top touches with its tip, and an upturned one with its head" {
  top = Top(profile.of("1-6-20-6-2-2"))
  standing = floor.contact(top, up * (top.balance + 5.0), up)
  expect standing.ring.height == 0.0 and standing.gap.is_near(5.0, 1e-9)
  expect standing.normal == up
  upturned = floor.contact(top, up * 40.0, -up)
  expect upturned.ring.height > 17.99 and upturned.gap.is_near(22.0 + top.balance, 1e-3)
}

test "a top on its side touches with its widest band" {
  top = Top(profile.of("1-6-20-6-2-2"))
  contact = floor.contact(top, up * 20.0, vec3(1.0, 0.0, 0.0))
  expect contact.ring.band == 2 and contact.gap.is_near(0.0, 1e-3)
}

test "it's the dish's curve that counts, so a long rod bridges the middle" {
  rod = Top(profile.of("5" + "-5".repeat(8) + "-6" + "-5".repeat(10)))
  expect floor.contact(rod, up * 20.0, vec3(1.0, 0.0, 0.0)).ring.band is 0 | 19
}

// This walks over the whole surface in three dimensions, between the rings as well as on them.
test "no part of a top is lower than its contact point" (
  shape: Profile,
  x: i8,
  y: i8,
  lean: u8,
  heading: u8,
) {
  top = Top(shape)
  position = vec3(F64(x) / 2.0, F64(y) / 2.0, 30.0)
  (tilt, turn) = (F64(lean) * tau / 510.0, F64(heading) * tau / 256.0)
  axis = vec3(tilt.sin() * turn.cos(), tilt.sin() * turn.sin(), tilt.cos())
  east = vec3(-turn.sin(), turn.cos(), 0.0)
  spokes = List.filled_by(24, i => {
    east * (F64(i) * tau / 24.0).cos() + axis.cross(east) * (F64(i) * tau / 24.0).sin()
  })

  for hollow in [floor, dome] {
    contact = hollow.contact(top, position, axis)
    for i in 1..top.outline.rings.size {
      (lower, upper) = (top.outline.rings[i - 1], top.outline.rings[i])
      for part in [0.0, 0.5, 1.0] {
        height = lower.height + (upper.height - lower.height) * part
        radius = lower.radius + (upper.radius - lower.radius) * part
        for spoke in spokes {
          point = position + axis * (height - top.balance) + spoke * radius
          expect hollow.radius - (point - hollow.center).length() >= contact.gap - 1e-9
        }
      }
    }

    // The contact point is really on the top, and really that far from the surface.
    offset = contact.point - position
    expect (offset.dot(axis) + top.balance).is_near(contact.ring.height, 1e-4)
    expect offset.cross(axis).length().is_near(contact.ring.radius, 1e-4)
    expect (hollow.radius - (contact.point - hollow.center).length()).is_near(contact.gap, 1e-9)
  }
}

// A blunt top stands on a whole ring, with its axis through the center. Rounding once put its
// contact point a thousandth of a millimeter or more off that ring.
test "the contact point is on the top when its axis runs through the center, or nearly" {
  top = Top(profile.of("28-28-28"))
  for tilt in [0.0, 0.1, 0.2, 0.9, 1.5] {
    for miss in [0.0, 2e-9, 1e-7, 2e-6, 1e-3] {
      axis = vec3(tilt.sin() * 0.6, tilt.sin() * 0.8, tilt.cos())
      position = floor.center - axis * 325.0 + vec3(0.8, -0.6, 0.0) * miss
      contact = floor.contact(top, position, axis)
      offset = contact.point - position
      expect contact.ring.radius > 20.0
      expect (offset.dot(axis) + top.balance).is_near(contact.ring.height, 1e-5)
      expect offset.cross(axis).length().is_near(contact.ring.radius, 1e-5)
    }
  }
}
