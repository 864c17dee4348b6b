import ./profile

test "the outline has each band's own radius in the middle of that band" (shape: Profile) {
  rings = Outline(shape).rings
  for i, band in shape.bands {
    middle = 3.0 * F64(i) + 1.5
    ring = rings.first_where(it => it.height.is_near(middle, 1e-9)) else panic("no such ring")
    expect ring.radius.is_near(F64(band.radius), 1e-9) and ring.band == i
  }
}

test "the rings climb from the tip to the head, and each slice lies in its own band" (
  shape: Profile,
) {
  outline = Outline(shape)
  expect outline.rings[0].height == 0.0 and outline.length() == 3.0 * F64(shape.bands.size)
  for i in 1..outline.rings.size {
    (lower, upper) = (outline.rings[i - 1], outline.rings[i])
    expect 3.0 * F64(upper.band) <= lower.height < upper.height <= 3.0 * F64(upper.band + 1)
  }
}

test "the curve neither bulges past the widest band nor pinches the narrowest" {
  outline = Outline(profile.of("28-1-1-28-27-1-2-28"))
  for ring in outline.rings {
    expect ring.radius <= 28.0 + 1e-9
    if 1.5 <= ring.height <= 22.5 { expect ring.radius >= 1.0 - 1e-9 }
  }
}

test "the rings that are drawn keep both ends and every band's edge" {
  drawn = Outline(profile.of("2-9-4")).spaced_rings(100.0)
  expect drawn.map(ring => ring.height) == [0.0, 3.0, 6.0, 9.0]
}
