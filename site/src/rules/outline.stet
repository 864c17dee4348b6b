// The outline is a top's actual shape. It's a smooth curve through each band's radius, closed by a
// rounded cap at either end, and kept as a stack of rings that straight lines join. The same rings
// are weighed, tested against the dish and drawn, so those can't disagree.
import ./profile { Profile, Radius, band_height, max_bands, max_radius }

const steps_per_cap = 14

// This is even, so that a ring falls where one band meets the next.
const steps_per_band = 6

// A ring's height is measured from the tip. Its band is the one that's just below it.
pub data Ring { radius: F64, height: F64, band: Size }

// No top is wider or longer than the lathe allows, give or take some rounding.
const widest = F64(max_radius) + 0.001
const longest = F64(max_bands) * band_height + 0.001

pub spec fn Ring.fits_the_lathe(self) -> Bool {
  0.0 <= @radius <= widest and 0.0 <= @height <= longest
}

pub type Outline { pub readonly rings: List<Ring> }
  // The top is one piece: it narrows to nothing at its two ends, and nowhere between them.
  claim @rings.size >= 3
  claim @rings[0].radius == 0.0 and @rings[@rings.size - 1].radius == 0.0
  claim every i in 1..@rings.size - 1 { @rings[i].radius > 0.0 }
  claim every ring in @rings { ring.fits_the_lathe() }

pub fn Outline.new(profile: Profile) -> Outline {
  length = F64(profile.bands.size) * band_height
  tip = Ring { radius: 0.0, height: 0.0, band: 0 }
  head = Ring { radius: 0.0, height: length, band: profile.bands.size - 1 }
  var rings: List<Ring> = [tip]
  rings.append(tip_cap(profile))
  rings.append(flank(profile))
  rings.append(head_cap(profile))
  rings.push(head)
  Outline { rings }
}

pub fn Outline.length(self) -> F64 { @rings[@rings.size - 1].height }

// How far its farthest part is from the point on its axis at this height.
pub fn Outline.reach_from(self, height: F64) -> F64 {
  @rings.map(ring => ring.radius.hypot(ring.height - height)).max() else panic("a top has rings")
}

// The rings that are worth drawing. One is left out if it's nearer than `spacing` to the last one
// that was kept, unless it ends a band.
pub fn Outline.spaced_rings(self, spacing: F64) -> List<Ring> {
  var kept: List<Ring> = [@rings[0]]
  for i in 1..@rings.size {
    (last, ring) = (kept[kept.size - 1], @rings[i])
    is_apart = (ring.radius - last.radius).hypot(ring.height - last.height) >= spacing
    if is_apart or @rings.get(i + 1)?.band != ring.band { kept.push(ring) }
  }

  kept
}

fn tip_cap(profile: Profile) -> List<Ring> {
  claim result.size > 0 and every ring in result { ring.radius > 0.0 and ring.fits_the_lathe() }

  knot = knot_at(profile, 0)
  List.filled_by(steps_per_cap, i => {
    part = cap_part(i + 1)
    Ring { radius: cap_radius(knot.radius, knot.flare, part), height: cap_depth(part), band: 0 }
  })
}

fn head_cap(profile: Profile) -> List<Ring> {
  claim every ring in result { ring.radius > 0.0 and ring.fits_the_lathe() }

  band = profile.bands.size - 1
  knot = knot_at(profile, band)
  List.filled_by(steps_per_cap - 1, i => {
    part = cap_part(steps_per_cap - 1 - i)
    height = F64(band + 1) * band_height - cap_depth(part)
    Ring { radius: cap_radius(knot.radius, -knot.flare, part), height, band }
  })
}

// The rings from the middle of the first band to the middle of the last.
fn flank(profile: Profile) -> List<Ring> {
  claim every ring in result { ring.radius > 0.0 and ring.fits_the_lathe() }

  List.filled_by((profile.bands.size - 1) * steps_per_band, i => {
    (lower, step) = (i / steps_per_band, i % steps_per_band + 1)
    part = F64(step) / F64(steps_per_band)
    prove 0.0 <= F64(lower) <= 18.0 and 0.0 <= part <= 1.0
    Ring {
      radius: flank_radius(knot_at(profile, lower), knot_at(profile, lower + 1), part),
      height: (F64(lower) + 0.5 + part) * band_height,
      band: if 2 * step <= steps_per_band { lower } else { lower + 1 },
    }
  })
}

// The outline passes through a knot in the middle of each band. Its flare is how fast it's widening
// there, in millimeters for each band.
type Knot { radius: Radius, flare: F64 }
  claim @flare.abs() <= 2.0 * F64(@radius) + 1e-9
  claim @flare.abs() <= 2.0 * F64(max_radius - @radius) + 1e-9

// The flare is the harmonic mean of the steps on either side, which keeps the curve from bulging
// past a band's radius or pinching in below it.
fn knot_at(profile: Profile, band: Size) -> Knot {
  radius = profile.bands[band].radius
  below = if band == 0 { 0 } else { profile.bands[band - 1].radius }
  above = if band == profile.bands.size - 1 { 0 } else { profile.bands[band + 1].radius }
  (before, after) = (radius - below, above - radius)
  if before * after <= 0 { return Knot { radius, flare: 0.0 } }
  prove (before * after).abs() <= radius * (before + after).abs()
  prove (before * after).abs() <= (max_radius - radius) * (before + after).abs()
  Knot { radius, flare: F64(2 * before * after) / F64(before + after) }
}

// A cubic Bézier curve from one knot to the next.
fn flank_radius(lower: Knot, upper: Knot, part: F64) -> F64 {
  require 0.0 <= part <= 1.0

  claim 0.0 < result <= widest

  (start, end) = (F64(lower.radius), F64(upper.radius))
  (leaving, arriving) = (start + lower.flare / 3.0, end - upper.flare / 3.0)
  prove 0.3 <= leaving <= 28.0001 and 0.3 <= arriving <= 28.0001
  middle = mix(leaving, arriving, part)
  early = mix(mix(start, leaving, part), middle, part)
  late = mix(middle, mix(arriving, end, part), part)
  mix(early, late, part)
}

fn mix(from: F64, to: F64, part: F64) -> F64 {
  claim if 0.0 <= from <= 100.0 and 0.0 <= to <= 100.0 and 0.0 <= part <= 1.0 {
    min(from, to) - 1e-9 <= result <= max(from, to) + 1e-9
  }

  from + (to - from) * part
}

// How far round a cap its rings are. They crowd toward the axis, where a standing top rolls.
fn cap_part(step: Int) -> F64 {
  require 1 <= step <= steps_per_cap

  claim 0.001 <= result <= 1.0

  F64(step * step) / F64(steps_per_cap * steps_per_cap)
}

// A cap is a parabola that leaves the axis level, and meets its knot without a crease.
fn cap_radius(radius: Radius, flare: F64, part: F64) -> F64 {
  require flare.abs() <= 2.0 * F64(max_radius - radius) + 1e-9, 0.001 <= part <= 1.0

  claim 0.0 < result <= widest

  shoulder = max(F64(radius) - flare / 2.0, 0.0)
  2.0 * part * (1.0 - part) * shoulder + part * part * F64(radius)
}

fn cap_depth(part: F64) -> F64 { part * part * band_height / 2.0 }
