// A profile is what a collector decides about a top: a row of bands, from its tip to its head.
// Everywhere in the rules, lengths are in millimeters, masses in grams and times in seconds.
import json { Json }

pub const band_height = 3.0
pub const max_radius = 28
pub const min_bands = 3
pub const max_bands = 20

// Density is in grams per cubic millimeter. Friction and bounce are against the dish's glaze.
pub table Material | density: F64 | friction: F64 | bounce: F64 {
  wood             | 0.0007       | 0.35          | 0.35
  brass            | 0.0085       | 0.22          | 0.45
}

pub Material is Json

// No band can be cut through, since there's no such radius as 0.
pub type Radius = Int where 1 <= it <= max_radius

pub data Band { radius: Radius, material: Material = :wood }
pub Band is Json

pub data Profile { bands: List<Band> } where min_bands <= bands.size <= max_bands
pub Profile is Json

// Where the chisel is: at which band, and how far from the axis.
pub data Cut { band: Size, radius: Radius }

// Moves the chisel in a straight line, so that a quick sweep misses no band on its way.
pub fn Profile.carve(edit self, from: Cut, to: Cut) {
  require from.band < @bands.size, to.band < @bands.size

  claim @bands.size == old @bands.size
  claim @bands[to.band].radius == to.radius
  claim every i, band in @bands { band.material == (old @bands)[i].material }
  claim every i, band in @bands {
    if min(from.band, to.band) <= i <= max(from.band, to.band) {
      min(from.radius, to.radius) <= band.radius <= max(from.radius, to.radius)
    } else {
      band == (old @bands)[i]
    }
  }

  for i in min(from.band, to.band)..=max(from.band, to.band) {
    @bands[i].radius = radius_between(from, to, i)
  }
}

// The radius on the straight line between two cuts, to the nearest millimeter.
fn radius_between(from: Cut, to: Cut, band: Size) -> Radius {
  if band == to.band { return to.radius }
  (behind, ahead) = ((band - from.band).abs(), (to.band - band).abs())
  span = behind + ahead
  (from.radius * ahead + to.radius * behind + span / 2) / span
}

pub fn Profile.set_material(edit self, band: Size, material: Material) {
  require band < @bands.size

  claim @bands.size == old @bands.size
  claim every i, was in old @bands {
    @bands[i] == if i == band { Band { radius: was.radius, material } } else { was }
  }

  @bands[band].material = material
}

pub fn Profile.can_grow(self) -> Bool { @bands.size < max_bands }
pub fn Profile.can_shrink(self) -> Bool { @bands.size > min_bands }

// Puts a copy of a band beside it, if there's room on the lathe.
pub fn Profile.double_band(edit self, band: Size) {
  require band < @bands.size

  // The bands on either side stay as they were, and in their order.
  spec was = old @bands
  claim @bands == if was.size < max_bands { was[..=band] + was[band..] } else { was }

  if @can_grow() { @bands.insert(band, @bands[band]) }
}

// Takes a band out and closes the gap, unless that would leave too few.
pub fn Profile.remove_band(edit self, band: Size) {
  require band < @bands.size

  // The bands on either side stay as they were, and in their order.
  spec was = old @bands
  claim @bands == if was.size > min_bands { was[..band] + was[band + 1..] } else { was }

  if @can_shrink() { _ = @bands.remove(band) }
}

// A profile is written as its radii, with a "b" after those of brass, as in "1-4-12b-3".
pub fn Profile.code(self) -> Text { @bands.map(band => band_code(band)).join("-") }

fn band_code(band: Band) -> Text {
  "{band.radius}{if band.material == :brass { "b" } else { "" }}"
}

pub fn from_code(code: Str) -> Profile? {
  spec parts = code.parts('-')
  claim if min_bands <= parts.size <= max_bands
      and (every part in parts { band_from_code(part) is not none }) {
    result is not none
  }

  claim if result is some(read) {
    read.bands.size == parts.size
      and every i, band in read.bands { band_from_code(parts[i]) == some(band) }
  }

  var bands = List<Band>()
  for part in code.split('-') {
    invariant bands.size <= parts.size and _rest.remaining() == parts[bands.size..]
    invariant every i, band in bands { band_from_code(parts[i]) == some(band) }

    bands.push(try band_from_code(part))
  }

  if not (min_bands <= bands.size <= max_bands) { return none }
  Profile { bands }
}

fn band_from_code(code: Str) -> Band? {
  material: Material = if code.ends_with("b") { :brass } else { :wood }
  digits = code.strip_suffix("b") else code
  Band { radius: try Radius.of(try digits.parse_digits(10)), material }
}

// A link gives back the very top that it was made from.
pub proof fn reads_back(profile: Profile) {
  claim from_code(profile.code()) == some(profile)

  prove every band in profile.bands {
    band_from_code(band_code(band)) == some(band) and not band_code(band).has('-')
  }
}

// For a code that's written in the source, and so is known to be right.
pub fn of(code: Str) -> Profile { from_code(code) else panic("that isn't a profile's code") }
