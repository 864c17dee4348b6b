// Where things are in the picture of the lathe. The work lies level in the middle, tip to the left.
import ../rules/profile { Cut, Profile, band_height, max_radius }
import ./camera { Pixel }

pub const width = 480.0
pub const height = 364.0
pub const axis_y = 178.0
pub const scale = 6.0
pub const band_width = band_height * scale

pub fn tip_x(work: Profile) -> F64 { (width - F64(work.bands.size) * band_width) / 2.0 }

pub fn band_x(work: Profile, band: Int) -> F64 { tip_x(work) + (F64(band) + 0.5) * band_width }

// A press that's a little past either end still counts.
pub fn is_over_work(work: Profile, point: Pixel) -> Bool {
  (point.x - width / 2.0).abs() <= (F64(work.bands.size) / 2.0 + 0.75) * band_width
}

// The cut that's nearest to a point, which may be anywhere. Either side of the axis will do.
pub fn cut_at(work: Profile, point: Pixel) -> Cut {
  claim result.band < work.bands.size

  Cut {
    band: ((point.x - tip_x(work)) / band_width).floor().to_int_clamped(0, work.bands.size - 1),
    radius: ((point.y - axis_y).abs() / scale).round().to_int_clamped(1, max_radius),
  }
}

// How many millimeters a point is from its band's radius, on its own side of the axis.
pub fn distance_from_outline(work: Profile, point: Pixel) -> F64 {
  band = work.bands[cut_at(work, point).band]
  ((point.y - axis_y).abs() / scale - F64(band.radius)).abs()
}
