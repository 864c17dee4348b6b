// A top is a profile together with all that follows from it: its shape, weight and balance.
import math { pi }
import ./outline { Outline, Ring }
import ./profile { Material, Profile }

pub type Top {
  pub readonly profile: Profile,
  pub readonly outline: Outline,
  pub readonly mass: F64,

  // The height of the balance point above the tip.
  pub readonly balance: F64,

  // The moments of inertia at the balance point, about the axis and across it.
  pub readonly spin_inertia: F64,
  pub readonly tumble_inertia: F64,

  // How much the air can grip it: its surface, with each part counted by its radius squared.
  pub readonly windage: F64,

  // How far its farthest part is from the balance point.
  pub readonly extent: F64,
}
  // The shape that touches the dish is the profile's own.
  claim identical(@outline, Outline(@profile))

pub fn Top.new(profile: Profile) -> Top uses nothing {
  claim result.profile == profile

  outline = Outline(profile)
  discs = discs_of(profile, outline.rings)
  mass = discs.sum(disc => disc.mass)
  balance = discs.sum(disc => disc.mass * disc.height) / mass
  spin_inertia = discs.sum(disc => disc.mass * disc.radius.powi(2) / 2.0)
  spread = discs.sum(disc => disc.mass * (disc.height - balance).powi(2))
  tumble_inertia = spin_inertia / 2.0 + spread
  windage = windage_of(outline.rings)
  extent = outline.reach_from(balance)
  Top { profile, outline, mass, balance, spin_inertia, tumble_inertia, windage, extent }
}

pub fn Top.material_at(self, ring: Ring) -> Material { @profile.bands[ring.band].material }

data Disc { radius: F64, height: F64, mass: F64 }

// Gauss's three points, each as a place in a slice and its share of the slice. Three thin discs
// that are placed so have exactly the weight and the moments of the cone between two rings.
const gauss_points = [
  (0.5 - 0.15.sqrt(), 5.0 / 18.0),
  (0.5, 8.0 / 18.0),
  (0.5 + 0.15.sqrt(), 5.0 / 18.0),
]

fn discs_of(profile: Profile, rings: [Ring]) -> List<Disc> {
  var discs = List<Disc>()
  for i in 1..rings.size {
    (lower, upper) = (rings[i - 1], rings[i])
    thickness = upper.height - lower.height
    density = profile.bands[upper.band].material.density
    for (place, share) in gauss_points {
      radius = lower.radius + (upper.radius - lower.radius) * place
      mass = density * pi * radius * radius * thickness * share
      discs.push(Disc { radius, height: lower.height + thickness * place, mass })
    }
  }

  discs
}

fn windage_of(rings: [Ring]) -> F64 {
  var total = 0.0
  for i in 1..rings.size {
    (lower, upper) = (rings[i - 1], rings[i])
    slant = (upper.radius - lower.radius).hypot(upper.height - lower.height)
    total += 2.0 * pi * ((lower.radius + upper.radius) / 2.0).powi(3) * slant
  }

  total
}
