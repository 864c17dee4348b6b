// The tops that the shelf starts with. Each is only a profile and a launch that suits it.
import ./collection { Design }
import ./launch { Launch }
import ./profile

pub const sleeper = design("Sleeper", "3b-6-10-15-21b-22b-15-7-3-2-2-2-3-4", 65, 13)

pub const all: List<Design> = [
  sleeper,
  design("Rambler", "5-8-11-14-17-20-22-24-24-22-15-7-3-3-3-4", 75, 12),
  design("Tippe top", "8-13b-16-18-19-20-19b-20-19-18-16-14-5-4-5", 70, 10),
  design("Acorn", "2b-4-7-10-13-16-18-20-21-21b-20-17-10-3-3", 80, 12),
  design("Flywheel", "1b-2-3-6-14-26b-14-6-3-2-2-2-3", 90, 20),
  design("Carrot", "1-2-3-4-5-6-7-8-9-10-11-12-12-12-12-10-4-3", 70, 10),
  design("Blank", "20-20-20-20-20-20-20-20-20-20-20-20-20-20", 70, 10),
]

fn design(name: Str, code: Str, pull: launch.Pull, lean: launch.Lean) -> Design {
  Design { name, profile: profile.of(code), launch: Launch { pull, lean } }
}
