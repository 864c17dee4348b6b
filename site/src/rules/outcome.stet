import ./launch { Launch }
import ./profile { Profile }
import ./setup { Setup }
import ./story { Verdict }

// What's worth remembering of a spin once it's over.
pub data Outcome {
  profile: Profile,
  mass: F64,
  launch: Launch,
  taps: Int,
  seconds: F64,
  verdict: Verdict,
}

pub fn Outcome.setup(self) -> Setup { Setup { profile: @profile, launch: @launch } }
