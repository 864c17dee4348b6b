import ./launch { Launch }
import ./profile { Profile }

// A shape with its launch, which is all that decides a spin without taps.
pub data Setup { profile: Profile, launch: Launch }
