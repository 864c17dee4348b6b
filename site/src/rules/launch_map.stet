// What a shape does at 70 launches from the slope, and the maps of all the shapes that were tried.
import ./launch { Launch, Lean, Pull }
import ./outcome { Outcome }
import ./profile { Profile }
import ./spin
import ./top { Top }

pub const pulls: List<Pull> = [10, 20, 30, 40, 50, 60, 70, 80, 90, 100]
pub const leans: List<Lean> = [0, 5, 10, 15, 20, 25, 30]

// Row by row, as the map is read.
pub const launches: List<Launch> = leans.flat_map(lean => pulls.map(pull => Launch { pull, lean }))

// Launching the square's top at its launch, without taps, gives exactly its verdict and its time.
pub spec fn is_true(square: Outcome) -> Bool {
  spin.always_gives(Top(square.profile), square.launch, square)
}

// A square on its way to a map. The only way to make one is to try its launch.
pub type Trial { square: Outcome }
  claim is_true(@square)

pub fn Trial.new(shape: Profile, launch: Launch) -> Trial {
  claim result.square.profile == shape and result.square.launch == launch

  Trial { square: spin.foretell(Top(shape), launch) }
}

// The squares are in the order that they were found.
pub type LaunchMap { pub readonly shape: Profile, pub readonly squares: List<Outcome> = [] }
  // The map never lies.
  claim every square in @squares { square.profile == @shape and is_true(square) }
  // No launch is counted twice.
  claim every later in 0..@squares.size {
    every earlier in 0..later { @squares[earlier].launch != @squares[later].launch }
  }

pub fn LaunchMap.at(self, launch: Launch) -> Outcome? {
  claim (result is none) == not @has(launch)
  claim if result is some(square) {
    square.launch == launch and square.profile == @shape and is_true(square)
  }

  @squares.first_where(it => it.launch == launch)
}

fn LaunchMap.has(self, launch: Launch) -> Bool { @squares.any(it => it.launch == launch) }

pub fn LaunchMap.untried(self) -> List<Launch> { launches.filter(launch => not @has(launch)) }
pub fn LaunchMap.is_finished(self) -> Bool { launches.all(launch => @has(launch)) }

pub type Atlas { maps: Map<Profile, LaunchMap> = Map() }
  claim every shape, map in @maps { map.shape == shape }

pub fn Atlas.new() -> Atlas { Atlas {} }

pub fn Atlas.map_of(self, shape: Profile) -> LaunchMap {
  claim result.shape == shape

  @maps.get(shape) else LaunchMap { shape }
}

// Puts a square on the map of its own shape, whichever is on the lathe by now.
pub fn Atlas.add(edit self, trial: Trial) {
  spec was = (old self).map_of(trial.square.profile)
  claim identical(
    @map_of(trial.square.profile).squares,
    if was.has(trial.square.launch) { was.squares } else { was.squares + [trial.square] },
  )

  claim every other: Profile {
    if other != trial.square.profile { identical(@map_of(other), (old self).map_of(other)) }
  }

  square = trial.square
  edit map = @maps.get_or_insert(square.profile, LaunchMap { shape: square.profile })
  if not map.has(square.launch) { map.squares.push(square) }
}
