// The maps of this visit, and the work of filling one in. Its spins are played in workers, far from
// the dish and its clock.
import worker
import widgets/toasts
import ./bench
import ./rules/launch_map { Atlas, Trial }
import ./rules/summary { Seen, Tally }

// This many launches are tried at once, which leaves most devices a core for the page.
const lanes = 3

var atlas = Atlas()
var seen = Seen()

pub live map = @atlas.map_of(bench.profile)

// This is none until the map is finished.
pub live tallies: List<Tally>? = {
  earlier = @seen.other_than(@map.shape)
  if @map.is_finished() { summary.of(@map.squares, earlier?.squares) } else { none }
}

pub action fill() {
  skip if running

  (shape, untried) = (copy bench.profile, @map.untried())
  _ = await all_of(List.filled_by(lanes, lane => lane), lane => {
    for i in lane..untried.size by lanes {
      launch = untried[i]
      record(await worker.run(() => Trial(shape, launch)))
    }
  })
}

fn record(found: Trial?) {
  if found is some(trial) {
    @atlas.add(trial)
  } else {
    toasts.show(
      "The map couldn't be started. Check your connection, and try again.",
      kind: :warning,
    )
    fill.stop()
  }
}

task note_what_is_shown {
  restart on @map

  @seen.note(@map)
}

task follow_the_lathe {
  restart on bench.profile

  fill.stop()
}
