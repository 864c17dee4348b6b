// A table of this visit's finished spins, for comparing one top or launch with another.
import fields
import icons { Icon }
import extra/data_table
import ./lathe { figure_text }
import ./play
import ./rules/collection
import ./rules/outcome { Outcome }
import ./shelf

data Row {
  number: Int,
  top: Text,
  pull: Int,
  lean: Int,
  taps: Int,
  drop: Text,
  seconds: F64,
  verdict: Text,
}

Row is fields.Fields

const columns: List<data_table.Column> = [
  data_table.column("number", "Spin", width: 80, numeric: true),
  data_table.column("top", "Top"),
  data_table.column("verdict", "What it did"),
  data_table.column("seconds", "Spun for", numeric: true),
  data_table.column("pull", "Pull", numeric: true),
  data_table.column("lean", "Lean", numeric: true),
  data_table.column("taps", "Taps", numeric: true),
  data_table.column("drop", "Drop"),
  data_table.actions_column("Again"),
]

live rows = List.filled_by(play.outcomes.size, i => row_for(i + 1, play.outcomes[i])).reversed()

fn row_for(number: Int, outcome: Outcome) -> Row {
  Row {
    number,
    top: name_of(outcome),
    pull: outcome.launch.pull,
    lean: outcome.launch.lean,
    taps: outcome.taps,
    drop: outcome.launch.drop.label,
    seconds: outcome.seconds,
    verdict: outcome.verdict.label,
  }
}

fn name_of(outcome: Outcome) -> Text {
  namesakes = collection.namesakes(shelf.designs, outcome.setup())
  if namesakes.last() is some(newest) { return newest.name }
  "Unnamed, {figure_text(outcome.mass)} g"
}

pub view Logbook() {
  live table = data_table.table(@rows, row => "{row.number}", columns, is_paged: false)

  <section class="logbook" aria-label="The logbook">
    <h2>"Logbook"</h2>
    <data_table.Table
      table={@table}
      label="Spins"
      empty="Each spin of this visit is written down here when the top comes to rest."
      style.max-height="24rem"
    >
      view cell(row, field) {
        match field {
          "seconds" => "{row.seconds.to_fixed(1)} s"
          "pull" => "{row.pull}%"
          "lean" => "{row.lean}°"
          "actions" => <button
            class="ghost icon small"
            aria-label="Launch spin {row.number} again"
            title="Launch it again"
            on.click={play.launch_as(play.outcomes[row.number - 1])}
          >
            <Icon name={icons.rotate_cw}/>
          </button>
          else => "{@table.cell_text(row, field)}"
        }
      }
    </data_table.Table>
  </section>
}
