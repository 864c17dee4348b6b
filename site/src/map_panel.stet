// The map on the page: its squares, its key, and the button that fills it in.
import icons { Icon }
import extra/data_table/cells { Cell }
import ./map_key { MapKey }
import ./mapping
import ./play
import ./rules/launch { Launch }
import ./rules/launch_map { launches, leans, pulls }
import ./rules/outcome { Outcome }
import ./verdict_mark { VerdictMark }

pub view MapPanel() {
  <section class="map panel" aria-label="The map of launches">
    <header>
      <h2>"Map of launches"</h2>
      <p>
        "What this top does from the slope, and for how many seconds, by pull across and lean down."
      </p>
      <Filling/>
    </header>
    <div class="sheet">
      <Squares/>
      <MapKey/>
    </div>
  </section>
}

// One button both starts and stops, and it's never disabled outright, so it keeps the focus.
view Filling() {
  live done = mapping.map.squares.size
  live is_finished = mapping.map.is_finished()

  <div class="filling">
    <div class="count">
      <span role="status" aria-live={if mapping.fill.running { "off" } else { "polite" }}>
        "{@done} of {launches.size} done"
      </span>
      <progress aria-hidden="true" max={launches.size} value={@done}></progress>
    </div>
    <button
      aria-disabled={@is_finished}
      on.click={if mapping.fill.running { mapping.fill.stop() } else { mapping.fill() }}
    >
      if mapping.fill.running {
        <Icon name={icons.square}/>"Stop"
      } else {
        <Icon name={icons.grid_3x3}/>"Try every launch"
      }
    </button>
  </div>
}

// The map is one stop for Tab, and the arrow keys move within it.
view Squares() {
  var cursor = Cell { line: 0, column: 0 }

  fn press(event: KeyEvent) {
    if event.alt { return }
    move = cells.move_for(event.key, event.ctrl or event.meta, false) else return
    event.prevent_default()
    last = Cell { line: leans.size - 1, column: pulls.size - 1 }
    @cursor = @cursor.after(move, last, leans.size)
    Window.focus("square-{@cursor.line}-{@cursor.column}")
  }

  <table role="grid" aria-label="Launches, by pull across and lean down" on.keydown={press(event)}>
    <thead>
      <tr>
        <td></td>
        for pull in pulls { <th scope="col">"{pull}%"</th> }
      </tr>
    </thead>
    <tbody>
      for line, lean in leans key line {
        <tr>
          <th scope="row">"{lean}°"</th>
          for column, pull in pulls key column {
            (launch, cell) = (Launch { pull, lean }, Cell { line, column })
            <td>
              <Square
                launch={launch}
                found={mapping.map.at(launch)}
                id="square-{line}-{column}"
                tabindex={if cell == @cursor { 0 } else { -1 }}
                on.focus={@cursor = cell}
              />
            </td>
          }
        </tr>
      }
    </tbody>
  </table>
}

view Square(launch: Launch, found: Outcome?, ...button) {
  words = match found {
    some(square) => "{square.verdict.label}, {square.seconds.to_fixed(1)} s"
    none => "not tried yet"
  }

  <button
    class="plain square"
    aria-label="{launch.text()}: {words}"
    aria-disabled={found is none}
    style.--tint={found.map(it => verdict_mark.color_of(it.verdict))}
    aria-current={launch == play.sliders}
    on.click={if found is some(square) { play.launch_as(square) }}
    ...
  >
    if found is some(square) {
      <VerdictMark verdict={square.verdict}/>
      <b>{square.seconds.to_fixed(1)}<span class="unit">" s"</span></b>
      <small>{square.verdict.label}</small>
    }
  </button>
}
