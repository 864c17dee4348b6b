// What's beside the map: a key to its pictures, which becomes its summary once it's finished.
import icons { Icon }
import ./mapping
import ./play
import ./rules/outcome { Outcome }
import ./rules/story { Verdict }
import ./rules/summary { Tally }
import ./verdict_mark { VerdictMark }

pub view MapKey() {
  if mapping.tallies is some(tallies) {
    <div class="summary">
      <h3>"Squares"<span>"Longest spin"</span></h3>
      <ul>
        for tally in tallies { <Line tally={tally}/> }
      </ul>
      if tallies.any(it => it.change is not none) {
        <p>"Compared with the last finished map of another shape."</p>
      }
    </div>
  } else if mapping.map.squares.is_empty() {
    <p class="blank">"This shape has no map yet. Trying every launch takes a few seconds."</p>
  } else {
    <ul class="key" aria-label="Key">
      for verdict in Verdict.all {
        if not mapping.map.squares.any(it => it.verdict == verdict) { continue }
        <li><VerdictMark verdict={verdict}/>{verdict.label}</li>
      }
    </ul>
  }
}

view Line(tally: Tally) {
  <li>
    <VerdictMark verdict={tally.verdict}/>
    <div class="tally">
      <span>{tally.verdict.label}</span>
      <span class="amount">
        <b>
          if tally.count == 0 { "none" } else { "{tally.count}" }
        </b>
        if tally.change is some(change) { ", {change_text(change)}" }
      </span>
    </div>
    if tally.longest is some(square) { <Longest square={square}/> }
  </li>
}

fn change_text(change: Int) -> Text {
  if change == 0 { return "the same" }
  "{change.abs()} {if change > 0 { "more" } else { "fewer" }}"
}

view Longest(square: Outcome) {
  words = "{square.seconds.to_fixed(1)} s at {square.launch.text()}"

  <button
    class="ghost small"
    aria-label="Launch the longest {square.verdict.label}, {words}"
    on.click={play.launch_as(square)}
  >
    {words}<Icon name={icons.play}/>
  </button>
}
