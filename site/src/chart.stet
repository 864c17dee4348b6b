// The spin so far, as a chart of its speed and lean, over a strip of its moods.
import ./rules/mood { Mood }
import ./rules/story { Reading, Story, readings_per_second }

// The chart is this high in its own units, and one unit wide for each reading.
const height = 100.0

pub view Chart(story: Story) {
  live seconds = max(story.readings.size.ceil_div(10 * readings_per_second), 1) * 10
  live fastest = story.readings.map(it => it.turns_per_minute).max() else 0.0
  live top_speed = max((@fastest / 500.0).ceil().to_int_clamped(0, 1000), 1) * 500
  live top_lean =
    [45, 90].first_where(limit => story.readings.all(it => it.lean <= F64(limit))) else 180

  <figure class="chart">
    <div class="scales">
      <span class="speed">"Spin, up to {@top_speed.with_commas()} rpm"</span>
      <span class="lean">"Lean, up to {@top_lean}°"</span>
      <span class="end">"0 to {@seconds} s"</span>
    </div>
    <svg
      viewBox="0 -2 {@seconds * readings_per_second} 120"
      preserveAspectRatio="none"
      role="img"
      aria-label="The top's spin and lean over time"
    >
      for chapter in story.chapters() key chapter.start {
        <rect
          x={chapter.start}
          y="105"
          width={chapter.size}
          height="13"
          fill={color_of(chapter.mood)}
        />
      }
      <polyline
        class="speed"
        points={points(story.readings, it => it.turns_per_minute / F64(@top_speed))}
      />
      <polyline class="lean" points={points(story.readings, it => it.lean / F64(@top_lean))}/>
    </svg>
    <figcaption>
      if story.readings.is_empty() { "Each spin is charted here as it goes." }
      for mood in Mood.all {
        time = story.seconds_in(mood)
        if time < 0.1 { continue }
        <span>
          <i style.background-color={color_of(mood)}></i>"{mood.label} {time.to_fixed(1)} s"
        </span>
      }
    </figcaption>
  </figure>
}

fn points(readings: [Reading], share: fn(Reading) -> F64) -> Text {
  var line = ""
  for i, reading in readings {
    line.add("{i},{(height * (1.0 - share(reading))).to_fixed(1)} ")
  }

  line
}

table color_of(mood: Mood) -> Literal {
  :asleep       => "#6f9be8"
  :circling     => "#4fb8a8"
  :wandering    => "#b5cf6b"
  :turning_over => "#e58fd0"
  :on_its_head  => "#a781f0"
  :scraping     => "#f0764f"
  :rattling     => "#a3573e"
  :running_down => "#7d756a"
}
