// The dish on the page: its picture, what's said about the top, and the controls for a launch.
import browser
import icons { Icon }
import ./bench
import ./chart { Chart }
import ./dish_input
import ./mapping
import ./paint/scene
import ./paint/sheet
import ./play { Pace }
import ./rules/advice
import ./rules/launch { Drop }
import ./rules/outcome { Outcome }
import ./rules/story { Story }
import ./viewpoint { View }

pub view Stage() {
  <section class="stage panel" aria-label="The dish">
    <div class="picture">
      <Picture/>
      <Caption/>
      <Ways/>
      <p class="hint">{hint()}</p>
    </div>
    <Controls/>
    <Chart story={play.current?.story else Story {}}/>
  </section>
}

view Picture() {
  var width = 0
  live showing = (play.current?.ticks, play.is_held, play.string_offset, bench.setup)

  task repaint {
    restart on @showing, viewpoint.eye, viewpoint.shown, @width

    await next_draw()
    paint(document.element("canvas#dish"))
  }

  <canvas
    id="dish"
    class.moving={play.is_moving}
    role="img"
    aria-label={if play.is_held { "The top, held on its string" } else { "The top in its dish" }}
    on.mount={ResizeObserver(_ => @width = element.client_width).observe(element)}
    on.pointerdown={dish_input.press(event)}
    on.pointermove={dish_input.move(event)}
    on.pointerup={dish_input.tap_or_let_go(event)}
    on.pointercancel={dish_input.cancel(event)}
  ></canvas>
}

fn paint(canvas: HTMLCanvasElement) {
  pen = sheet.fresh_pen(canvas, scene.width, scene.height) else return
  match play.current {
    some(spin) if viewpoint.shown == :trail => scene.paint_tracing(pen, viewpoint.eye, spin)
    some(spin) if not play.is_held => scene.paint_spin(pen, viewpoint.eye, spin, play.pace.factor)
    else => scene.paint_held(pen, viewpoint.eye, bench.top, bench.launch, play.string_offset)
  }
}

fn hint() -> Str {
  if play.dragged_pull is not none { return "Let go to spin it." }
  if play.is_moving { return "Press beside the top to tap it." }
  if play.is_held {
    "Drag the ring to pull the string."
  } else {
    "Drag across the dish to spin it again."
  }
}

view Caption() {
  live ended: Outcome? = if play.is_held or play.is_moving { none } else { play.current?.outcome() }
  live counsel = @ended.map(outcome => advice.of(outcome, mapping.map))

  // This takes the focus when the offer is taken, and its button goes.
  <div class="caption" tabindex="-1">
    if play.is_held {
      <h2>"Wound and ready"</h2>
      <p>"This pull gives {rpm_text(starting_rpm())}."</p>
    } else if play.is_moving and play.current is some(spin) {
      <Commentary story={spin.story}/>
    }
    <div role="status">
      if @ended is some(outcome) and @counsel is some(counsel) {
        <h2>{outcome.verdict.label}</h2>
        <p>"It spun for {outcome.seconds.to_fixed(1)} s. {counsel.words(outcome)}"</p>
      }
    </div>
    if @ended is some(outcome) and @counsel is some(:better_launch(square)) {
      <button
        class="small offer"
        aria-label="Launch it at {advice.directions(square.launch, outcome.launch)}"
        on.click={play.launch_as(square)}
      >
        <Icon name={icons.play}/>"Launch it"
      </button>
    }
  </div>
}

view Commentary(story: Story) {
  now = story.readings.last() else return

  <h2>{story.recent_mood().label}</h2>
  <p>
    "{story.seconds().to_fixed(1)} s · {rpm_text(now.turns_per_minute)} · leaning {now.lean.to_fixed(0)}°"
  </p>
}

fn starting_rpm() -> F64 { story.turns_per_minute(play.sliders.spin_rate(bench.top)) }

fn rpm_text(rate: F64) -> Text {
  "{((rate / 10.0).round().to_int_clamped(0, 100_000) * 10).with_commas()} rpm"
}

// The ways to watch a spin.
view Ways() {
  <div class="ways">
    <div class="segmented" role="group" aria-label="View">
      for choice in View.all {
        <button
          class="small"
          aria-pressed={choice == viewpoint.chosen}
          on.click={viewpoint.choose(choice)}
        >
          {choice.label}
        </button>
      }
    </div>
    <div class="segmented" role="group" aria-label="Speed">
      for choice in Pace.all {
        <button class="small" aria-pressed={choice == play.pace} on.click={play.set_pace(choice)}>
          {choice.label}
        </button>
      }
    </div>
  </div>
}

view Controls() {
  live pull = play.sliders.pull

  <div class="controls">
    <label>
      <span>"Pull " <b>"{@pull}%"</b></span>
      <input
        type="range"
        aria-label="Pull, in percent"
        min="5"
        max="100"
        value={@pull}
        on.input={bench.set_pull(value)}
      />
    </label>
    <label>
      <span>"Lean " <b>"{bench.launch.lean}°"</b></span>
      <input
        type="range"
        aria-label="Lean, in degrees"
        min="0"
        max="30"
        value={bench.launch.lean}
        on.input={bench.set_lean(value)}
      />
    </label>
    <DropChoice/>
    <div class="buttons">
      <button class="primary" on.click={play.let_go()}>
        <Icon name={icons.tornado}/>"Pull the string"
      </button>
      <button disabled={not play.is_moving} on.click={play.tap_from_left()}>
        <Icon name={icons.pointer}/>"Tap"
      </button>
      <button disabled={play.current is none} on.click={play.pick_up()}>
        <Icon name={icons.hand_grab}/>"Pick up"
      </button>
    </div>
  </div>
}

// The chosen one has a tick in its ring, so it can be told without color.
view DropChoice() {
  <div class="drop">
    <span aria-hidden="true">"Drop"</span>
    <div class="segmented" role="group" aria-label="Drop">
      for choice in Drop.all {
        is_chosen = choice == bench.launch.drop
        <button class="small" aria-pressed={is_chosen} on.click={bench.set_drop(choice)}>
          <Icon name={if is_chosen { icons.circle_check } else { icons.circle }}/>{choice.label}
        </button>
      }
    </div>
  </div>
}
