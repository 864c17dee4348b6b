// The lathe, its controls, and the figures for the top that's on it.
import browser
import icons { Icon }
import ./bench
import ./lathe_input
import ./paint/lathe_layout
import ./paint/lathe_picture
import ./paint/sheet
import ./rules/profile { Material, max_radius }

pub view Lathe() {
  <section class="lathe panel" aria-label="The lathe">
    <header>
      <p>"Drag along the outline to turn it."</p>
      <button
        class="ghost icon small"
        aria-label="Undo"
        title="Undo"
        disabled={not bench.can_undo}
        on.click={bench.step_back()}
      >
        <Icon name={icons.undo_2}/>
      </button>
      <button
        class="ghost icon small"
        aria-label="Redo"
        title="Redo"
        disabled={not bench.can_redo}
        on.click={bench.step_forward()}
      >
        <Icon name={icons.redo_2}/>
      </button>
    </header>
    <Work/>
    <Materials/>
    <BandControls/>
    <Figures/>
  </section>
}

view Work() {
  var width = 0

  task repaint {
    restart on bench.profile, bench.selected, bench.chisel, @width

    await next_draw()
    canvas = document.element("canvas#lathe")
    pen = sheet.fresh_pen(canvas, lathe_layout.width, lathe_layout.height) else return
    lathe_picture.paint(pen, bench.top, bench.selected, bench.chisel)
  }

  <canvas
    id="lathe"
    tabindex="0"
    role="application"
    aria-label="The top's outline. Left and Right choose a band, Up and Down change its radius, and Enter swaps its material."
    on.mount={
      ResizeObserver(_ => @width = element.client_width).observe(element)
      element.on_touchstart(touch => lathe_input.cut_instead_of_scrolling(touch), passive: false)
      element.on_touchmove(touch => lathe_input.cut_instead_of_scrolling(touch), passive: false)
    }
    on.pointerdown={lathe_input.press(event)}
    on.pointermove={lathe_input.move(event)}
    on.pointerup={lathe_input.cut_and_lift(event)}
    on.pointercancel={lathe_input.cancel(event)}
    on.keydown.left.prevent={bench.select(bench.selected - 1)}
    on.keydown.right.prevent={bench.select(bench.selected + 1)}
    on.keydown.up.prevent={bench.widen(1)}
    on.keydown.down.prevent={bench.widen(-1)}
    on.keydown.enter.prevent={bench.swap_material(bench.selected)}
  ></canvas>
}

// A swatch under each band. The keyboard skips these, since the lathe's own keys do the same.
view Materials() {
  <div class="materials">
    <span>"tip"</span>
    for i, band in bench.profile.bands key i {
      <button
        class="plain swatch {band.material.name}"
        class.selected={i == bench.selected}
        style.width="{100.0 * lathe_layout.band_width / lathe_layout.width}%"
        tabindex="-1"
        aria-label="Band {i + 1}, {band.material.name}"
        title="Click to swap wood and brass"
        on.click={bench.swap_material(i)}
      >
        "{band.radius}"
      </button>
    }
    <span>"head"</span>
  </div>
}

view BandControls() {
  <div class="band-controls">
    <strong id="band" aria-live="polite">"Band {bench.selected + 1}"</strong>
    <div class="stepper">
      <button
        class="ghost icon small"
        aria-label="Narrower"
        disabled={bench.band.radius == 1}
        on.click={bench.widen(-1)}
      >
        <Icon name={icons.minus}/>
      </button>
      <output id="radius">"{bench.band.radius} mm"</output>
      <button
        class="ghost icon small"
        aria-label="Wider"
        disabled={bench.band.radius == max_radius}
        on.click={bench.widen(1)}
      >
        <Icon name={icons.plus}/>
      </button>
    </div>
    <div class="segmented" role="group" aria-label="Material">
      for material in Material.all {
        <button
          class="small"
          aria-pressed={material == bench.band.material}
          on.click={bench.set_material(bench.selected, material)}
        >
          if material == :wood { "Wood" } else { "Brass" }
        </button>
      }
    </div>
    <div class="stepper">
      <button
        class="ghost icon small"
        aria-label="Add a band"
        title="Add a band like this one"
        disabled={not bench.profile.can_grow()}
        on.click={bench.add_band()}
      >
        <Icon name={icons.copy_plus}/>
      </button>
      <button
        class="ghost icon small"
        aria-label="Remove this band"
        title="Remove this band"
        disabled={not bench.profile.can_shrink()}
        on.click={bench.remove_band()}
      >
        <Icon name={icons.scissors}/>
      </button>
    </div>
  </div>
}

view Figures() {
  <dl class="figures">
    <Figure label="Weight" amount={bench.top.mass} unit="g"/>
    <Figure label="Balance point" amount={bench.top.balance} unit="mm from tip"/>
    <Figure label="Resists spinning" amount={bench.top.spin_inertia} unit="g·mm²"/>
    <Figure label="Resists tipping" amount={bench.top.tumble_inertia} unit="g·mm²"/>
  </dl>
}

view Figure(label: Str, amount: F64, unit: Str) {
  <div><dt>{label}</dt><dd>"{figure_text(amount)} "<small>{unit}</small></dd></div>
}

// Tops run from a fiftieth of a gram to over a kilogram, so small figures get more places.
pub fn figure_text(amount: F64) -> Text {
  if amount < 1.0 { return amount.to_fixed(3) }
  if amount < 1000.0 { amount.to_fixed(1) } else { amount.round().to_int_clamped().with_commas() }
}
