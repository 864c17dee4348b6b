import browser
import vectors { vec2 }
import ./lathe { Lathe }
import ./paint/camera { Camera }
import ./paint/dish_picture
import ./paint/sheet
import ./paint/top_picture
import ./rules/classics
import ./rules/dish
import ./rules/spin { Spin }
import ./rules/top { Top }

var spin = Spin(Top(classics.sleeper.profile), classics.sleeper.launch)

fn animate(canvas: HTMLCanvasElement) {
  camera = Camera {
    target: dish.dome.center,
    center: vec2(400.0, 335.0),
    scale: 3.4,
    elevation: 0.56,
  }

  var last_frame = await Window.next_frame()
  loop {
    now = await Window.next_frame()
    @spin.advance((min(now - last_frame, 250.0) * 4.0).to_int_clamped())
    last_frame = now
    pen = sheet.fresh_pen(canvas, 800.0, 580.0) else return
    dish_picture.paint_dish(pen, camera)
    dish_picture.paint_shadow(pen, camera, @spin.top, @spin.body)
    dish_picture.paint_trail(pen, camera, @spin.trail)
    top_picture.paint(pen, camera, @spin.top, @spin.body, 1.0)
    dish_picture.paint_dome(pen, camera)
  }
}

view Page() {
  <main class="workshop dark">
    <header>
      <h1>"Tops from the Lathe"</h1>
      <p>"Turn a top and pull its string. Will it sleep, wander or turn over?"</p>
    </header>
    <Lathe/>
    <canvas id="dish" role="img" aria-label="The dish" on.mount={await animate(element)}></canvas>
  </main>
}
