// Tops from the Lathe. The rules and the physics are in rules/, and the painting is in paint/.
// The files here are the parts of the page and their state, which README.md lists under "The code".
import icons { Icon }
import widgets/toasts
import ./address
import ./commands { Help }
import ./lathe { Lathe }
import ./logbook { Logbook }
import ./map_panel { MapPanel }
import ./shelf { Shelf }
import ./sound
import ./stage { Stage }

view Page() {
  <main class="workshop dark" on.keydown={commands.press(event)}>
    <header>
      <h1>"Tops from the Lathe"</h1>
      <p>"Turn a top and pull its string. Will it sleep, wander or turn over?"</p>
      <Tools/>
    </header>
    <Lathe/>
    <Stage/>
    <Shelf/>
    <MapPanel/>
    <Logbook/>
    <Help/>
    <toasts.ToastList/>
  </main>
}

view Tools() {
  <div class="tools">
    <button class="ghost small" aria-pressed={sound.is_on} on.click={sound.toggle()}>
      <Icon name={if sound.is_on { icons.volume_2 } else { icons.volume_x }}/>"Sound"
    </button>
    <button class="ghost small" on.click={address.copy_link()}>
      <Icon name={icons.link}/>"Copy link"
    </button>
    <button class="ghost small" on.click={commands.show_help()}>
      <Icon name={icons.book_open}/>"Help"
    </button>
  </div>
}
