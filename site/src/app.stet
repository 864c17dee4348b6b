import icons { Icon }
import widgets/toasts
import ./address
import ./lathe { Lathe }
import ./logbook { Logbook }
import ./shelf { Shelf }
import ./stage { Stage }

view Page() {
  <main class="workshop dark">
    <header>
      <h1>"Tops from the Lathe"</h1>
      <p>"Turn a top and pull its string. Will it sleep, wander or turn over?"</p>
      <div class="tools">
        <button class="ghost small" on.click={address.copy_link()}>
          <Icon name={icons.link}/>"Copy link"
        </button>
      </div>
    </header>
    <Lathe/>
    <Stage/>
    <Shelf/>
    <Logbook/>
    <toasts.ToastList/>
  </main>
}
