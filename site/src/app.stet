import widgets/toasts
import ./lathe { Lathe }
import ./shelf { Shelf }
import ./stage { Stage }

view Page() {
  <main class="workshop dark">
    <header>
      <h1>"Tops from the Lathe"</h1>
      <p>"Turn a top and pull its string. Will it sleep, wander or turn over?"</p>
    </header>
    <Lathe/>
    <Stage/>
    <Shelf/>
    <toasts.ToastList/>
  </main>
}
