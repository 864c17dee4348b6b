// The keys that work anywhere on the page, and the sheet of help that lists them.
import widgets/dialog
import widgets/shortcuts { Command }
import ./bench
import ./play
import ./sound

type Deed = spin | tap | pick_up | undo | redo | sound | help

const commands: List<Command<Deed>> = [
  Command { id: :spin, label: "Pull the string", keys: "s" },
  Command { id: :tap, label: "Tap the top", keys: "t" },
  Command { id: :pick_up, label: "Pick it up", keys: "p" },
  Command {
    id: :undo,
    label: "Undo a cut, or a choice from the shelf, map or logbook",
    keys: "mod+z",
  },
  Command { id: :redo, label: "Redo it", keys: "mod+shift+z" },
  Command { id: :sound, label: "Turn the sound on or off", keys: "m" },
  Command { id: :help, label: "Show this help", keys: "?" },
]

var listener = shortcuts.Listener()
var is_helping = false

pub fn show_help() { @is_helping = true }

pub fn press(event: KeyEvent) {
  deed = @listener.press(event, commands) else return

  // A key that's held down may step through the history, but it only pulls or taps once.
  if event.repeat and deed is not (:undo | :redo) { return }
  match deed {
    :spin => play.let_go()
    :tap => play.tap_from_left()
    :pick_up => play.pick_up()
    :undo => bench.step_back()
    :redo => bench.step_forward()
    :sound => sound.toggle()
    :help => show_help()
  }
}

pub view Help() {
  if not @is_helping { return }
  <dialog.Dialog class="help" aria-label="A turner's notes" on.close={@is_helping = false}>
    // Otherwise the button at the foot gets the focus, and a short screen opens scrolled to there.
    <h2 tabindex="-1" autofocus>"A turner's notes"</h2>
    <p>
      "Nothing here is scripted. Each top is a rigid body, and what it does comes from its shape, its materials and your launch."
    </p>
    <ul>
      <li>
        <b>"To make it sleep,"</b>
        " give it a tip of 2 or 3 mm and a wide band of brass low down. Brass is twelve times as heavy as wood."
      </li>
      <li>
        <b>"To make it wander,"</b>" widen the first band. A blunt tip rolls along like a wheel."
      </li>
      <li>
        <b>"To turn it over,"</b>
        " make a ball whose balance point is below its middle, with a short stem to land on. Watch it at ⅛× speed."
      </li>
      <li>
        <b>"To see whether it only runs down the slope,"</b>
        " set “Drop” to “Middle”, which lets it go near the bottom of the dish."
      </li>
      <li>
        <b>"To find its launch,"</b>
        " press “Try every launch”. The map shows what this shape does from the slope at 70 pulls and leans, without taps. Choose a square to watch it. A finished map guides the advice, and is compared with the last shape's, so you can see whether a cut helped. Each shape keeps its map until you reload."
      </li>
    </ul>
    <p>
      "On the lathe, the arrow keys choose and cut a band, and Enter swaps its material. On the map, they choose a square, and Enter launches it."
    </p>
    <shortcuts.Sheet commands={commands}/>
    <footer>
      <button class="primary" on.click={@is_helping = false}>"Back to the lathe"</button>
    </footer>
  </dialog.Dialog>
}
