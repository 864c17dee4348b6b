// The shelf: the classic tops, and those that the collector has kept in this browser.
import browser
import icons { Icon }
import storage
import unicode
import widgets/dialog
import widgets/toasts
import ./bench
import ./paint/thumbnail
import ./play
import ./rules/classics
import ./rules/collection { Collection, Design, is_same_name, max_name_length }
import ./rules/saved_shelf

live kept = storage.slot("collection", Collection {}, from_text: saved_shelf.from_text)
pub live designs = classics.all + @kept.value.designs
live on_the_lathe = collection.namesakes(@designs, bench.setup)

pub fn take_down(design: Design) {
  bench.mount(design.setup())
  play.pick_up()
}

pub view Shelf() {
  var is_naming = false

  <section class="shelf panel" aria-label="The shelf">
    if damage_warning() is some(warning) { <p class="alert warning" role="alert">{warning}</p> }
    <ul>
      for design in classics.all { <li><Tile design={design}/></li> }
      for design in @kept.value.designs key design {
        <li>
          <Tile design={design}/>
          <button
            class="ghost icon small remove"
            aria-label="Remove {design.name}"
            on.click={remove(design)}
          >
            <Icon name={icons.x}/>
          </button>
        </li>
      }
      <li>
        <button class="plain tile keep" on.click={@is_naming = true}>
          <Icon name={icons.plus}/><span>"Keep this top"</span>
        </button>
      </li>
    </ul>
    if @is_naming { <Naming on.close={@is_naming = false}/> }
  </section>
}

fn damage_warning() -> Text? {
  if @kept.is_unreadable {
    return "Your saved shelf can't be read. Keeping a top will start a new one."
  }

  match @kept.value.unreadable {
    0 => none
    1 => "1 top can't be read. Keeping or removing a top will drop it."
    else => "{@kept.value.unreadable} tops can't be read. Keeping or removing a top will drop them."
  }
}

view Tile(design: Design) {
  <button
    class="plain tile"
    title={design.name}
    aria-pressed={@on_the_lathe.has(design)}
    on.click={take_down(design)}
  >
    <canvas
      key={design.profile.code()}
      aria-hidden="true"
      on.mount={thumbnail.paint(element, design.profile)}
    ></canvas>
    <span>{design.name}</span>
  </button>
}

action remove(design: Design) {
  overlap if running

  @kept.change(it => it.remove(design))
  if not await toasts.show_with_button("{design.name} is off the shelf.", "Put it back") { return }
  if not @kept.change(it => it.keep(design)) {
    take_down(design)
    toasts.show("Another top has that name now, so this one is on the lathe.")
  }
}

view Naming(on.close) {
  var typed = ""
  live name: Text = unicode.trim(@typed)
  live is_taken = @designs.any(it => is_same_name(it.name, @name))

  fn keep() {
    if @name.is_empty() or @is_taken { return }
    design = Design { name: @name, profile: bench.profile, launch: bench.launch }
    if @kept.change(it => it.keep(design)) { on.close() }
  }

  <dialog.Dialog aria-label="Keep this top" on.close={on.close()}>
    <form on.submit={keep()}>
      <h2>"Keep this top"</h2>
      <label>
        "Name"
        <input
          aria-label="Name"
          autofocus
          autocomplete="off"
          maxlength={max_name_length}
          value={edit @typed}
        />
        <small role="status" class.danger={@is_taken}>
          if @is_taken {
            "There's already a top with that name."
          } else {
            "It stays on the shelf in this browser, with its pull, lean and drop."
          }
        </small>
      </label>
      <footer>
        <button type="button" on.click={on.close()}>"Cancel"</button>
        <button class="primary" disabled={@name.is_empty() or @is_taken}>"Keep"</button>
      </footer>
    </form>
  </dialog.Dialog>
}
