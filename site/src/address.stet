// The page's address holds the top and its launch, so they outlast a reload and can be sent to a
// friend, who will see the very same spin.
import browser
import router
import widgets/toasts
import ./bench
import ./rules/launch { Drop, Launch, Lean, Pull }
import ./rules/profile
import ./rules/setup { Setup }

// Browsers limit how often an address may change, so it waits for the hand to pause.
const pause = 300ms

var has_read = false

task follow_the_setup {
  restart on bench.setup

  if not @has_read {
    @has_read = true
    read()
    return
  }

  await sleep(pause)
  write()
}

fn read() {
  code = router.query("top") else return
  if profile.from_code(code) is some(shape) {
    (pull, lean, drop, usual) = (pull_in_address(), lean_in_address(), drop_in_address(), Launch {})
    launch = Launch {
      pull: pull else usual.pull,
      lean: lean else usual.lean,
      drop: drop else usual.drop,
    }

    bench.start_with(Setup { profile: shape, launch })

    // The page always writes both, so a link that lacks one may have lost some bands too.
    if pull is none or lean is none {
      toasts.show(
        "That link's pull or lean can't be read, so this may be a different spin.",
        kind: :warning,
      )
    } else if drop is none {
      toasts.show(
        "That link's drop can't be read, so this may be a different spin.",
        kind: :warning,
      )
    }
  } else {
    toasts.show("That link's top can't be turned on this lathe, so here's another.", kind: :warning)
  }
}

fn pull_in_address() -> Pull? { Pull.of(try router.query("pull")?.to_int()) }
fn lean_in_address() -> Lean? { Lean.of(try router.query("lean")?.to_int()) }
fn drop_in_address() -> Drop? { Drop.from_name(router.query("drop") else return Drop.slope) }

// A link from the slope names no drop. So the drop goes before the pull, where a link that's cut
// short can't lose it without a warning.
fn write() {
  (code, launch) = (bench.profile.code(), bench.launch)
  if launch.drop == :slope {
    router.replace("?top={code}&pull={launch.pull}&lean={launch.lean}")
  } else {
    router.replace("?top={code}&drop={launch.drop.name}&pull={launch.pull}&lean={launch.lean}")
  }
}

pub action copy_link() {
  skip if running

  write()
  if await Clipboard.write(window.location.href) {
    toasts.show("Copied a link to this top and its launch.", kind: :success)
  } else {
    toasts.show("This browser wouldn't copy it. The link is in the address bar.", kind: :warning)
  }
}
