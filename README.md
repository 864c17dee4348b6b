# Tops from the Lathe

This is a web page for people who like spinning tops. You turn a top on a little lathe, in wood and brass, pull its string, and see whether it sleeps upright, wanders or turns over. Nothing is scripted: each top is simulated as a rigid body in a shallow dish, under a glass dome.

## Running it

    stet run --watch    # serves it at http://127.0.0.1:8080, with Node 22.15 or later
    stet test           # the page's tests need Chromium, and --scripts adds test/
    stet prove          # proves the claims
    stet release        # writes the site to site/dist

It's written in Stet, whose pages are experimental. It has only been tried in Chromium.

For a first spin, start the server and open this address, which puts a tippe top on the lathe:

    http://127.0.0.1:8080/?top=8-13b-16-18-19-20-19b-20-19-18-16-14-5-4-5&pull=70&lean=10

Press *Pull the string*, and leave the top alone. It climbs onto its stem, and when it has come to rest the page says:

> **Turned over**
>
> It spun for 10.4 s. Friction lifted its heavy end, and stood it on its head.

## Using it

- **Turn.** Drag along the outline on the lathe, and click a band's swatch to swap wood and brass. The weight and balance follow as you cut.
- **Spin.** Drag the string's ring and let go, or set the launch and press *Pull the string*. A launch is a pull, a lean and a drop, which starts the top up the slope or near the middle. Press beside a spinning top to tap it.
- **Watch.** Go in close, look down on the trail, or slow time to an eighth. A spin ends with a verdict and some advice, and the logbook lists this visit's finished spins.
- **Map.** *Try every launch* finds what the top does at 70 launches from the slope. Choose a square to watch that launch.
- **Keep.** The shelf has six classic tops and a blank, and keeps your own in this browser. The page's address holds the top and its launch, so a link gives a friend the same spin.

*Help* has a few tips and the keys.

## What's proved, in short

These are proved of the rules behind the page, for every top and launch:

- A top is one piece, and touches the dish at its lowest part, so long as it stays under the dome.
- Only the physics and your taps move a top, and the frame rate can't change what it does.
- A square of the map is just what its launch does, and a launch that the advice picks from the map does better.
- Keeping or removing a top never loses another that's on the shelf, and the latest step can be undone and redone.

The physics itself is only tested, against textbook answers and on generated tops. So is all of the page: that its controls hand over the top and the launch that you chose, and that it shows, draws and saves the answers. Nobody has listened to its sound, or tried it on a real phone. A proof says nothing about a call that panics.

Each of [the rules](#the-rules) below ends with exactly what's proved of it. The rest of it is only tested, unless it says otherwise.

## Known limits

- A top that has slept dead upright may be left balanced on its tip, even on one of 2 or 3 mm. A top with a blunt enough tip may also stop while it's standing, and never scrape.
- Time on its side isn't spinning. A top can turn there for many seconds, and have spun for less than one.
- A top that only reaches its head as it runs down has "Tried to turn over".
- A verdict names the rarest thing seen, not the longest. A top that circles for 9 seconds and wanders for 5 has "Wandered".
- A finger's steep drag of the ring is a scroll, and spins nothing.
- On a narrow screen, without scroll anchoring, the lathe can jump 17 pixels at the first cut after a spin.

## The rules

### A top is always one piece

A top has 3 to 20 bands, each 3 mm high, with a whole radius from 1 to 28 mm. A radius's type allows nothing else, whether it comes from the chisel, a link or the shelf. The outline is a smooth curve through the middle of each band, rounded off at both ends, and kept as a stack of thin rings. The same rings are weighed, touch the dish and are drawn.

- **Proved:** Every ring but the two end points has a radius above 0. None is more than 28 mm from the axis or 60 mm from the tip, give or take 0.001 mm.
- **Proved:** A cut leaves the band under the chisel at the chisel's radius, and changes no material and no band off its path. Changing a material changes nothing else. Adding a band puts a copy beside it, and removing one takes out just that one, unless there are already 20 or 3.
- **Only tested:** The rings are in order, and pass through each band's radius.

### A top touches the dish at its lowest part

The dish is part of a sphere, so "lowest" means farthest from that sphere's center.

- **Proved:** At any tilt under the dome, the contact is on the top, and no part of the top is more than 0.01 mm lower. It's found afresh at every tick, which is 1/4000 of a second. If the top has sunk in, the two are lifted out together.
- **Proved:** The dish and the dome only hold a top up at their contacts with it. The one exception is a fallen top that's nearly still, which is also held up on the ring that would be lowest a tick later.
- **Only tested:** A top stays under the dome, and rounding never stretches it. The first proof assumes both.
- **Only tested:** Lifting a top out leaves no part over 0.001 mm lower than the contact, and a fallen top's second point is on the top and within 0.05 mm of the dish. The touches of the dome, the pushes and the braking have no proof.

### A spin comes only from its top, its launch and your taps

A link, a top from the shelf and "launch again" each set the whole launch, so they give the very same spin, apart from taps. The classics are dropped from the slope, and so is a link or a kept top that names no drop. The page warns if a link's top or drop can't be read, or its pull or lean is missing or wrong, but can't tell if it has lost just its last digit.

The drop only changes where a top starts. "Slope" is about 34 mm from the middle, and "Middle" is about 5 mm from it on the same side. A top that wouldn't fit under the dome there is held over dead center. The choice stays through pulls and cuts, and doesn't disturb a spin that's under way.

- **Checked by the compiler:** Weighing a top and spinning it can't read the clock, random numbers or anything else outside them.
- **Proved:** A top has its own profile's outline, and a link's code gives back the very shape that it was made from. A spin starts from its launch, with the same lean, speed and spin from either drop, and records its own shape and launch.
- **Proved:** Between taps, only the physics moves a top. The frame rate can't change its path, its chart or when it ends.
- **Only tested:** Weight, balance and inertia match textbook solids and a slow sum. A leaning top circles at a gyroscope's rate, the band that touches sets the bounce and the friction, and a tap knocks a top away from the pointer.
- **Only tested:** From either drop, a top starts clear of the dish and the dome, doesn't sink in, and comes to rest. Nothing but a tap raises its energy by more than would lift it 0.02 mm, which allows for the error of working in ticks.

### A verdict is true of the spin

What a top is doing, its mood, is read from its motion twenty times a second, and drawn under the chart. A top is only "On its head" past 155° of lean. It's only "Asleep" while it leans under 3° and travels at under 20 mm a second. The live caption shows the commonest mood of the last half second, so it can lag a little. The time that a top "spun for" leaves out "Scraping its side", "Rattling to rest" and "Running down".

The verdict is the first of these that fits.

| Verdict | When it's given |
|-|-|
| Turned over | It spent half a second "On its head" while still spinning. |
| Tried to turn over | It spent half a second "Turning over", and its chart has a lean of more than 45°. |
| Stopped standing | It spun for under 2 seconds, and ended standing. |
| Toppled | It spun for under 2 seconds. |
| Slept upright | It slept for 3 seconds, or neither wandered nor circled for longer than it slept. |
| Wandered | It wandered for at least half as long as it circled. |
| Circled | None of the others fits. |

A spin that never passes 45° only wobbles. Its time "Turning over" counts as circling, though the caption and the chart still read "Turning over". A top is standing if it rests on its first band alone, even on the rounded edge, at a lean of 45° or less. Everything from the line where its second band begins has to be at least 0.05 mm clear of the dish, so one that ends upside down isn't standing. Rocking or scraping on the way doesn't count.

- **Proved:** Neither "Asleep" nor "On its head" is given outside its limits, and a top that's found to be spinning has that mood whenever it's within them.
- **Proved:** "Tried to turn over" is given exactly as the table says. A top that slept at least as long as it wandered, and at least as long as it circled, is called neither "Wandered" nor "Circled".
- **Proved:** A top that's found to be standing isn't called "Toppled", and no other is called "Stopped standing". That finding changes no other verdict.
- **Only tested:** Measuring the lean and the time in each mood, and finding what a top rests on, have no proof.

### The map never lies, and changes nothing else

The map has pulls of 10% to 100% in tens, and leans of 0° to 30° in fives, all from the slope, whichever drop is chosen. Launching a square without taps gives exactly its verdict and its time. Choosing one sets the pull, the lean and "Slope", and is logged like any spin. The square that matches the sliders is marked, unless "Middle" is chosen.

Mapping makes no sound, logs nothing, is no Undo step, leaves the sliders and the dish alone, and ignores the dish's pace. *Stop* keeps the squares so far, and starting again does the rest. Each shape has one map, and its materials count as part of its shape. Any change of shape stops the mapping, and a shape gets its squares back whichever way it returns to the lathe, until a reload.

A finished map is summed up, with each verdict's number of squares and its longest spin. Ties go by the unrounded time, then to the gentler pull, then to less lean. Each count, even one that has fallen to none, is compared with the last finished map that was shown for another shape.

- **Checked by the compiler:** Trying a launch can't reach the page, its sound or its clock.
- **Proved:** Every square is of its map's shape, and has just the verdict and time of any such spin, at any frame rate. No launch is on a map twice, and adding a square changes no other square or map.
- **Proved:** The summary lists the right verdicts, each with the right count, difference and longest spin. The map to compare with is the last finished one that was noted for another shape.
- **Only tested:** The squares are the slope's, every spin ends, and a map is finished at its 70th square.

### The advice is honest

After a spin without taps, the advice names the nearest square of a finished map that does better. If none does, it says so, and suggests only a change of shape.

| After | These do better |
|-|-|
| "Toppled" or "Stopped standing" | any verdict but those two |
| "Wandered" or "Circled" | "Slept upright" or "Turned over" |
| "Tried to turn over" | "Turned over" |

Distance is the difference in percent of pull, plus twice the difference in degrees of lean. Ties go to the gentler pull, then to less lean. After a spin from the middle, the advice says that its square is from the slope, or if it finds none, that a launch from the middle might still do better.

After a tap, after "Slept upright" or "Turned over", or without a finished map, the advice is general. A top that turned over without a tap is told that friction lifted its heavy end if its balance point is at least 0.1 mm nearer its tip than its head. Otherwise it "rolled over onto its head".

No advice asks for a harder pull after one of 100%, less lean after one of 0°, or a finer tip than 1 mm. It's all about the launch that the spin had, wherever the sliders go afterwards.

- **Proved:** The advice is general in just those cases. Its square is of the top that was spun, does what the map says, and is the nearest that does better. It only falls back on a change of shape if no square does better, and then doesn't say "pull" or "lean", or "finer" for a tip of 1 mm.
- **Proved:** The general advice only says "pull" if there's a harder one, "lean" if there's a smaller one, and "finer" or "blunt" if there's a finer tip. It only says "lifted" if the balance point, as it was worked out, is nearer the tip than the head. If a top was tapped and turned over, it mentions the tap.
- **Only tested:** Turning the chosen square into words, and working out the balance point, have no proof.
- **Not checked:** Nothing shows that following the general advice, or changing the shape, helps. The reason that it gives for what a top did is a stock sentence, and can be wrong.

### A kept top comes back as it was kept, or you're warned

A kept top that can be read is never lost unless you remove it. If some are damaged, the shelf shows the others in their order, and warns how many can't be read. A top can't be read if it has a wrong value, or any one of its fields is lost or renamed. The one exception is a launch with just a pull and a lean, which opens on the slope without a warning. An unknown field is no damage, unless it's in a launch that has no drop.

A shelf that's no longer JSON, or has lost its list, can't be read at all, and the page warns of that. What can't be read stays saved, and the warning stays up, until you next keep or remove a top. If the browser's storage is full, the page warns that it couldn't save, and a newly kept top is gone after a reload.

A spin is logged under the name of its own top. If one shape is on the shelf with several launches, the launch tells them apart. Where that leaves several, they're all lit on the shelf, and the logbook names the newest.

- **Proved:** Keeping a top never replaces another, and removing one leaves every top that differs from it in name, shape or launch.
- **Proved:** A spin only matches tops of its own shape. If any of those has its launch too, it matches just the ones that do.
- **Only tested:** Reading and saving are tried on generated shelves. Full storage was only tried by hand.
- **Not checked:** Damage that turns one valid value into another, such as a radius of 7 into 1, goes unnoticed.

### Undo gives back your work and its launch

Taking a top from the shelf, the logbook or the map is one step, if it changes the shape, the pull, the lean or the drop. Undo brings back all four as they were just before it, and Redo as they were just before that Undo. A step that's redone counts as taken afresh. Moving a slider or choosing a drop is no step, and undoing or redoing a cut leaves the launch alone. Undo goes back at most 1,000 steps.

- **Proved:** Undoing the latest step and then redoing it does just that, after any earlier history, and wherever the sliders are moved in between.
- **Only tested:** Longer runs of steps are drawn at random, and compared with a plain model.

### A touch that scrolls changes neither the top, its spin nor Undo

On the dish, a finger or a pen taps when it lifts without having scrolled. A mouse taps and cuts as its button goes down, and a pen cuts as a mouse does.

On the lathe, a finger that lands within 5 mm of its band's radius, by the lathe's scale and on either side of the axis, cuts whichever way it moves, and the page holds still. Anywhere else there, a swipe up or down only scrolls, while a level drag, or a touch that lifts in place, still cuts. A finger is "in place" until it has moved 2 mm, and its drag is "level" if by then it has gone farther along than up or down. While the page is still gliding from a scroll, the browser may scroll even for a finger on the outline, and then nothing is cut.

- **Only tested:** Fingers are tried on Chromium's emulated touch screen. No pen has been tried.

### The Close view fits the whole top in, however tall it is

The camera glides, so a top that darts off can outrun it for a moment. This rule is only tested.

## Smaller choices

- The dome is there because a top that lands on its side at speed rolls off like a wheel. The friction and the drag are plausible, but weren't measured from real tops.
- The drop's 34 mm and 5 mm are where the balance point is while it's 40 mm up. The top is then moved square to the dish until it's 5 mm clear, so tops really start about 30 to 40 mm or 4 to 8 mm out.
- A spin ends after half a second of very little motion, so a fallen top may be stopped while it's still rolling slowly. If its lowest point is on its first band, it may read "Running down", and not "Rattling to rest".
- If a top scrapes and recovers, its trail goes on. Its side leaves red scuffs.
- Changing a top on the lathe takes it out of the dish, but an Undo or a Redo that changes only the launch lets a spin go on. A spin that's cut short isn't logged, and launching a logged one again doesn't repeat its taps.
- A reload forgets Undo, and the last 0.3 seconds of changes.
- Launching a square scrolls the dish into view. An empty square can be marked, but not launched. On a narrow screen a square has its verdict's picture and its time, and the key below the map has the names.
- A count that hasn't changed reads "the same". A finished map counts as shown whenever its shape is on the lathe, even in the middle of a drag of the chisel.
- A map takes up to about 3 seconds on four cores. It's worked out by a script that's loaded when it's first needed. If that can't be loaded, the page warns, and pressing again once it can fills the map, with the logbook and Undo as they were.
- The keyboard taps from the left, and a long name on the shelf shows whole only under the pointer.

## The code

- site/src/rules/ has the shape, the physics, and the rules of the shelf, Undo, the map and the advice, with no vars or views. Its surface.stet defines "on the top" and "lowest" for the proofs.
- site/src/paint/ draws on the canvases.
- In site/src/, bench.stet has what's on the lathe, play.stet the spin, mapping.stet the maps, shelf.stet the kept tops and viewpoint.stet the camera. lathe_input.stet and dish_input.stet tell a cut, a tap or a pull from a scroll. The other files are the parts of the page, and each keeps any state that only it needs.
- The tests are beside the code, and share the helpers.tests in their folder. test/map_retry.mjs tries the built site's map on a failing network.

The page uses Stet's look, icons, dialog, toasts, shortcuts, extra/data_table, extra/undo, extra/space and workers. It leaves out these parts:

- extra/gestures is for panning and zooming. A drag here is a cut or a pull, and a mouse's tap has to land as its button goes down.
- widgets/tabs is for separate panels, and the three views only move one camera. They and the drop are the look's segmented buttons.
- extra/data_table doesn't draw the map, since ten of its 48-pixel columns wouldn't fit a phone, though the map takes its keys from extra/data_table/cells. The map's summary is a list that also serves as its key, and has nothing to sort.
- A square needs no tooltip, since all that it has to say is on it or in that key.
