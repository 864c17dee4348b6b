# Tops from the Lathe

Turn a spinning top on a little lathe, pull its string, and see whether it sleeps upright, wanders or turns over. Nothing is scripted: each top is simulated as a rigid body in a shallow dish.

    stet run --watch    # serves it at http://127.0.0.1:8080, with Node 22.15 or later
    stet test           # the page's tests need Chromium, and --scripts adds test/
    stet release        # writes the site to site/dist

It's written in Stet, whose pages are experimental. It has only been tried in Chromium.

## Using it

- **Turn.** Drag along the outline on the lathe, and click a band's swatch to swap wood and brass. The weight, the balance point and the resistance to turning follow as you cut.
- **Spin.** Drag the string's ring and let go, or set the pull and the lean and press *Pull the string*. *Drop* chooses whether the top starts up the slope or near the middle. Press beside a spinning top to tap it.
- **Watch.** Go in close, look down on the trail, or slow time to an eighth. The chart shows spin and lean, and the logbook lists this visit's finished spins.
- **Map.** *Try every launch* finds what the top on the lathe does at 70 launches from the slope: pulls of 10% to 100% in tens, and leans of 0° to 30° in fives. Choose a square to watch that launch.
- **Keep.** The shelf has six classic tops and a blank, and keeps your own in this browser. Try the tippe top. The page's address holds the top and its launch, so a link gives a friend the same spin.

*Help* has a few tips and the keys.

## Its rules

The proofs cover the rules behind the page. The page itself is only tested: that its controls hand over the top and the launch that you chose, and that it shows, draws and saves the answers. Nobody has listened to its sound. A proof says nothing about a call that panics.

**A top is always one piece.** It has 3 to 20 bands, each 3 mm high, with a whole radius from 1 to 28 mm. Its outline is a smooth curve through the middle of each band, rounded off at both ends, and kept as a stack of thin rings. The same rings are weighed, touch the dish and are drawn.

- A radius's type allows nothing else, whether it comes from the chisel, a link or a saved shelf.
- Proved: every ring but the two end points has a radius above 0, and none is more than 28 mm from the axis or 60 mm from the tip, give or take 0.001 mm.
- Proved: a cut leaves the band under the chisel at the chisel's radius, and changes no material and no band off its path. Changing a material changes nothing else.
- Proved: adding a band puts a copy beside it, and removing one takes out just that one. The others stay as they were, in their order. Either does nothing only at the limit of 20 or 3.
- Only tested: the rings are in order, and pass through each band's radius.

**The contact point is the lowest part of the actual shape.** The dish is part of a sphere, so "lowest" means farthest from that sphere's center.

- Proved: for any top at any tilt under the dome, the contact with the dish is on the top, and no part of the top is more than 0.01 mm lower.
- Proved: a spin finds its contact afresh at every tick, which is 1/4000 of a second. If the top has sunk in, the contact is found there, and the two are lifted out together.
- Proved: the dish and the dome only hold a top up at their contacts with it, with one exception. A fallen top lies on two points, so once it's nearly still, it's also held up on the ring that would be lowest a tick later.
- Only tested: that a spinning top stays under the dome, and that rounding never stretches it. The first proof assumes both.
- Only tested: lifting a top out leaves no part over 0.001 mm lower than the contact. A fallen top's second point is on the top, and within 0.05 mm of the dish.
- Only tested: where and when a top touches the dome, which way and how hard it's pushed, and the braking.

**All that a top does comes from its profile, materials and launch,** and from your taps. The names for what it's doing are read from its motion, and don't affect it.

- Checked by the compiler: weighing a top and spinning it can't read the clock, random numbers or anything else outside them.
- Proved: a top has its own profile's outline. A spin starts from its launch, and keeps that top and launch.
- Proved: between taps, only the physics moves a top. The frame rate can't change its path, its chart or when it ends.
- Only tested: the physics itself. Weight, balance and inertia match textbook solids and a slow sum, a leaning top circles at a gyroscope's rate, and the band that touches sets the bounce and the friction. A tap knocks a top away from the pointer. Generated tops don't sink into the dish, and come to rest.
- Only tested: from launch to rest, nothing but a tap raises a top's energy by more than would lift it 0.02 mm. That allows for the error of working in ticks, which was at most 0.012 mm in 20,000 varied spins and a search for the worst.

**The drop only changes where a top starts.** A launch is a pull, a lean and a drop. "Slope" is about 34 mm from the middle, and "Middle" is about 5 mm from it on the same side. A top that wouldn't fit under the dome there is held over dead center. From either place it starts clear of the dish and the dome, and comes to rest. The choice stays through pulls and cuts, and doesn't disturb a spin that's under way.

- Proved: a top is let go with the same lean, speed and spin, whichever drop is chosen.
- Only tested: where it's held, how far it falls, and that it starts clear and comes to rest. From the slope, each classic ends at just the tick and the spot that it did before there was a choice.
- Tried by hand: 60,000 varied tops all started clear from both places, and came to rest from the middle. 3,000 spins from the slope ended the same in the old code and the new.

**A link, a top from the shelf and "launch again" give the very same spin,** apart from taps. So each of them sets the drop too. The classics are dropped from the slope, and so is a link or a kept top that names no drop.

- Proved: a link's code gives back the very shape that it was made from, and a finished spin records its own shape and launch.
- Only tested: the launch in a link, and saving the shelf. Each of the three ways is compared with the first spin, for one top from either place.
- Only tested: the page warns if a link's top or drop can't be read, or its pull or lean is missing or wrong. It can't tell if a link has lost just its last digit.

**A spin's time and verdict come from its moods.** What a top is doing, its mood, is read twenty times a second, and drawn under the chart. The time that it "spun for" leaves out "Scraping its side", "Rattling to rest" and "Running down". So a top can turn on its side for many seconds, and have spun for less than one. It has "Turned over" if it spent half a second "On its head" while still spinning. The other verdicts are below.

- Only tested: all of that, and measuring a top's lean. The proofs below take the lean, and the time in each mood, as given.

**A top that stands is never said to have toppled, and one that lies is never said to be standing.** A top that spun for under 2 seconds, and didn't turn over or try to, is named for how it ends: "Stopped standing" or "Toppled". A longer spin gets neither name, however it ends. A top is standing if it rests on its first band alone, at a lean of 45° or less. For close calls, everything from the line where its second band begins has to be at least 0.05 mm clear of the dish. Any rocking or scraping on the way doesn't count.

- Proved: a top that was found to be on its first band alone, at 45° or less, isn't called "Toppled", and no other is called "Stopped standing". That finding changes no other verdict.
- Only tested: the limit of 2 seconds, and finding what a top rests on. The verdicts of generated spins are compared with a search over the top's surface.

**A top is only "On its head" past 155° of lean. It's only "Asleep" while it leans under 3° and travels at under 20 mm a second.** The live caption shows the commonest mood of the last half second, so it can lag a little.

- Proved: neither mood is given outside those limits, and a top that's found to be spinning has that mood whenever it's within them.
- Only tested: finding that a top is spinning, the other moods, and that the chart's readings are the top's own. Each limit of each mood is tried from both sides.

**A wobble is never called "Tried to turn over".** That verdict needs half a second of "Turning over", under half a second "On its head", and a lean of more than 45° somewhere on the spin's chart. In a spin that never passes 45°, time spent "Turning over" counts as circling, and the other rules choose the verdict. The live caption and the chart still read "Turning over".

- Proved: a spin gets that verdict exactly when its chart has those three things.
- Only tested: that a wobble is worth just as much as circling.

**A top that mostly slept is never said to have wandered or circled.** Unless it turned over, or tried to, a top that spun for 2 seconds or more "Slept upright" if it slept for 3 seconds, or neither wandered nor circled for longer than it slept. Otherwise it "Wandered" if it wandered for at least half as long as it circled, and "Circled" if not.

- Proved: a top that slept at least as long as it wandered, and at least as long as it circled, is called neither "Wandered" nor "Circled". A wobble counts as circling there, but only in a spin that never passes 45°.
- Only tested: that 3 seconds of sleep are enough, and the choice between "Wandered" and "Circled".

**The map never lies.** Launching a square without taps gives exactly its verdict and its time, for the top that's on the lathe. Every square is dropped from the slope, whichever drop is chosen. Choosing one sets the pull, the lean and "Slope", and is logged like any spin. The square that matches the sliders is marked, unless "Middle" is chosen.

- Proved: every square on a shape's map is of that shape, and no launch is on it twice. Any spin of that shape and launch that's left to its end without taps has just that verdict and time, at any frame rate.
- Only tested: that the squares are the slope's, and that every spin does end.

**Mapping changes nothing else.** It makes no sound, logs nothing, is no Undo step, and leaves the sliders and the dish alone. It takes no notice of the dish's pace. *Stop* keeps the squares so far, and starting again does the rest.

- Checked by the compiler: trying a launch can't reach the page, its sound or its clock.
- Only tested: the rest, with a map that's stopped and finished while a top spins.
- Measured by hand: on four cores, the slowest map of 880 varied shapes took 3 seconds. A spin kept to 60 frames a second while the Sleeper's filled.

**A map belongs to its shape,** materials included. Any change of shape stops the mapping, and shows the new shape's own map. A shape gets its squares back whichever way it returns to the lathe, until a reload.

- Proved: a new square is added to its own shape's map, and changes no other square and no other map.
- Only tested: that a change of shape stops the mapping.

**A finished map is summed up.** Each verdict on it has its number of squares and its longest spin. Ties go by the unrounded time, then to the gentler pull, then to less lean. Each count is compared with the last finished map that was shown for another shape, and that includes verdicts that have fallen to none.

- Proved: the summary lists the right verdicts, each with the right count, difference and longest spin. The map to compare with is the last finished one that was noted for another shape.
- Only tested: that a map is finished at its 70th square, and that the page notes each map it shows.

**Advice that names a launch is true: that launch does what it says, and is better.** After a spin without taps, the advice names the nearest square of a finished map that does better. If none does, it says so, and suggests only a change of shape. Distance is the difference in percent of pull, plus twice the difference in degrees of lean, from the launch that the spin had. Ties go to the gentler pull, then to less lean. Only launches from the slope are considered. After a spin from the middle, the advice says that its square is from the slope, and if it finds none, it says that a launch from the middle might still do better.

| After | These do better |
|-|-|
| "Toppled" or "Stopped standing" | any verdict but those two |
| "Wandered" or "Circled" | "Slept upright" or "Turned over" |
| "Tried to turn over" | "Turned over" |

After a tap, after "Slept upright" or "Turned over", or without a finished map, the advice is the general kind, below.

- Proved: the square that's chosen is of the top that was spun, does what the map says, and is the nearest that does better. The advice is general in just the cases above.
- Proved: it only falls back on a change of shape if no square does better. That suggestion doesn't say "pull" or "lean", or "finer" for a tip of 1 mm.
- Only tested: turning that choice into the caption's words, and that they name the slope after a spin from the middle.

**The advice never asks for a pull, a lean or a finer tip that can't be had.** It leaves out a harder pull after one of 100%, less lean after one of 0°, and a finer tip for one of 1 mm. It's about the launch that the spin had, wherever the sliders go afterwards.

- Proved: the general advice only says "pull" if there's a harder one than its spin had, "lean" if there's a smaller one, and "finer" or "blunt" if there's a finer tip. If a top was tapped and turned over, it mentions the tap.
- Only tested: the rest of its words, and that the sliders reach 100% and 0°.
- Not checked: that following the general advice, or changing the shape, helps. The reason that it gives for what a top did is a stock sentence, and can be wrong.

**Friction is never said to have lifted a heavy end that came down.** A top that turned over without a tap is told that friction lifted its heavy end if its balance point is at least 0.1 mm nearer its tip than its head. Any other "rolled over onto its head".

- Proved: the general advice only says "lifted" of a top whose balance point, as it was worked out, is nearer its tip than its head.
- Only tested: working out that point, the 0.1 mm, and which sentence is given.

**A spin is logged under the name of its own top.** If one shape is on the shelf with several launches, the launch tells them apart. Where that leaves several, they're all lit on the shelf, and the logbook names the newest.

- Proved: a spin only matches tops of its own shape. If any of those has its launch too, it matches just the ones that do.
- Only tested: that the newest of them gives the name.

**A kept top that can be read is never lost unless you remove it.** If some saved tops are damaged, the shelf shows the others, in their order and with their launches, and warns how many can't be read. If the saved shelf can't be read at all, it warns of that. What can't be read stays saved, and the warning stays up, until you next keep or remove a top. If the browser's storage is full, the page warns that it couldn't save, and a newly kept top is gone after a reload.

- Proved: keeping a top never replaces another, and removing one leaves every top that differs from it in name, shape or launch.
- Only tested: reading and saving the shelf, and the warnings of damage. Shelves are generated with whole and damaged tops in any order. Full storage was only tried by hand.

**A top comes off the shelf just as it was kept, or you're warned, whichever one field is lost or renamed.** A saved top can't be read if a band has no material, if its launch has no pull or no lean, or if its launch has an unknown field and no drop. Only a lost drop can pass for an old top: a launch with just a pull and a lean opens on the slope, without a warning. Any other unknown field is no damage.

- Only tested: each field of generated shelves is taken out or renamed in turn.
- Not checked: damage that turns one valid value into another, such as a radius of 7 into 1.

**When another top replaces your work, Undo gives back that work and its launch.** Taking a top from the shelf, launching one again from the logbook, or launching a square of the map, is one step if it changes the shape, the pull, the lean or the drop. Undo brings back all four as they were just before it, and Redo as they were just before that Undo. Moving a slider or choosing a drop is no step, and undoing or redoing a cut leaves the launch alone. Undo goes back at most 1,000 steps.

- Proved: undoing the latest step and then redoing it does just that, for a cut and for a top that replaced your work. That's after any earlier history, and wherever the sliders are moved in between.
- Only tested: going back and forth by several steps, and that what changes nothing is no step. Runs of random moves on the page are compared with two plain lists.

**A touch that scrolls the page changes neither the top, its spin nor Undo.** On the dish, a finger taps when it lifts without having scrolled. On the lathe, a finger that lands within 5 mm of its band's radius, by the lathe's scale and on either side of the axis, cuts whichever way it moves, and the page holds still. Anywhere else there, a swipe up or down only scrolls, while a level drag, or a touch that lifts in place, still cuts. A mouse taps and cuts as its button goes down.

- Only tested: all of that, on Chromium's emulated touch screen. Swipes are drawn at random over the page while a top spins, and drags on the lathe from either side of the 5 mm. No real phone has been tried.

**The Close view fits the whole top in,** however tall it is. The camera glides, so a top that darts off can outrun it for a moment.

- Only tested: generated tops at any tilt, once the camera has caught up, and one tall top on the page.

## Known limits

- A top that has slept dead upright may be left balanced on its tip, even on one of 2 or 3 mm. A top with a blunt enough tip may also stop while it's standing, and never scrape.
- Time on its side isn't spinning. So a top can turn on its side for many seconds, and have spun for less than one.
- A top that only reaches its head as it runs down has "Tried to turn over".
- A verdict names the rarest thing seen, not the longest. A top that circles for 9 seconds and wanders for 5 has "Wandered".
- A finger's steep drag of the ring is a scroll, and spins nothing.
- On a narrow screen, without scroll anchoring, the lathe can jump 17 pixels at the first cut after a spin.

## Choices that the brief left open

- The 34 mm and the 5 mm are where the balance point is while it's 40 mm up. The top is then moved square to the dish until it's 5 mm clear, which shifts it sideways: the Sleeper starts 35.9 or 5.2 mm out, and odd shapes about 30 to 40 or 4 to 8 mm. The slope has always been placed so, and the ticket's cases for the middle need the same.
- A shape has one map, which is of the slope. There's no map from the middle.
- A glass dome covers the dish, since a top that lands on its side at speed rolls off like a wheel.
- The friction and the drag are plausible, but weren't measured from real tops.
- A short spin that ends upside down is "Toppled", since the top isn't on its first band. A top that rests on the rounded edge of its first band alone is standing, up to 45°.
- A spin ends after half a second of very little motion, so a fallen top may be stopped while it's still rolling slowly. If its lowest point is on its first band, it may read "Running down", and not "Rattling to rest".
- If a top scrapes and recovers, its trail goes on. Its side leaves red scuffs.
- Changing a top on the lathe takes it out of the dish. A spin that's cut short isn't logged, and launching a logged one again doesn't repeat its taps.
- A step that's redone counts as taken afresh, so the next Undo brings back the launch from just before the Redo. An Undo or a Redo that changes only the launch lets a spin go on, as a slider does.
- A reload forgets Undo, and the last 0.3 seconds of changes.
- Launching a square scrolls the dish into view. An empty square can be marked, but not launched.
- A count that hasn't changed reads "the same". A finished map counts as shown whenever its shape is on the lathe, even in the middle of a drag of the chisel.
- On a narrow screen a square has its verdict's picture and its time, and the key below the map has the names.
- The map is worked out by a script that's loaded when it's first needed. If that can't be loaded, the page warns, and pressing again once it can fills the map, with the logbook and Undo as they were. test/map_retry.mjs tests that in Chromium, after going offline, a 503 and a dropped connection.
- A finger on the lathe is "in place" until it has moved 2 mm, and its drag is "level" if by then it has gone farther along than up or down. While the page is still gliding from a scroll, the browser may scroll even for a finger on the outline, and then nothing is cut.
- A pen can scroll the page too, so it taps as it lifts. On the lathe it cuts at once, as a mouse does. No pen has been tried.
- The keyboard taps from the left, and a long name on the shelf shows whole only under the pointer.
- A saved shelf that's no longer JSON, such as one that's cut short, can't be read at all, even if some of its tops are whole.

## The code

site/src/rules/ has the shape, the physics, and the rules of the shelf, Undo, the map and the advice, with no vars or views. Its surface.stet is all proof: it says what "on the top" and "lowest" mean. site/src/paint/ draws on the canvases. In site/src/, bench.stet has what's on the lathe, play.stet the spin, mapping.stet the maps, shelf.stet the kept tops and viewpoint.stet the camera. lathe_input.stet and dish_input.stet tell a cut, a tap or a pull from a scroll. The other files there are the parts of the page, and each keeps any state that only it needs.

It uses Stet's look, icons, dialog, toasts, shortcuts, extra/data_table, extra/undo, extra/space and workers. It leaves out extra/gestures, which is for panning and zooming, since a drag here is a cut or a pull and a mouse's tap has to land as its button goes down. It leaves out widgets/tabs too, since the three views move one camera and aren't separate panels. The drop is a pair of the look's segmented buttons, as the views are. The map takes its keys from extra/data_table/cells, but isn't drawn by extra/data_table, whose columns are at least 48 pixels wide, so ten wouldn't fit a phone. Its summary is a list that also serves as its key, and has nothing to sort. A square needs no tooltip, since all that it has to say is on it or in that key.
