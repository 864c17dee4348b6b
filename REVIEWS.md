# Reviews

Each review is of the commit that it names, and README.md says what holds today. Since they were written, the first review's bug and the second's bug 2 have been fixed, and the owner has settled the first's questions 3 and 4 and the second's question 3. The second's bug 1 couldn't be reproduced, and test/map_retry.mjs watches for it.

## 2027-01-09, at fee1622

One small bug was found, in the words after a spin. There was no panic, no wrong square on a map, and no top lost without a warning.

### What was tried

- **The rules, through a throwaway program:** about 33,000 spins from both drops, of the classics, cuts of them, eggs, cones and the most extreme shapes. 5,700 of them were tapped, up to 150 times. Every spin ended, within a minute. Energy was followed in 10,500, and never rose by as much as 0.01 mm. No tapped top sank over 0.0001 mm into the dish, or 0.05 mm into the dome.
- **The built page, in Chromium,** by mouse, keys and touch: damaged links and Back; odd names; a shelf that's full, cut short, holding one top twice or shared by two tabs; removing a top twice, and putting one back after its name was taken; Undo after a square or the shelf; launching from a sorted logbook; a map that's stopped and started 20 times, or cut while it fills; and six squares against their spins.
- **Not tried:** sound, a real phone, or another browser.

### Bugs

**1. A top whose heavy end came down is told that friction lifted it.**

- Input: open `?top=11-19-22-24-26b-27b&pull=40&lean=0`, and pull the string, without taps. It's a wooden dome with a brass head, 18 mm long, and balances 14.2 mm from its tip.
- Right answer: "Turned over", with words that are true of this top. Its heavy end starts uppermost and ends flat on the dish, so its balance point ends about 10 mm lower than when it stood. These words are how a collector learns what to cut next.
- What it did: "It spun for 3.0 s. Friction lifted its heavy end, and stood it on its head." That's shown over a top with its brass at the bottom. `?top=12-19-23b-27b&drop=middle&pull=80&lean=0` does the same.

### For the owner to decide

Each of these follows a rule or a choice of the program's, but could mislead or hinder a collector.

1. **Should a top that can't stand be left balancing on its tip?** Take the Rambler, choose Middle and set 70% and 0°. It sleeps, runs down and stays bolt upright, though at 5% it falls over at once. It did so at every pull that was tried from 50% up. A slightly changed Sleeper does it from the slope: `?top=3b-3b-6-10-15-21b-22b-15-5-3-2-2-2-3-4&pull=79&lean=30`. README.md allows this for a blunt tip, but the spec has a top scrape and rattle to rest, and Middle was meant to avoid balancing. Rarely, a top is frozen as it starts to fall: `?top=4b-6b-9b-11b-14b-16b-18b-21b-23b&drop=middle&pull=100&lean=10` ends upright, and 3 seconds more of the physics lay it at 47°.
2. **Should spinning on its side count as spinning?** `?top=8-13b-16-18-19-20-19b-20-19-18-16b-14b-5-4-5&drop=middle&pull=100&lean=10` is the Tippe top with two more bands of brass. It turns at over 330 rpm for 13 seconds, and moves for 17. The caption says "Toppled. It spun for 0.8 s."
3. **Should a scroll on a phone tap the top?** Pull the Sleeper, and swipe up over the dish to see the chart. The page scrolls, and the top is tapped too, so it spins for 27.4 s and not 28.2. A tapped spin also loses the map's advice.
4. **Should "No launch on the map does better" be said after a spin from the middle?** It doesn't mention that only the slope was tried. Map `?top=7-8-11-14-17-20-22-24-24-22-15-7-3-3-3-4&drop=middle&pull=50&lean=0`, and pull. It's sent back to the lathe for a rounder tip, though from the middle it sleeps at 10% and 0°.
5. **Is a top that ends on its head still only trying?** `?top=12-20-24-26-27-26-24-20-12&drop=middle&pull=100&lean=2` rolls over as it runs down, and rests at 180°. It gets "Tried to turn over", and "A rounder belly might get it there."
6. **Should a verdict name what the top mostly did?** The Acorn at 95% and 16° from the slope circles for 9.3 s and wanders for 5.0. It "Wandered", and its 2 mm tip is called blunt. The Sleeper at 65% and 26° from the middle "Slept upright", for 3 of its 23.5 seconds.
7. **Should the whole tops of a shelf that's cut short be saved?** With the last 5 characters of a saved shelf gone, none of its four tops is shown. The page warns of it.

## 2027-01-09, at 5424ccc

This second review looked where the first didn't, and found two bugs. There was no panic. The first review's bug is still there.

### What was tried

All of it was on the built page, in Chromium.

- **Things that fail:** the map's script refused, cut off, slow or offline; storage that's blocked, or full and then freed; and a saved shelf with damaged field names.
- **Sound,** measured and not heard. The hum follows the spin. It's silent after muting, picking up, a cut or the end of a spin, and while mapping.
- **The pictures:** eight extreme shapes on the lathe, on the string, and in Close and Trail. Six classics were followed frame by frame in Close, and each was wholly in view for over 90% of its spin, even at 4×.
- **Layout and input:** widths from 280 to 1,480 pixels, of which none from 320 up cut a control off; a phone held sideways; the keys inside dialogs and on sliders; and drags that leave a canvas or use two buttons.
- **A long visit:** 200 spins in the logbook, which left the page at 60 frames a second; 1,050 cuts and then Undo; and eight tops removed in a row.
- **Not tried:** a real phone or another browser. The physics was read, but not swept again.

### Bugs

**1. If the map once fails to start, trying again never works.**

- Input: open the page, go offline, and press *Try every launch*. The page says "The map couldn't be started. Check your connection, and try again." Go back online, and press it again.
- Right answer: the map fills. The warning says to try again, and README.md says that you can.
- What it did: it gave the same warning and stayed at "0 of 70 done", on four tries over a minute, and for another shape too. The server got no new request. Only a reload helped, and that loses the logbook and Undo. A 503 or a dropped connection on the first try does the same.

**2. A damaged top can come off the shelf as a different top, without a warning.**

- Input: keep the Sleeper as Plum. In the saved `collection`, change one letter, so that `{"radius":22,"material"` reads `{"radius":22,"materiak"`. Reload, and take Plum.
- Right answer: the warning that 1 top can't be read, as for a damaged radius. README.md says that damaged tops are warned of, and that a top from the shelf gives the very same spin.
- What it did: there was no warning, and Plum's widest band had turned from brass to wood. It weighed 42.7 g and not 76.6, and spun for 25.9 s and not 28.2. Keeping another top then saved that band as wood for good. Damage to the name `"pull"` likewise turned a pull of 100% into 70%.

### For the owner to decide

1. **Should the lathe hold still in a browser without scroll anchoring?** On a screen 390 pixels wide, let the Sleeper finish a spin, and then drag level along the lathe at 15 mm. The first cut clears the chart above it, whose key gets a line shorter. Chromium makes up for that, and cuts 15 mm. With its anchoring turned off, the lathe jumps 17 pixels under the finger, and every band of the stroke is cut to 11 mm. It's worth trying on an iPhone.
2. **Should a finger be able to pull the ring up or down?** The hint says "Drag the ring to pull the string", and a mouse can pull it any way. On a touch screen, a drag that's steeper than about 45° is taken for a scroll, and spins nothing.
3. **Should a scroll that starts on the lathe cut the top?** On a phone its picture is nearly as wide as the screen, and lies on the way to the map. A swipe up from the empty space under the Sleeper cut a band from 7 mm to 1, and ended the spin in the dish. Undo brings back the shape, but not the spin.
