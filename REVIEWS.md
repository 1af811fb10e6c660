# Reviews

## 2027-01-09, of commit f5f9463

I used the built page in Chromium, by mouse and by emulated touch at 390x800. I tried the Radius
slider with merges, splits, limits and a replay, two tabs, full storage, odd names, huge figures,
40 corners and a paste of 3,000 points. I also ran about 4,800 test days through a copy of the
rules, on built-in, altered and generated circuits, and compared each lap with what its driver had
planned. Nothing panicked, no crash was counted as clean, and no fair lap was left out. No real
phone was tried.

Everything below was seen on the page, on test day 1. In a circuit's text, `/` starts a new line.

### Bugs, worst first

**1. On a phone, scrolling past the Banking slider changes the banking and saves it.**

- Input: at 390x800, open Kestrel Crossing's turn 1 under Corners. Put a finger on the Banking
  slider, a tenth of the way along, and swipe straight down, to scroll back up to the map.
- Right: the page scrolls, and the banking stays at 8°. The same swipe on Radius changes nothing.
- Seen: the page scrolls, the banking becomes 1°, and "Real choice" becomes "One right line". It's
  still 1° after a reload. On your own circuit it overwrites the banking of all the corner's points,
  and there's no Restore.

**2. On a phone, pressing the Radius slider and letting go changes the radii.**

- Input: TICKET.md's case 5, at 390x800. Box has radii of 120 and 110 at points 1 and 2, and turn 1
  is open. Touch the slider's thumb 3 px right of its middle, and lift without moving.
- Right: nothing changes. "Pressing the slider and letting go at 110 leaves point 1 at 120."
- Seen: both points are saved with 113, so the 120 is lost. The thumb is 16 px wide, and of the
  touches that I tried on it, only the one at its exact middle changed nothing. A mouse does the same
  if it's pressed 5 px off the middle and slips 1 px straight down.

**3. Where the track runs beside itself, a lap jumps to the wrong part, and its times are wrong.**

- Input: `name Twice / width 12 / start 200 / 400 0 30 0 / 400 200 30 0 / 0 200 30 0 / 0 0 30 0 /
  422 22 30 0 / 422 222 30 0 / 22 222 30 0 / 22 22 30 0`. Compare the best lap with lap 4.
- Right: lap 4 cuts turn 4, over the road beside it, and then drives turns 5 to 8 fairly. So it has a
  shortcut at turn 4, and its own times and traces from there on. SPEC.md says that it never jumps.
- Seen: it jumps from 863 m to 2,070 m, and is said to have "a shortcut at turn 6". It gains 6.134,
  8.881 and 6.329 s at turns 5, 6 and 7, and loses 30.279 s on turn 8's straight. Its speed is a flat
  line through half the lap. Lap 55 is also said to have cut turn 6, and cut turn 4.

**4. A shortcut at the last corner is put at another turn.**

- Input: `name Sweep / width 16 / start 304 / 230 90 25 0 / 70 140 25 0 / -420 -130 150 0 /
  150 -310 200 0`. Under Laps, choose lap 6.
- Right: "shortcut, T3". The map shows it driving turns 1 and 2 fairly and cutting across turn 3, and
  README.md says that Laps shows why a lap was left out.
- Seen: "Lap 6: shortcut, T1", which opens turn 1. Under Time it has "a shortcut at turn 1", and loses
  10.455 s on turn 2's straight. Lap 41 gets T1 too. A cut of the last corner was put at another
  turn on 9 of 2,000 generated circuits of 4 to 12 points.

**5. Banking that isn't saved can go without a word.**

- Input: open Box's turn 4. Unheard by this tab, change what's saved so that points 1 and 2 have a
  radius of 110. Set Banking to 7.
- Right: the page says that it couldn't be saved. README.md promises that for just this case.
- Seen: the list of 3 corners, with no notice. The banking is neither used nor saved.

**6. Corners aren't found by the figures that README.md and the editor give.**

- Input: add `300 287 350 0` to Box, after its point 2. That bend turns by 14.1°.
- Right: 5 corners, since a corner "is a bend with a radius of 400 m or less that turns by at least
  12°". Either the page or those words have to change.
- Seen: 4 corners, so that bend has no verdict and no Radius slider. With 26 points evenly round a
  circle of radius 900 m, each with a radius of 350, and a start of 109, every bend turns by about
  13.8°. Save is refused with "Some bend has to turn by at least 12°." Likewise, two bends of radius
  20 with 56 m between them are one corner, where README.md says less than 40 m.

### For the owner to decide

These are known gaps or deliberate choices, and each could hurt a designer.

- **A cut that saves no distance can win by seconds.** You've ruled that it's clean, but this is how
  far it goes. On `name Cut / width 11 / start 64 / 230 10 25 0 / 120 50 150 0 / -270 50 25 0 /
  -160 -50 100 0 / -140 -90 20 0 / -80 -130 30 0 / -100 -260 20 0 / 90 -90 80 0`, lap 55 misses turn 3
  altogether, up to 92 m from the center line. It's the best lap by 2.089 s, and is the lap A that
  the page opens with. Nothing marks it, and the whole map doesn't draw its path.
- **One lap's brakes can take away a corner's straight.** On `name Dab / width 13 / start 76 /
  140 30 20 0 / 140 380 25 0 / -130 280 150 0 / -240 -220 200 0 / 110 -110 20 0`, turn 2 is charged
  for 4 m of its 84 m straight. Only one of the laps that had no mishap brakes on it.
- **Save in the editor undoes another tab's radius, with no warning.** Open Edit on Box in one tab,
  set a Radius in another, and then save just a new name in the first. The radius is back as it was.
- **Escape closes the editor and drops all the work in it,** without asking.
- **On a phone, the map is over a screen above the Radius slider,** so you can't look at the corner
  while you change it. Scrolling between the two is also what sets off bug 1.
