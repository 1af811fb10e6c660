# Reviews

Bugs 1 to 9 have since been fixed. README.md gives the rest as limits.

## 2027-01-09, of commit f5f9463

I used the built page in Chromium, by mouse and by emulated touch at 390x800. I tried the Radius
slider with merges, splits, limits and a replay, two tabs, full storage, odd names, huge figures,
40 corners and a paste of 3,000 points. I also ran about 4,800 test days through a copy of the
rules, on built-in, altered and generated circuits, and compared each lap with what its driver had
planned. Nothing panicked, no crash was counted as clean, and no fair lap was left out. No real
phone was tried.

Everything below was seen on the page, on test day 1. In a circuit's text, `/` starts a new line.

### Bugs, worst first

**1. On a phone, scrolling past the Banking slider changes the banking and saves it.**

- Input: at 390x800, open Kestrel Crossing's turn 1 under Corners. Put a finger on the Banking
  slider, a tenth of the way along, and swipe straight down, to scroll back up to the map.
- Right: the page scrolls, and the banking stays at 8°. The same swipe on Radius changes nothing.
- Seen: the page scrolls, the banking becomes 1°, and "Real choice" becomes "One right line". It's
  still 1° after a reload. On your own circuit it overwrites the banking of all the corner's points,
  and there's no Restore.

**2. On a phone, pressing the Radius slider and letting go changes the radii.**

- Input: TICKET.md's case 5, at 390x800. Box has radii of 120 and 110 at points 1 and 2, and turn 1
  is open. Touch the slider's thumb 3 px right of its middle, and lift without moving.
- Right: nothing changes. "Pressing the slider and letting go at 110 leaves point 1 at 120."
- Seen: both points are saved with 113, so the 120 is lost. The thumb is 16 px wide, and of the
  touches that I tried on it, only the one at its exact middle changed nothing. A mouse does the same
  if it's pressed 5 px off the middle and slips 1 px straight down.

**3. Where the track runs beside itself, a lap jumps to the wrong part, and its times are wrong.**

- Input: `name Twice / width 12 / start 200 / 400 0 30 0 / 400 200 30 0 / 0 200 30 0 / 0 0 30 0 /
  422 22 30 0 / 422 222 30 0 / 22 222 30 0 / 22 22 30 0`. Compare the best lap with lap 4.
- Right: lap 4 cuts turn 4, over the road beside it, and then drives turns 5 to 8 fairly. So it has a
  shortcut at turn 4, and its own times and traces from there on. SPEC.md says that it never jumps.
- Seen: it jumps from 863 m to 2,070 m, and is said to have "a shortcut at turn 6". It gains 6.134,
  8.881 and 6.329 s at turns 5, 6 and 7, and loses 30.279 s on turn 8's straight. Its speed is a flat
  line through half the lap. Lap 55 is also said to have cut turn 6, and cut turn 4.

**4. A shortcut at the last corner is put at another turn.**

- Input: `name Sweep / width 16 / start 304 / 230 90 25 0 / 70 140 25 0 / -420 -130 150 0 /
  150 -310 200 0`. Under Laps, choose lap 6.
- Right: "shortcut, T3". The map shows it driving turns 1 and 2 fairly and cutting across turn 3, and
  README.md says that Laps shows why a lap was left out.
- Seen: "Lap 6: shortcut, T1", which opens turn 1. Under Time it has "a shortcut at turn 1", and loses
  10.455 s on turn 2's straight. Lap 41 gets T1 too. A cut of the last corner was put at another
  turn on 9 of 2,000 generated circuits of 4 to 12 points.

**5. Banking that isn't saved can go without a word.**

- Input: open Box's turn 4. Unheard by this tab, change what's saved so that points 1 and 2 have a
  radius of 110. Set Banking to 7.
- Right: the page says that it couldn't be saved. README.md promises that for just this case.
- Seen: the list of 3 corners, with no notice. The banking is neither used nor saved.

**6. Corners aren't found by the figures that README.md and the editor give.**

- Input: add `300 287 350 0` to Box, after its point 2. That bend turns by 14.1°.
- Right: 5 corners, since a corner "is a bend with a radius of 400 m or less that turns by at least
  12°". Either the page or those words have to change.
- Seen: 4 corners, so that bend has no verdict and no Radius slider. With 26 points evenly round a
  circle of radius 900 m, each with a radius of 350, and a start of 109, every bend turns by about
  13.8°. Save is refused with "Some bend has to turn by at least 12°." Likewise, two bends of radius
  20 with 56 m between them are one corner, where README.md says less than 40 m.

### For the owner to decide

These are known gaps or deliberate choices, and each could hurt a designer.

- **A cut that saves no distance can win by seconds.** You've ruled that it's clean, but this is how
  far it goes. On `name Cut / width 11 / start 64 / 230 10 25 0 / 120 50 150 0 / -270 50 25 0 /
  -160 -50 100 0 / -140 -90 20 0 / -80 -130 30 0 / -100 -260 20 0 / 90 -90 80 0`, lap 55 misses turn 3
  altogether, up to 92 m from the center line. It's the best lap by 2.089 s, and is the lap A that
  the page opens with. Nothing marks it, and the whole map doesn't draw its path.
- **One lap's brakes can take away a corner's straight.** On `name Dab / width 13 / start 76 /
  140 30 20 0 / 140 380 25 0 / -130 280 150 0 / -240 -220 200 0 / 110 -110 20 0`, turn 2 is charged
  for 4 m of its 84 m straight. Only one of the laps that had no mishap brakes on it.
- **Save in the editor undoes another tab's radius, with no warning.** Open Edit on Box in one tab,
  set a Radius in another, and then save just a new name in the first. The radius is back as it was.
- **Escape closes the editor and drops all the work in it,** without asking.
- **On a phone, the map is over a screen above the Radius slider,** so you can't look at the corner
  while you change it. Scrolling between the two is also what sets off bug 1.

## 2027-01-09, a second review, of commit 6cf9e59

The code is the same as above, so I looked elsewhere, and didn't try those bugs again. In Chromium I
tried banking on the built-in circuits with full, blocked and cleared storage, double clicks, the
keys, the editor's fields and text, 200 saved circuits, ten laps of one road, pinching, and windows
from 320 to 1920 px wide. About 6,500 random clicks, keys and drags, in pairs of tabs, gave no panic,
and the Time table always added up. I also ran 2,400 generated circuits through a copy of the rules.
On 871 of them, moving or mirroring the circuit changed no lap time or verdict, and every reset's
time was lost at its own corner. No real phone was tried.

Everything below was seen on the page, on test day 1 unless it says otherwise.

### Bugs, worst first

**7. Banking on a built-in circuit is used when it isn't saved, and can be lost with no notice.**

- Input: fill the browser's storage, and bank Kestrel Crossing's turn 9 by 12°. Dismiss "Your changes
  couldn't be saved on this device", and free the storage. In a second tab, bank turn 6 by 7°. Back
  in the first, bank turns 10 and 11 by 16°, and reload.
- Right: turn 9 stays at 0°, and the other three are kept, since there's room for them. README.md
  says "Banking that can't be saved isn't used, and the page says so", and TICKET.md relies on that.
  README.md also lets a tab keep unsaved banking, but only with a notice that it's in use.
- Seen: turn 9 is driven at 12°. The first tab never shows turn 6's banking, and saves nothing more.
  Turns 10 and 11 show 16° with no notice, and after the reload all three of its changes are gone.
  One tab is enough to lose some: while the storage is still full, banking that's set after Dismiss
  is used, and gets no notice.

**8. A double click under Corners saves a change with a slider that the designer never pointed at.**

- Input: at 1400x900, save an unchanged copy of Kestrel Crossing, and open turn 9. Double-click the
  Radius slider, a quarter of the way along, with 150 ms between the clicks.
- Right: point 11 gets a radius of 99. "The slider changes the radii of its corner's points, and
  nothing else in any circuit."
- Seen: points 11 and 12 are also saved with 4° of banking, where they had none. The sliders jump up
  109 px after the first click, so the second is on Banking.
- Likewise, on a new copy at 1280x720, scroll the list of corners to its end, and double-click turn
  11's "Left-hander". That should only open it, but point 13's radius of 48 is saved as 76. Neither
  change can be undone. Most of the rows and places that I tried have no slider under them.

**9. A long, open bend is said to be much tighter than it is.**

- Input: `name Pear / width 14 / start 150 / 2400 0 350 0 / 0 800 60 0 / 0 0 60 0`. Open turn 1 under
  Corners.
- Right: "down to a radius of" about 350 m. The corner is one bend, and that's its radius.
- Seen: "down to a radius of 245 m", above a slider that says "Radius 350 m". Set to 300, it says
  243 m, and set to 250, it says 229 m. So opening it by 100 m seems to open it by 16.

**10. After a circuit is picked, the page's keys do nothing, or open another circuit.**

- Input: click the Circuit list, and choose Long Meadow. Press `n`, and then `p`.
- Right: the next corner and the previous one, as `?` lists them.
- Seen: `n` does nothing, and `p` opens Paperclip Quay. After picking Box, `r` and `?` do nothing,
  and `k`, which should move the cursor, opens Kestrel Crossing. It's the usual way for a list that
  has the focus, but picking a circuit is how most visits begin. Nothing that's saved is lost.

### For the owner to decide

- **Adding a point on the last side and removing it again moves the start line.** On Box, add a point
  after point 4, and remove it. The start goes from 300 to 120, with no warning. Adding keeps the
  line in place, and removing doesn't.
- **Where the start line is can decide the last corner's verdict,** since its straight ends there.
  With Box's point 4 banked 8°, turn 4 has one right line at a start of 300, and is a real choice at
  120. So the two clicks above change a verdict.
- **One of the first day's real choices is close to a toss-up, and nothing shows it.** Kestrel
  Crossing's turn 3 is a real choice on 38 of the first 60 days, and has one right line on 22. A
  reload always opens day 1, so a designer can keep getting the same answer.
- **A half-deleted figure can be saved.** In Edit on Box, backspace over point 1's banking of 10.
  Save is blocked, until you move point 3. Then the empty field becomes 1, and Save keeps that.
- **Pasted text with one slip is dropped if you type in a field before mending it.** README.md says
  so, but Ctrl+Z in the text doesn't bring it back. It left two copies of the old circuit there.
