# Corner by Corner

Corner by Corner is a web page for a racing game's track designer. It generates 60 test laps of a
circuit, lines them up by distance, and shows where time is gained and which corners reward more
than one way through. You can then change a corner, or lay out a circuit of your own, and have the
same laps driven again. It runs in the browser, with no server.

## Try it

Start the page from this folder, with Stet and Node 22.15 or later installed:

    stet run --watch

1. Open http://127.0.0.1:8080. The page shows Kestrel Crossing, and A is its best lap, lap 60.
2. Choose "1:14.998 · Lap 8 · Emil" as B, above the map. The page says "B is 2.537 s slower". Under
   **Time**, the biggest difference is at turn 6, where B leaves 47.6 km/h slower and loses 0.611 s
   on the straight that follows.
3. Choose **Corners**, and then turn 9 in the list. Its verdict is "One right line", because
   "Classic beats every other line by at least 0.221 s".
4. Drag "Bank the outside by" to 12°, and let go. The laps are driven again, and the verdict is now
   "Real choice", because "Classic, Wide and Early apex are within 0.150 s of each other".
5. To undo that, choose **All corners**, **Restore the original banking** and **Undo it**.

To change a corner's radius or move the road, choose **Copy** and save a circuit of your own.
Pressing `?` lists the keys, and `stet release` writes the site to site/dist. Stet's pages are
experimental, and this one has only been tried in Chromium.

## What is proved, and what is only tested

What is proved holds for every input, and what is only tested holds for the cases that were tried.
[The rules](#the-rules) define the words used here, and [Known gaps](#known-gaps) has the
exceptions.

**Gains and losses add up exactly.** It's proved that the sections cover the lap with no gap or
overlap, and that for any two laps the gains and losses add up to the difference in their recorded
times, in whole milliseconds. It's also proved that each turn's entry, exit and straight is the
difference between the two laps' times over just that stretch. Where a reset's time is lost is only
tested.

**A slow exit is charged for the straight that follows.** It's proved that the corners are in order
along the lap, that the time lost on a straight counts toward the corner before it, and that the
straight ends where the next section begins, by the rule below, or else at the finish line.

**A lap never jumps to the wrong part of the track.** Three things are proved. A car that's still on
the road within 16 m of where it just was is never moved to another road, however close that is. A
car's place only jumps by more than 16 m if it goes on to drive 50 m along the road that it jumps
to, and then its lap is never clean. A clean lap is followed from the start to the finish in steps
of at most 16 m. It's only tested that the place found is the true one, and that after a cut a lap
is followed along the road that it really drives, which has a known gap.

**Shortcuts and resets stay out of the best times.** It's proved that a lap is clean just when it
has no shortcut or reset, though a cut that saves no distance is neither. It's also proved that the
ranking has every clean lap once and no other, quickest first, that a corner's best lap is the
quickest clean one through its section, and that the "best of every corner" is the sum of those
times and is never slower than a clean lap. Only tests check which turn a shortcut or reset is said
to be at, and that the ones that are found are the ones that the generator planned.

**A bend of 12° or more is in a corner.** It's proved that if a bend turns by that much and has its
middle on the lap, some corner holds that middle. Only tests check each bend's angle and middle, and
which other bends are corners or are joined.

**A verdict is about the clean laps.** It's proved that each corner gets the verdict that the rules
give it. It's also proved that a line has at least four laps, all clean, that its path is their
average, and that it's timed with the straight that follows. The two lines that are picked as the
farthest apart are proved to be equally quick, to be that far apart, and to have no such pair
farther. Only tests check which laps are grouped into a line, that none is counted twice, the lines'
names, and which pair wins a tie.

**A circuit that breaks a limit is never saved or driven.** It's proved that a circuit is accepted
just when it keeps the limits, that the editor finds a fault in any other, and that only an accepted
one can be listed. Only tests check how the other circuits' names are gathered, which fault is named
and marked, and that every accepted circuit can be driven and studied.

**A saved circuit is only removed if you agree.** It's proved that Delete and Discard remove nothing
until you've said yes. It's only tested that they remove the circuit that you were asked about, and
that saving one circuit leaves the others alone.

**Banking stays with its point.** It's proved that moving, adding or removing a point leaves the
others as they were, and that a point that's moved keeps its banking. Only tests check typing a
figure, and that a copy has its original's laps.

**On your own circuit, a slider changes its corner's points and nothing else.** It's proved that a
corner's banking is the steepest of its points', and its radius the smallest. Setting either is
proved to give all of those points that figure, to leave the rest of the circuit as it was, to write
to no other circuit, and to count as saved only if the browser took the write. Only tests check that
what's written is that changed circuit, that a figure within the limits is accepted, which corner is
open afterward, and that the laps are driven with the radius that Edit shows.

**A slider only saves a change that you made with it.** It's proved that a press that doesn't pick a
place on the slider only counts once it has moved 3 px sideways, and that a finger only drags the
thumb once it has moved more sideways than up or down. Only tests check which presses pick a place,
that a scroll or a second click changes nothing, and which circuit, corner and figure a slider
passes on.

**The banking that you see is saved, or the page says otherwise.** It's proved that after banking a
corner or a Restore, either the browser took a write or a refusal was reported. It's only tested
that what's written is that change, that a refused one isn't used, and that the refusal is shown.

All of those rely on four more things, which are only tested.

- Tests check **the road**: the lap's length, where each bend ends, and where its middle is.
- Tests check **the laps**: generating them, measuring how far a car is from the center line, and
  working out its times, pedals and position across the road from its samples.
- Tests check **the browser's storage**: that a circuit comes back unchanged from its text or a
  reload, saved banking that can't be read, and all that happens between tabs.
- Tests check **the screen**: all the words, rounding and drawings, and keeping the labels clear of
  the road and each other.

The proofs don't rule out a panic. A track with no corner would cause one, and so would a recording
with under two samples, but the page drives neither.

## The rules

### The screen

- The map and the traces zoom together. Scroll or pinch either one, drag along the lap, or click a
  corner's number. Point at a place to read the traces there, or press Replay.
- **Time** compares any two laps, with a running gap and a table of each corner's entry, exit and
  following straight. **Corners** groups the laps by their driving line. **Laps** has the best
  times, and shows why a lap was left out of them.
- A corner's number is outside the middle of its bend. If it would cover a road there, even on a
  small map, it moves along the bend, or else to the inside.
- "Start" is written along the road, beside the line. It's under the road as it reads, unless that
  side is cramped and the other has more room.

### The test laps

- The car is a point with grip, power and drag, and the drivers try five approaches. So a verdict is
  about these laps, and a close one can change with the next day's.
- Every lap has the same rolling start. It's at 180 km/h, unless the first corner comes too soon for
  some lap. Then the whole day starts as fast as that lap can. Only a lap that cuts across the grass
  may start slower still.
- Drivers only cut, crash or run wide at corners of over 70°, so a circuit with none has 60 clean
  laps.

### Following a car

- Where roads overlap, a car that's wide of its own can be on the other. It isn't moved there if
  it's back on its own before it leaves the other, and its own fits the rest of the lap better. A
  car that does change roads is found on the one that fits best. That's one on which it gets to the
  finish line, and then the one on which it's off the road least.
- A car that cuts a corner may cross other roads, or drive along them. Where it lands for good is
  found by following it backward from the finish line. Until then it's never moved past that place,
  or onto a road that it has already driven. If the nearest place would lead it there, or leave it
  stranded, it's moved toward its landing at an even pace.

### Shortcuts, resets and best times

- A *shortcut* is leaving the road, by more than 1 m, in a way that saves more than 0.5 m. So is
  being found on another part of the track, starting over 2 m past the start line, or ending over
  2 m short of the finish line. A lap that starts or ends off the road is judged from or to that
  place. Running wide isn't one.
- A *reset* is a move that's over 5 m longer than the car's speed explains. The time spent driving
  some road again is shown as lost at the far end of that road, and not beyond it.
- A lap with neither is *clean*. Either takes the whole lap out of the best times, even the corners
  that it drove fairly. Of two clean laps that tie, the earlier is ahead.

### Corners and their sections

- Any bend whose two sides differ in direction by 12° or more is in a *corner*. Slighter bends make
  one if they're joined, and together turn the road by that much. A corner reaches as far as the
  road has a radius of 400 m or less, and the degrees that it reads can leave out its gentle ends.
- Bends with less than 40 m between them are joined into one corner. That's measured on the road as
  it's driven, which is eased into each bend, from where its radius rises above 400 m to where it's
  back down to that. Easing lengthens a tight bend and shortens an open one. So two right angles are
  joined across a straight of up to about 57 m at a radius of 20, 48 m at 60, and 19 m at 350.
- A corner's *section* begins where the first clean lap brakes for it, even if that lap lets go
  again well before the corner, or where the corner starts if none brakes. A lap is *braking* when
  that pedal is over 10%. The first section begins at the start line.
- A lap has no say in where a section begins if it's more than 1 m off the road anywhere from the
  start of the corner before to the start of this one. It's still ranked, can be in a line or hold a
  best time, and has its say at the other corners.
- A slow exit pays up to the finish line or the next corner's section, even a kink's, and no
  farther.

### Lines and verdicts

- Laps whose paths are within about 1.1 m of each other on average, from 8 m before a corner to 8 m
  after it, are one *line*, if there are at least four. A line's name says how it differs from
  Classic through the whole corner, and not where one lap's apex is.
- A line is timed by the lap that's a quarter of the way down its order. *Equally quick* is within
  0.150 s of the quickest line, which a slider changes.
- A line's *path* is the average of its laps' positions across the road. Two lines are as far
  *apart* as their paths get, from the corner's start to its end, both included.
- A corner *asks nothing* if more than half of the clean laps take it *flat out*, which is above 90%
  throttle all the way through. Otherwise it's a *real choice* if two of its equally quick lines are
  at least 2 m apart, and has *one right line* if not. Neither of those two has to be the quickest.
- The words under a real choice list the equally quick lines, and name the two that are farthest
  apart. A tie goes to the pair whose upper line is higher in the table, and then whose lower one
  is. If there are just two, the words only say how far apart they get. If no two are 2 m apart, the
  words call them one way through and give the greatest distance, and the list of corners shows only
  the quickest. Distances are rounded down to 0.1 m.

### A corner's banking and radius

- A point is in the corner that holds its bend's middle, if any does. A corner's *radius* is the
  smallest among its points, in its description as on its slider. The road is eased into each bend,
  so a very short one is driven wider than that.
- On your own circuits, banking belongs to the points too, and a corner is driven with its points'
  steepest. In a copy of a built-in circuit, each point has its corner's present banking.
- Under Corners, Banking runs from 0 to 16°, and Radius from 20 to 350 m. Letting go of either saves
  at once, and drives the same day again. On your own circuit, all of the corner's points get that
  figure. Letting go where it was changes nothing.
- A built-in circuit has to be copied before a radius can change, and Restore is only offered for a
  built-in circuit's banking.
- After a new radius, the corner that's open and in view is whichever holds the first of those
  points. If none does, you get the list.

### The sliders

- A slider is set by its keys, a drag sideways, or a click or a tap beside its thumb. A drag begins
  after 3 px by mouse, or 8 px by finger or pen.
- A scroll that starts on it changes nothing, and nor does a press on its thumb that's let go
  without a drag, or the second half of a double click or tap. That's a press within 8 px of the
  last, or 30 px by finger, and within half a second of the page's answer to it, unless a key was
  pressed in between.
- By keyboard, letting go of Radius is letting go of the key, so holding an arrow key is one change.
  Banking is saved at each step. If the focus leaves while a figure is held, Radius saves it and
  Banking drops it. Both drop it if another corner opens.

### Your own circuits, and their limits

A circuit has a name, a width, a start line and a ring of points, which are driven in order. The
road runs straight between points and rounds each with a bend. It may cross itself or run along
itself. The start line is so many meters from the last point, toward the first. As text, each point
has a line with its x, y (down the map), radius and banking, in whole meters and degrees:

    name Box
    width 14
    start 300
    600 0 60 10
    600 250 60 0
    0 250 60 0
    0 0 60 0

These are a circuit's *limits*, ends included. They hold for Save and for the Radius slider alike.

- The name has 1 to 40 characters, and no other circuit has it. Its extra spaces are dropped,
  capitals count when names are compared, and an emoji or an accented letter is one character.
- The width is 10 to 16 m. There are 3 to 40 points, with x and y within ±5,000, radius 20 to 350,
  and banking 0 to 16.
- Neighboring points are in different places. Their bends may touch, but not overlap.
- The start line is on its straight, at least 50 m from both bends.
- The lap is 500 to 6,000 m, and has a corner.

Lengths are compared to a billionth of a meter.

### The editor

- **Copy** opens the editor on a copy of the circuit. **Edit** and **Delete** are only for your own
  circuits, which are listed by name. A copy's number goes after the whole name, so a copy of "Box
  2" is "Box 2 2", and a long name is cut short to make room.
- Drag a point or move it with the arrow keys, add one on a side, remove one, type any figure, or
  paste over the text. An arrow key moves a point by 1 m, or with Shift by 10 m.
- A new point goes halfway down its side's straight, with a radius of 20 and no banking. On the last
  side it goes halfway to the start line, and the start is changed so that the line stays put. The
  buttons stop at 3 and 40 points.
- A point's number is outside its bend, and moves round the point if it would cover another number
  or point there.
- Bad lines are counted with the blank ones. Changing a field or a point writes the text afresh,
  even if it couldn't be read. A field that doesn't have a whole number blocks Save too.
- The lap's length, and whether it has a corner, are only given while the points and their bends
  keep the limits and the start line is on its straight.
- Escape is Cancel, and doesn't ask. A click outside the editor does nothing.

### Saving

- The browser keeps your banking and your own circuits, and nothing else. So a reload opens Kestrel
  Crossing, and doesn't keep the day, the chosen laps or "Equally quick".
- A change that can't be saved isn't used, and the page says so each time. That goes for banking, a
  Restore, a radius and Save, after which the editor stays open. If a radius would break a limit, as
  when two bends would overlap, the slider goes back and the page names the fault.
- A saved circuit that can't be read, or breaks a limit, is never driven. It gets a notice, and is
  only discarded if you agree. If two saved circuits have one name, one of them gets the notice.
- If any of the built-in circuits' saved banking can't be read, or is for a corner that isn't there,
  none of it is used. A notice above the map and the tabs says so, and that the original banking is
  in use. What was saved is left alone until a corner is banked, which replaces it and ends the
  notice. A tab that was already open keeps the banking that it had. There the notice says that the
  tab's unsaved banking is in use, and Restore isn't offered.

### Several tabs

- Saving a circuit never loses a different one that another tab saved. If two tabs edit the same
  circuit, the later Save wins. If it was deleted or went bad meanwhile, it's saved as a new one.
- The page follows what another tab does to the circuit that it's showing, and goes to Kestrel
  Crossing if that's gone.
- If another tab has changed the road without this one hearing of it, new banking or a new radius
  can't be saved. Another tab's name, width or banking doesn't move the road, so it's kept along
  with your change.

## Known gaps

**In the analysis**

- A cut that saves no distance isn't a shortcut. It counts as running wide, so that lap is clean,
  even if it's the best by seconds, and nothing marks it. Drivers make such cuts on some circuits of
  your own.
- A corner that turns by well over 180° can bring its way out onto its way in, or close by. A car
  that cuts it may never leave the road, or land too soon to be followed there in steps of 16 m.
  It's then found late, when the roads part, or not at all if the lap ends first. It still has its
  shortcut, but that can be put at another turn, and its traces and gains are wrong until it's
  found.
- One lap's dab of the brakes can take away nearly all of a corner's straight.
- The last corner's straight ends at the start line, so moving that line can change its verdict.
- The 2 m rule won't always be right. One approach that's split by 2 m or more still counts as a
  choice, and two that stay closer don't.
- A verdict can be close to a toss-up, and nothing shows it. Kestrel Crossing's turn 3 is a real
  choice on 38 of the first 60 days, and a reload always opens day 1.

**In the editor**

- Save undoes a radius or banking that another tab gave that circuit meanwhile, with no warning.
- Escape closes the editor and drops all the work in it.
- Adding a point on the last side keeps the start line in place, but removing it again doesn't.
- An emptied field blocks Save only until a point is moved. It then goes back to its last whole
  number, which may be half deleted, as 1 is of 10.
- Pasted text that can't be read is dropped if you change a field before mending it, and Ctrl+Z
  doesn't bring it back.

**On the screen**

- While the Circuit list has the focus, as it does after you pick one, the page's keys go to the
  list. They do nothing, or open another circuit.
- On a phone, the map is over a screen above the sliders, so you can't watch a corner as you change
  it.
- On a crowded circuit of your own, a number or "Start" may have nowhere clear to go.

## The code

All of it is in site/src. rules/ has the analysis and the other rules, and simulation/ generates the
laps. Neither has vars or views. drawing/ turns figures into paths and words, state/ has the vars,
and views/ has the markup. The page tests are at the top, with a file for each subject, and helpers/
has what they share. To follow a car off the road and back, begin with rules/projection.stet.

Check it with `stet prove --thorough` and `stet test --thorough --scripts`. The claims state this
page's figures, such as 0.5 m and 50 m, apart from the code's constants. That's on purpose, so
changing a figure means changing both.

It uses Stet's look, data tables, panes, gestures, zoom buttons, tabs, dialogs, tooltips, shortcuts
and icons. It leaves out these parts that might have fitted:

- extra/zoomable's frame and the range slider each keep a view of their own, as a picture's scale or
  as whole numbers. Here the map and the traces have to follow one smoothly changing stretch of lap.
- The browser's slider keeps its look and its keys, but the page follows the pointer on it, since
  the browser moves the thumb before it knows whether a finger is scrolling.
- A combobox would pick laps by typing, but they're chosen by rank, which a plain select shows.
- extra/code_view's field keeps Tab until Escape is pressed, which would close the editor. So a
  circuit's text is in a plain field, with line numbers beside it.
- The data table's grid refuses a bad entry, where the editor has to draw it and say what's wrong.
  And in extra/zoomable's frame a drag moves the picture, where in the editor it moves a point.
- `storage.records` shows a change before it knows that it's kept. So each circuit has a key of its
  own in the browser's storage, whose answer the editor has at once.
