# Corner by Corner

A page for a racing game's track designer. It generates 60 test laps of a circuit, lines them up by
distance, and shows where time is gained and which corners reward more than one way through.

    stet run --watch    # serves it at http://127.0.0.1:8080, and needs Node 22.15 or later
    stet release        # writes the site to site/dist

It's written in Stet, whose pages are experimental. This one has only been tried in Chromium.

## Using it

- **The map and the traces** zoom together. Scroll or pinch either one, drag along the lap, or click
  a corner's number. Point at a place to read the traces there, or press Replay. `?` lists the keys.
- **Time** compares any two laps, with a running gap and a table of each corner's entry, exit and
  following straight.
- **Corners** groups the laps by their driving line. A corner is a *real choice* if two lines are
  equally quick, has *one right line* if not, and *asks nothing* if most laps take it flat out. Bank
  a corner, and the same laps are driven again. Your banking is kept in the browser.
- **Laps** has the best times, and shows why a lap was left out of them.

## The rules that it keeps

**Gains and losses add up exactly.** It's proved that the sections cover the lap with no gap or
overlap, and that for any two laps their gains and losses add up to the difference in lap times, in
whole milliseconds. That the figures on the screen are those numbers is tested.

**A slow exit is charged for the straight that follows.** Given corners that are in order along the
lap, it's proved that a corner's section runs to where the first clean lap that kept to the road
brakes for the next, whatever another lap did off the road there. It's also proved that the time
lost on that straight is counted in it. Finding the corners, reading the brakes from the samples and
telling where a lap was off the road are only tested.

**A lap never jumps to the wrong part of the track.** It's proved that a car that's still on the road
near where it just was is never moved to another road, however close that is. It's also proved that
a clean lap is followed from the start to the finish in steps of at most 16 m. A car that crosses the
grass and drives 50 m along another part is found there, and that lap is never clean. That the place
found is the true one is tested, on the bridge, beside a neighboring straight and on generated laps.
So is turning those places into times.

**Shortcuts and resets stay out of the best times.** It's proved that the ranking has every lap with
no incident and no other, quickest first, and that the best time through a corner is the least among
those laps. Recognizing an incident is tested against what the generator planned, which the analysis
never sees. It's also only tested that these laps stay out of the driving lines and of the "best of
every corner" total.

The generator, the grouping and naming of lines, the verdicts and all that's drawn are only tested.
That includes keeping the corners' numbers off the road and the labels beside the traces apart,
which is tried at every corner, in six windows from a phone's to a desktop's.

## What was decided

- A *shortcut* is leaving the road, by more than 1 m, in a way that saves more than 0.5 m. Running
  wide isn't one. A *reset* is a move that's over 5 m longer than the car's speed explains. Either
  takes the whole lap out, even the corners that it drove fairly.
- A section begins where the first clean lap brakes for its corner, or where the corner starts if
  none does. A lap has no say in that if it's more than 1 m off the road anywhere from the start of
  the corner before to the start of this one. It's still ranked, can be in a line or hold a best
  time, and has its say at the other corners.
- Every lap has the same rolling start, so the first section begins at the start line, and the last
  corner is charged up to the finish line.
- Laps whose paths are within about 1.1 m of each other on average are one line, if there are at
  least four. A line is timed by the lap that's a quarter of the way down its order. *Equally quick*
  is within 0.150 s of the quickest line, which a slider changes.
- The car is a point with grip, power and drag, and the drivers try five approaches. So a verdict is
  about these laps, and a close one can change with the next day's.
- A corner's number is outside the middle of its bend. If it would cover a road there, even on a
  small map, it moves along the bend, or else to the inside.

## The code

All of it is in site/src. rules/ is the analysis, and simulation/ generates the laps. Neither has
vars or views. drawing/ turns figures into paths and words, state/ has the vars, and views/ has the
markup. The page tests are at the top. Check it with `stet prove --thorough` and
`stet test --thorough --scripts`.

It uses Stet's look, data tables, panes, gestures, zoom buttons, tabs, dialogs, tooltips, shortcuts
and icons. It leaves out three parts that might have fitted:

- extra/zoomable's frame and the range slider each keep a view of their own, as a picture's scale or
  as whole numbers. Here the map and the traces have to follow one smoothly changing stretch of lap.
- A combobox would pick laps by typing, but they're chosen by rank, which a plain select shows.
