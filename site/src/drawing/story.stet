// Says in words what the figures for a corner mean.
import ../rules/lines { Line }
import ../rules/sections { Loss }
import ../rules/verdict { Verdict, farthest_quick_pair, is_quick }
import ./words { seconds, tenths_down }

// `exit_speed` is how many km/h faster B is than A at the corner's end.
pub fn story_of(loss: Loss, exit_speed: F64, straight_meters: Int) -> Text {
  in_corner = "B {change(loss.entry + loss.exit)} up to the corner’s end"
  speed = if exit_speed.abs() < 0.05 {
    "at the same speed"
  } else {
    "{exit_speed.abs().to_fixed(1)} km/h {if exit_speed > 0.0 { "faster" } else { "slower" }}"
  }

  if straight_meters == 0 {
    return "{in_corner}, and leaves {speed}, straight into the next corner."
  }

  "{in_corner}, and leaves {speed}. It {change(loss.straight)} on the {straight_meters} m that follow, which counts toward this corner."
}

fn change(ms: Int) -> Text {
  if ms == 0 {
    "matches A"
  } else if ms > 0 {
    "loses {seconds(ms)} s"
  } else {
    "gains {seconds(ms)} s"
  }
}

expect story_of(Loss { entry: -30, exit: 10, straight: 145 }, -6.24, 320)
  == "B gains 0.020 s up to the corner’s end, and leaves 6.2 km/h slower. It loses 0.145 s on the 320 m that follow, which counts toward this corner."

expect story_of(Loss { entry: 5, exit: -5, straight: 0 }, 0.01, 0)
  == "B matches A up to the corner’s end, and leaves at the same speed, straight into the next corner."

// Says why a corner got its verdict. `lines` has the quickest first.
pub fn reason_for(verdict: Verdict, lines: [Line], tolerance: Int) -> Text {
  if verdict == :flat_out {
    return "Most laps take it without lifting, so there’s nothing here for a player to get right."
  }

  if farthest_quick_pair(lines, tolerance) is some(pair) {
    names = lines.filter(line => is_quick(line, lines, tolerance)).map(line => line.name.text())
    listed = "{names[..names.size - 1].join(", ")} and {names[names.size - 1]}"
    quick = "{listed} are within {seconds(tolerance)} s of each other, counting the straight that follows."
    meters = tenths_down(pair.meters)
    if verdict == :one_line {
      return "{quick} They’re really one way through, {meters} m apart at their farthest."
    }

    if names.size == 2 { return "{quick} They get {meters} m apart." }
    (upper, lower) = (lines[pair.upper].name.text(), lines[pair.lower].name.text())
    return "{quick} {upper} and {lower} are the farthest apart, at {meters} m."
  }

  match lines {
    [] => "No line was driven often enough to judge."
    [_] => "Only one line was driven often enough to judge."
    [best, next, ..] => "{best.name.text()} beats every other line by at least {seconds(next.ms - best.ms)} s, counting the straight that follows."
  }
}
