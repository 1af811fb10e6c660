// Says in words what's wrong with a circuit.
import ../rules/blueprint { Blueprint }
import ../rules/circuit_text { BadLine }
import ../rules/draft { Figure }
import ../rules/limits { Fault, Limit, start_margin, start_room }
import ../rules/limits

pub fn words_for(fault: Fault, blueprint: Blueprint) -> Text {
  points = fault.points(blueprint).map(i => "{i + 1}").join(" and ")
  match fault {
    :name_length => "The name needs {range(limits.name_limit)} characters."
    :name_taken => "Another circuit is called “{blueprint.name}”."
    :width => "The width has to be {range(limits.width_limit)} m."
    :point_count =>
      "There have to be {range(limits.count_limit)} points, and not {blueprint.points.size}."
    :place(_) =>
      "Point {points}’s x and y have to be within ±{limits.place_limit.most.with_commas()}."
    :radius(_) => "Point {points}’s radius has to be {range(limits.radius_limit)} m."
    :banking(_) => "Point {points}’s banking has to be {range(limits.banking_limit)}°."
    :same_place(_) => "Points {points} are in the same place."
    :overlap(_) => "The bends at points {points} overlap. Tighten one, or move them apart."
    :start_line => "The start line has to be on its straight, at least {start_margin} m from the bends at points {points}. {start_advice(blueprint)}"
    :lap_length(meters) => {
      how = if meters > limits.lap_limit.most { "long" } else { "short" }
      "The lap is too {how}, at {meters.with_commas()} m. It has to be {range(limits.lap_limit)} m."
    }
    :no_corner => "The lap has no corner. Some bend has to turn by at least 12°."
  }
}

fn range(limit: Limit) -> Text { "{limit.least.with_commas()} to {limit.most.with_commas()}" }

fn start_advice(blueprint: Blueprint) -> Text {
  (nearest, farthest) = start_room(blueprint)
  room = Limit { least: nearest.ceil().to_int_clamped(), most: farthest.floor().to_int_clamped() }
  if room.least > room.most { return "That straight is too short." }
  "The start can be {room.least} to {room.most} m."
}

pub fn words_for_line(line: BadLine) -> Text {
  wanted = match line.wanted {
    :name => "“name” and then the name"
    :width => "“width” and then a whole number"
    :start => "“start” and then a whole number"
    :point => "four whole numbers: x, y, radius and banking"
  }

  "Line {line.number} of the text can’t be read. It should have {wanted}."
}

pub fn words_for_mistyped(figure: Figure) -> Text {
  what = match figure {
    :width => "The width"
    :start => "The start"
    :of_point(point, part) => "Point {point + 1}’s {part.title}"
  }

  "{what} has to be a whole number."
}
