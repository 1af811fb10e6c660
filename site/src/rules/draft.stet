// A circuit that's being edited. Its drawing, its fields and its text follow each other.
import ./blueprint { Anchor, Blueprint, tidied }
import ./circuit_text { BadLine }
import ./circuit_text
import ./limits { radius_limit }

pub table Part | title: Str {
  x            | "x"
  y            | "y"
  radius       | "radius"
  banking      | "banking"
}

pub type Figure = width | start | of_point(point: Int, part: Part)

pub fn Figure.point(self) -> Int? {
  if self is :of_point(point, _) { point } else { none }
}

pub type Draft {
  // This is what's drawn. Nothing that can't be read gets into it.
  pub readonly blueprint: Blueprint,
  // The text, the name and the figures as they were typed, which may be halfway to what's meant.
  pub readonly text: Text,
  pub readonly name: Text,
  typed: Map<Figure, Text> = Map(),
}

pub fn Draft.new(blueprint: Blueprint) -> Draft {
  claim identical(result.blueprint, blueprint)

  Draft { blueprint, text: circuit_text.write(blueprint), name: blueprint.name }
}

pub fn Draft.type_text(edit self, text: Str) {
  @text = text
  blueprint = circuit_text.read(text) catch _ { return }
  self = Draft { ..Draft(blueprint), text }
}

pub fn Draft.bad_line(self) -> BadLine? {
  _ = circuit_text.read(@text) catch bad { return bad }
  none
}

pub fn Draft.type_name(edit self, name: Str) {
  @name = name
  @blueprint.name = tidied(name)
  @text = circuit_text.write(@blueprint)
}

// What a figure's field has in it.
pub fn Draft.entry(self, figure: Figure) -> Text {
  if @typed.get(figure) is some(entry) { return entry }
  match figure {
    :width => "{@blueprint.width}"
    :start => "{@blueprint.start}"
    :of_point(point, :x) => "{@blueprint.points[point].x}"
    :of_point(point, :y) => "{@blueprint.points[point].y}"
    :of_point(point, :radius) => "{@blueprint.points[point].radius}"
    :of_point(point, :banking) => "{@blueprint.points[point].banking}"
  }
}

pub fn Draft.type_figure(edit self, figure: Figure, entry: Str) {
  @typed[figure] = entry
  number = number_in(entry) else return
  match figure {
    :width => @blueprint.width = number
    :start => @blueprint.start = number
    :of_point(point, :x) => @blueprint.points[point].x = number
    :of_point(point, :y) => @blueprint.points[point].y = number
    :of_point(point, :radius) => @blueprint.points[point].radius = number
    :of_point(point, :banking) => @blueprint.points[point].banking = number
  }

  @text = circuit_text.write(@blueprint)
}

fn number_in(entry: Str) -> Int? { entry.trim().to_int() }

// The figures whose fields don't have a whole number.
pub fn Draft.mistyped(self) -> List<Figure> {
  @typed.keys().filter(figure => number_in(@entry(figure)) is none)
}

pub fn Draft.move_point(edit self, point: Int, x: Int, y: Int) {
  require 0 <= point < @blueprint.points.size
  spec before = old @blueprint.points
  claim @blueprint.points
    == before[..point] + [Anchor { ..before[point], x, y }] + before[point + 1..]

  var moved = copy @blueprint
  moved.points[point].x = x
  moved.points[point].y = y
  self = Draft(moved)
}

pub fn Draft.remove_point(edit self, point: Int) {
  require 0 <= point < @blueprint.points.size
  spec before = old @blueprint.points
  claim @blueprint.points == before[..point] + before[point + 1..]

  var fewer = copy @blueprint
  fewer.points.remove(point)
  self = Draft(fewer)
}

// The new point is on the road as it is, has no banking, and has the tightest bend.
pub fn Draft.add_point(edit self, side: Int) {
  require 0 <= side < @blueprint.points.size
  spec before = old @blueprint.points
  claim @blueprint.points == before[..side + 1] + [@blueprint.points[side + 1]] + before[side + 1..]
  claim @blueprint.points[side + 1].banking == 0

  var more = copy @blueprint
  meters = room_on(more, side)
  at = more.along_side(side, F64(meters))

  // The start line is measured from the last point, and stays where it was.
  if side == more.points.size - 1 and meters < more.start { more.start -= meters }
  (x, y) = (at.x.round().to_int_clamped(), at.y.round().to_int_clamped())
  more.points.insert(side + 1, Anchor { x, y, radius: radius_limit.least, banking: 0 })
  self = Draft(more)
}

// How far along a side a new point goes. That's halfway down its straight, or to the start line.
pub fn room_on(blueprint: Blueprint, side: Int) -> Int {
  (from, to) = blueprint.straight(side)
  (start, length) = (F64(blueprint.start), blueprint.side(side).length())
  middle = if not (0.0 <= from <= to <= length) {
    length / 2.0
  } else if side == blueprint.points.size - 1 and from < start < to {
    (from + start) / 2.0
  } else {
    (from + to) / 2.0
  }

  middle.round().to_int_clamped()
}
