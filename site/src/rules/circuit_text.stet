// A circuit as text: a line each for its name, width and start, and then one for each point.
import unicode
import ./blueprint { Anchor, Blueprint }

// What a line should have had.
pub type Wanted = name | width | start | point

// Lines are counted from 1, with the blank ones.
pub data BadLine { number: Int, wanted: Wanted }

pub fn write(blueprint: Blueprint) -> Text {
  points = blueprint.points.map(it => "\n{it.x} {it.y} {it.radius} {it.banking}").join("")
  "name {blueprint.name}\nwidth {blueprint.width}\nstart {blueprint.start}{points}"
}

// What's read may still break a limit.
pub fn read(text: Str) -> Blueprint fails BadLine {
  var blueprint = Blueprint { name: "", width: 0, start: 0, points: [] }
  var wanted = Wanted.name, last_read = 0
  for i, line in text.lines() {
    words = unicode.words(line)
    if words.is_empty() { continue }
    wanted = read_line(edit blueprint, words, wanted) else fail BadLine { number: i + 1, wanted }
    last_read = i + 1
  }

  if wanted != :point { fail BadLine { number: last_read + 1, wanted } }
  blueprint
}

// Returns what the next line should have, or none if this one is bad.
fn read_line(edit blueprint: Blueprint, words: [Str], wanted: Wanted) -> Wanted? {
  match (wanted, words) {
    (:name, ["name", ..]) => {
      blueprint.name = words[1..].join(" ")
      Wanted.width
    }
    (:width, ["width", width]) => {
      blueprint.width = try width.to_int()
      Wanted.start
    }
    (:start, ["start", start]) => {
      blueprint.start = try start.to_int()
      Wanted.point
    }
    (:point, [x, y, radius, banking]) => {
      blueprint.points.push(Anchor {
        x: try x.to_int(),
        y: try y.to_int(),
        radius: try radius.to_int(),
        banking: try banking.to_int(),
      })

      Wanted.point
    }
    else => none
  }
}
