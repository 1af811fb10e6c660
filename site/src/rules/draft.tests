import ./corner_points { driven_banking }
import ./limits { review }
import ./samples { box, box_text, box_with }

test "text that can't be read leaves the drawing alone, until it's mended or written over" {
  var draft = Draft(box())
  draft.type_text(box_text.replace("600 250 60", "600 250 sixty").replace("14", "12"))
  expect draft.blueprint == box() and draft.bad_line()?.number == 5
  draft.type_text(draft.text.replace("sixty", " 61"))
  expect draft.blueprint == Blueprint { ..box_with(60, 61), width: 12 }
  expect draft.bad_line() is none and draft.text.contains("250  61")
}

test "a field keeps what's typed, and only a whole number gets into the drawing" {
  var draft = Draft(box())
  draft.type_figure(:of_point(1, :y), "-")
  draft.type_figure(:start, "0300 ")
  draft.type_name(" Big  Box ")
  expect draft.mistyped() == [:of_point(1, :y)]
  expect (draft.entry(:of_point(1, :y)), draft.entry(:start)) == ("-", "0300 ")
  expect draft.name == " Big  Box " and draft.text == box_text.replace("Box", "Big Box")
  draft.type_figure(:of_point(1, :y), "-250")
  expect draft.mistyped() == [] and draft.blueprint.points[1].y == -250
}

test "a new point on any side leaves the road and the start line where they were" {
  side = each(0..4)
  var draft = Draft(box())
  draft.add_point(side)
  added = draft.blueprint.points[side + 1]
  expect (added.x, added.y) == [(600, 125), (300, 250), (0, 125), (180, 0)][side]
  expect draft.blueprint.start_line() == box().start_line()
  expect review(draft.blueprint, []) == review(box(), [])
  expect driven_banking(draft.blueprint) == [10, 0, 0, 0]
}

type Step =
  | name(Text)
  | figure(Figure, Int)
  | scribble(Figure, Text)
  | paste(Blueprint)
  | move(u8, Int, Int)
  | add(u8)
  | remove(u8)

fn within(figure: Figure, count: Int) -> Figure {
  if figure is :of_point(point, part) { :of_point(point.floor_mod(count), part) } else { figure }
}

test "the text and the drawing agree after any edits" (steps: [Step]) {
  var draft = Draft(box())
  for step in steps {
    count = draft.blueprint.points.size
    if count == 0 { break }
    match step {
      :name(name) => draft.type_name(name)
      :figure(figure, number) => {
        draft.type_figure(within(figure, count), "{number}")
        expect Draft(draft.blueprint).entry(within(figure, count)) == "{number}"
      }
      :scribble(figure, entry) => draft.type_figure(within(figure, count), entry)
      :paste(blueprint) => {
        draft.type_text(circuit_text.write(Blueprint { ..blueprint, name: tidied(blueprint.name) }))
      }
      :move(point, x, y) => draft.move_point(Int(point) % count, x, y)
      :add(side) => draft.add_point(Int(side) % count)
      :remove(point) => draft.remove_point(Int(point) % count)
    }

    expect circuit_text.read(draft.text) == draft.blueprint
    expect tidied(draft.name) == draft.blueprint.name
  }
}
