import ./blueprint { tidied }
import ./samples { box, box_text }

expect write(box()) == box_text and read(box_text) == box()

test "a circuit comes back unchanged from its text" (drawn: Blueprint) {
  blueprint = Blueprint { ..drawn, name: tidied(drawn.name) }
  expect read(write(blueprint)) == blueprint
}

test "a name can look like any other line" {
  blueprint = Blueprint { ..box(), name: each("name", "width 12", "1 2 3 4", "Über 🏁", "") }
  expect read(write(blueprint)) == blueprint
}

test "blank lines and extra spaces don't matter" {
  loose = "\n \n" + box_text.replace(" ", " \t\u{a0} ").replace("\n", " \r\n\r\n  ") + "\n\n"
  expect read(loose) == box()
  expect read(box_text.replace("Box", "Big   Box ")).name == "Big Box"
}

test "the first bad line is named" {
  (good, bad, number, wanted) = each(
    ("250 60", "250 sixty", 5, Wanted.point),
    ("600 250 60 0", "\n\n600 250 60", 7, Wanted.point),
    ("60 10", "60 10 0", 4, Wanted.point),
    ("60 10", "60.5 10", 4, Wanted.point),
    ("60 10", "99999999999999999999 10", 4, Wanted.point),
    ("0 0 60 0", "width 12", 7, Wanted.point),
    ("name Box", "Box", 1, Wanted.name),
    ("width 14\n", "", 2, Wanted.width),
    ("300", "300 m", 3, Wanted.start),
  )

  expect read(box_text.replace(good, bad)) fails BadLine { number, wanted }
}

expect read("") fails BadLine { number: 1, wanted: :name }
expect read("\nname Box\nwidth 14\n\n") fails BadLine { number: 4, wanted: :start }
