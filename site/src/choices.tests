// Test days on which a corner's equally quick lines may or may not be different ways through.
import ./reading { study_on }

test "one way through isn't a real choice, though its laps are split into two lines" {
  (day, number) = each((30, 5), (18, 6))
  turn = study_on(:meadow, day).turns[number - 1]
  expect turn.lines[1].ms - turn.lines[0].ms <= 150
  expect turn.verdict(150) == :one_line
}
