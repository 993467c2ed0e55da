import ./fixtures { course_of, looped_river }

test "a straight river has no bend, right up to the edges" {
  expect bend_at(River.straight(9), Cell { x: each(0, 12, 25), y: each(8, 10) }) == 0
}

test "only the cells beside the channel are banks" {
  expect bend_at(River.straight(9), Cell { x: 5, y: each(7, 9, 11) }) is none
}

test "the river swings toward the outside of a loop, and away from the inside" {
  river = looped_river()
  expect bend_at(river, Cell { x: 8, y: 13 }) == 3
  expect bend_at(river, Cell { x: 14, y: 11 }) == 3
  expect bend_at(river, Cell { x: 6, y: 13 }) == 3  // At a corner, three quarters of 4.
  expect bend_at(river, Cell { x: 8, y: 11 }) == -2
}

// Some rows of the map, with # for the channel and a figure for each bank.
fn chart(river: River, top: Int, bottom: Int) -> Text {
  var rows = List<Text>()
  for y in top..=bottom {
    var row = "|"
    for x in 0..width {
      cell = Cell { x, y }
      mark = if river.covers(cell) { "#" } else { "." }
      row.add((bend_at(river, cell).map(bend => "{bend}") else Text(mark)).pad_start(3))
    }

    rows.push(row)
  }

  rows.join("\n")
}

// The figures were worked out from NOTES.md, and not by running this code.
test "every bank of a river that turns at both edges, and meets itself at a corner" {
  course = course_of(10, "eneneesswsseeeeeennnwnnneeseeeeeeeeeessswsseeeeenne")
  expect chart(River.of(course) else panic("that isn't a channel"), 5, 13) == """
    |  .  .  .  .  .  .  .  3  1  4  3  1  .  .  .  .  .  .  .  .  .  .  .  .  .  .
    |  .  .  .  .  .  .  .  3  #  #  # -1 -1 -1  0  0  0  0  0  1  2  3  .  .  .  .
    |  .  0  0  3  3  3  .  2  #  0  #  #  #  #  #  #  #  #  #  #  #  2  .  .  .  .
    | -2  0  #  #  #  1  .  1  #  0  1  1  1  1  0  0  0  0  0 -1  #  3  .  .  .  .
    | -1  #  #  0  #  3  . -1  #  #  2  .  .  .  .  .  .  . -1 -1  #  3  .  0  0  2
    |  #  #  1  #  #  3  . -1 -1  #  3  .  .  .  .  .  .  . -1  #  #  2  .  0  #  #
    |  1  1  2  # -1  1 -1  0 -1  #  3  .  .  .  .  .  .  .  2  #  0  1 -1 -1  #  2
    |  .  .  3  #  #  #  #  #  #  #  2  .  .  .  .  .  .  .  3  #  #  #  #  #  #  2
    |  .  .  3  1  2  2  1  0  1  2  3  .  .  .  .  .  .  .  3  1  2  2  1  1  2  3
    """
}
