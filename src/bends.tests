import ./fixtures { looped_river }

test "a straight river has no bend, right up to the edges" {
  expect bend_at(River.straight(9), Cell { x: each(0, 12, 25), y: each(8, 10) }) == 0
}

test "only the cells beside the channel are banks" {
  expect bend_at(River.straight(9), Cell { x: 5, y: each(7, 9, 11) }) is none
}

test "the river swings toward the outside of a loop, and away from the inside" {
  river = looped_river()
  expect bend_at(river, Cell { x: 8, y: 13 }) == 3
  expect bend_at(river, Cell { x: 14, y: 11 }) == 3
  expect bend_at(river, Cell { x: 6, y: 13 }) == 3  // At a corner, three quarters of 4.
  expect bend_at(river, Cell { x: 8, y: 11 }) == -2
}
