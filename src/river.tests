import ./fixtures { course_of, looped_river }

test "a course has to reach from edge to edge without a gap" {
  whole = course_of(5, "e".repeat(25))
  expect River.of(whole) is not none
  expect River.of([]) is none and River.of(whole[1..]) is none and River.of(whole[..25]) is none
  expect River.of(whole[..9] + whole[10..]) is none
}

test "a course can't run alongside itself or double back" {
  expect River.of(course_of(5, "enes" + "e".repeat(23))) is none
  expect River.of(course_of(5, "eewe" + "e".repeat(23))) is none
}

test "land inside a loop belongs to the kingdom at its neck" {
  river = looped_river()
  expect river.kingdom_at(Cell { x: 8, y: 10 }) == :quibble
  expect river.kingdom_at(Cell { x: 8, y: 7 }) == :cavil
  expect river.kingdom_at(Cell { x: 8, y: 13 }) == :cavil
  expect river.kingdom_at(Cell { x: 8, y: 12 }) is none
}

test "the border reaches both edges" {
  x = each(0, 25)
  expect looped_river().kingdom_at(Cell { x, y: 5 }) == :quibble
  expect looped_river().kingdom_at(Cell { x, y: 7 }) == :cavil
}
