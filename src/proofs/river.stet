// The lemmas behind the rules about the border.
part of river

proof fn same_column(course: [Cell], a: Cell, b: Cell, steps: Int) {
  require is_channel(course), 0 <= steps < course.size
  require a.x == b.x, a.touches(b), not course.has(a), not course.has(b)
  claim crosses_oddly(course, a, steps) == crosses_oddly(course, b, steps)

  if steps > 0 { same_column(course, a, b, steps - 1) }
}

// The two lines enclose the cells that are due north of `east`, and the river has to cross one of
// the lines to get in or out.
proof fn same_row(course: [Cell], west: Cell, east: Cell, steps: Int) {
  require is_channel(course), 0 <= steps < course.size
  require east.x == west.x + 1, east.y == west.y, not course.has(east)
  claim (crosses_oddly(course, west, steps) != crosses_oddly(course, east, steps))
    == (course[steps].x == east.x and course[steps].y < east.y)

  if steps > 0 { same_row(course, west, east, steps - 1) }
}

proof fn north_edge(course: [Cell], cell: Cell, steps: Int) {
  require cell.y == 0, 0 <= steps < course.size
  claim not crosses_oddly(course, cell, steps)

  if steps > 0 { north_edge(course, cell, steps - 1) }
}

proof fn south_edge(course: [Cell], cell: Cell, steps: Int) {
  require is_channel(course), 0 <= steps < course.size
  require cell.y == height - 1, not course.has(cell)
  claim crosses_oddly(course, cell, steps) == (course[steps].x > cell.x)

  if steps > 0 { south_edge(course, cell, steps - 1) }
}
