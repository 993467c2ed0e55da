// The lemmas behind the rules about the border.
part of river

// The border doesn't enter a dry cell, so all four of its corners are on the same side.
proof fn dry_corners(course: [Cell], cell: Cell) {
  require is_channel(course), not course.has(cell)
  claim every side: Direction { is_undivided(course, cell, side) }

  along_row(course, cell.x, cell.y, course.size - 1)
  along_column(course, cell.x, cell.y, course.size - 1)
}

// The river has Quibble on its left as it enters the map. In each cell it only divides the sides
// that it comes in and goes out by, so it goes out with Quibble still on its left.
proof fn divides_all_along(course: [Cell], index: Int) {
  require is_channel(course), 0 <= index < course.size
  claim corners(course, course[index], opposite(heading(course, index))) == (true, false)

  if index > 0 {
    divides_all_along(course, index - 1)
    wet_corners(course, index - 1, :north)
    wet_corners(course, index - 1, :east)
    wet_corners(course, index - 1, :south)
    wet_corners(course, index - 1, :west)

    // That's the same side, seen from the cell upstream.
    prove corners(course, course[index - 1], heading(course, index)) == (false, true)
  }
}

// Since the channel never runs alongside itself, it crosses only two sides of each of its cells.
proof fn wet_corners(course: [Cell], index: Int, side: Direction) {
  require is_channel(course), 0 <= index < course.size

  spec is_crossed = side == opposite(heading(course, index)) or side == heading(course, index + 1)
  claim is_crossed or is_undivided(course, course[index], side)

  cell = course[index]
  if not is_crossed {
    match side {
      :north => along_row(course, cell.x, cell.y, course.size - 1)
      :east => along_column(course, cell.x, cell.y, course.size - 1)
      :south => along_row(course, cell.x, cell.y + 1, course.size - 1)
      :west => along_column(course, cell.x - 1, cell.y, course.size - 1)
    }
  }
}

// Whether the left and the right corner are on Cavil's side, for someone in the cell who faces
// `side`.
spec fn corners(course: [Cell], cell: Cell, side: Direction) -> (Bool, Bool) {
  northwest = lies_south(course, cell.x - 1, cell.y)
  northeast = lies_south(course, cell.x, cell.y)
  southeast = lies_south(course, cell.x, cell.y + 1)
  southwest = lies_south(course, cell.x - 1, cell.y + 1)
  match side {
    :north => (northwest, northeast)
    :east => (northeast, southeast)
    :south => (southeast, southwest)
    :west => (southwest, northwest)
  }
}

spec fn is_undivided(course: [Cell], cell: Cell, side: Direction) -> Bool {
  (left, right) = corners(course, cell, side)
  left == right
}

spec fn opposite(direction: Direction) -> Direction {
  match direction {
    :north => :south
    :east => :west
    :south => :north
    :west => :east
  }
}

// Going down the east side of (x, y), where the river doesn't cross it.
proof fn along_column(course: [Cell], x: Int, y: Int, steps: Int) {
  require 0 <= steps < course.size
  require every i in 1..course.size {
    course[i - 1].y != y or (course[i - 1].x <= x) == (course[i].x <= x)
  }

  claim crosses_oddly(course, x, y, steps) == crosses_oddly(course, x, y + 1, steps)

  if steps > 0 { along_column(course, x, y, steps - 1) }
}

// Going along the north side of (x, y), where the river doesn't cross it. The lines north from its
// two ends enclose a strip, and the river has to cross one of them to get in or out.
proof fn along_row(course: [Cell], x: Int, y: Int, steps: Int) {
  require is_channel(course), 0 <= steps < course.size
  require every i in 1..course.size {
    course[i - 1].x != x or (course[i - 1].y < y) == (course[i].y < y)
  }

  claim (crosses_oddly(course, x - 1, y, steps) != crosses_oddly(course, x, y, steps))
    == ((course[0].x == x and course[0].y < y) != (course[steps].x == x and course[steps].y < y))

  if steps > 0 { along_row(course, x, y, steps - 1) }
}

proof fn edges(course: [Cell], x: Int, steps: Int) {
  require is_channel(course), 0 <= steps < course.size, x >= 0
  claim not crosses_oddly(course, x, 0, steps)
  claim crosses_oddly(course, x, height, steps) == (course[steps].x > x)

  if steps > 0 { edges(course, x, steps - 1) }
}
