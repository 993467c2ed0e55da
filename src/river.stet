// The river's channel, and the border that it makes.
part proofs/river

import ./grid { Cell, Row, height, width }

// Quibble is north of the river, and Cavil is south of it.
pub table Kingdom | title: Str {
  quibble         | "Quibble"
  cavil           | "Cavil"
}

pub fn Kingdom.other(self) -> Kingdom {
  if self == :quibble { :cavil } else { :quibble }
}

// `course` lists the channel's cells, from upstream to downstream.
pub type River { pub readonly course: List<Cell> }
  claim is_channel(@course)

// A channel runs from the west edge to the east edge with no gap. It never meets or runs alongside
// itself, so it has no forks or islands.
pub spec fn is_channel(course: [Cell]) -> Bool {
  course.size > 0
    and course[0].x == 0
    and course[course.size - 1].x == width - 1
    and (every i in 1..course.size { course[i - 1].touches(course[i]) })
    and every j in 0..course.size {
      every i in 0..j - 1 { course[i] != course[j] and not course[i].touches(course[j]) }
    }
}

// Returns none unless these cells make a channel.
pub fn River.of(course: [Cell]) -> River? {
  claim (result is not none) == is_channel(course)
  claim if result is some(river) { river.course == course }

  if course.is_empty() or course[0].x != 0 or course[course.size - 1].x != width - 1 { return none }
  for j in 1..course.size {
    if not course[j - 1].touches(course[j]) { return none }
    for i in 0..j - 1 {
      if course[i] == course[j] or course[i].touches(course[j]) { return none }
    }
  }

  River { course }
}

pub fn River.straight(y: Row) -> River {
  River { course: List.filled_by(width, x => Cell { x, y }) }
}

pub fn River.covers(self, cell: Cell) -> Bool { @course.has(cell) }

// Returns none for a cell of the channel, since the border runs down its middle.
pub fn River.kingdom_at(self, cell: Cell) -> Kingdom? {
  claim (result is none) == @course.has(cell)
  claim if result is some(kingdom) { (kingdom == :cavil) == lies_south(@course, cell) }

  if @covers(cell) { return none }

  // Look due north along the cell's east side. Each time that the river crosses that line, the
  // kingdom changes. In the last column, it crosses as it leaves the map.
  mouth = @course[@course.size - 1]
  var is_south = cell.x == mouth.x and mouth.y < cell.y
  for i in 1..@course.size {
    invariant is_south == (leaves_north_of(@course, cell) != crosses_oddly(@course, cell, i - 1))

    if crosses_north_of(cell, @course[i - 1], @course[i]) { is_south = not is_south }
  }

  if is_south { :cavil } else { :quibble }
}

fn crosses_north_of(cell: Cell, from: Cell, to: Cell) -> Bool {
  from.y < cell.y and (from.x <= cell.x) != (to.x <= cell.x)
}

// Whether the first `steps` steps of the course cross the line north of `cell` an odd number of
// times.
spec fn crosses_oddly(course: [Cell], cell: Cell, steps: Int) -> Bool {
  if steps <= 0 or steps >= course.size { return false }
  crosses_oddly(course, cell, steps - 1) != crosses_north_of(cell, course[steps - 1], course[steps])
}

spec fn leaves_north_of(course: [Cell], cell: Cell) -> Bool {
  course.last() is some(mouth) and mouth.x == cell.x and mouth.y < cell.y
}

spec fn lies_south(course: [Cell], cell: Cell) -> Bool {
  leaves_north_of(course, cell) != crosses_oddly(course, cell, course.size - 1)
}

// Nobody can walk from one kingdom into the other on dry ground.
pub proof fn dry_neighbors_share_a_kingdom(river: River, a: Cell, b: Cell) {
  require a.touches(b), not river.covers(a), not river.covers(b)
  claim river.kingdom_at(a) == river.kingdom_at(b)

  steps = river.course.size - 1
  if a.x == b.x {
    same_column(river.course, a, b, steps)
  } else if a.x < b.x {
    same_row(river.course, a, b, steps)
  } else {
    same_row(river.course, b, a, steps)
  }
}

// Both kingdoms are always there: Quibble has the north edge, and Cavil has the south edge.
pub proof fn each_kingdom_has_its_edge(river: River, cell: Cell) {
  require not river.covers(cell)
  claim if cell.y == 0 { river.kingdom_at(cell) == :quibble }
  claim if cell.y == height - 1 { river.kingdom_at(cell) == :cavil }

  if cell.y == 0 { north_edge(river.course, cell, river.course.size - 1) }
  if cell.y == height - 1 { south_edge(river.course, cell, river.course.size - 1) }
}
