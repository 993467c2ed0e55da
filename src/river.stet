// The river's channel, and the border that it makes.
import ./grid { Cell, Row, width }

// Quibble is north of the river, and Cavil is south of it.
pub table Kingdom | title: Str {
  quibble         | "Quibble"
  cavil           | "Cavil"
}

// `course` lists the channel's cells, from upstream to downstream.
pub type River { pub readonly course: List<Cell> }
  claim is_channel(@course)

// A channel runs from the west edge to the east edge with no gap. It never meets or runs alongside
// itself, so it has no forks or islands.
pub spec fn is_channel(course: [Cell]) -> Bool {
  course.size > 0
    and course[0].x == 0
    and course[course.size - 1].x == width - 1
    and (every i in 1..course.size { course[i - 1].touches(course[i]) })
    and every j in 0..course.size {
      every i in 0..j - 1 { course[i] != course[j] and not course[i].touches(course[j]) }
    }
}

// Returns none unless these cells make a channel.
pub fn River.of(course: [Cell]) -> River? {
  claim (result is not none) == is_channel(course)
  claim if result is some(river) { river.course == course }

  if course.is_empty() or course[0].x != 0 or course[course.size - 1].x != width - 1 { return none }
  for j in 1..course.size {
    if not course[j - 1].touches(course[j]) { return none }
    for i in 0..j - 1 {
      if course[i] == course[j] or course[i].touches(course[j]) { return none }
    }
  }

  River { course }
}

pub fn River.straight(y: Row) -> River {
  River { course: List.filled_by(width, x => Cell { x, y }) }
}

pub fn River.covers(self, cell: Cell) -> Bool { @course.has(cell) }

// Returns none for a cell of the channel, since the border runs down its middle.
pub fn River.kingdom_at(self, cell: Cell) -> Kingdom? {
  claim (result is none) == @course.has(cell)

  if @covers(cell) { return none }

  // Look due north along the cell's east side. Each time that the river crosses that line, the
  // kingdom changes. In the last column, it crosses as it leaves the map.
  mouth = @course[@course.size - 1]
  var is_south = cell.x == mouth.x and mouth.y < cell.y
  for i in 1..@course.size {
    if crosses_north_of(cell, @course[i - 1], @course[i]) { is_south = not is_south }
  }

  if is_south { :cavil } else { :quibble }
}

fn crosses_north_of(cell: Cell, from: Cell, to: Cell) -> Bool {
  from.y < cell.y and (from.x <= cell.x) != (to.x <= cell.x)
}
