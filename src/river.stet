// The river's channel, and the border that it makes.
part proofs/river

import bytes { Bytes }
import ./grid { Cell, Direction, Row, height, width }

// Quibble is north of the river, and Cavil is south of it.
pub table Kingdom | title: Str {
  quibble         | "Quibble"
  cavil           | "Cavil"
}

pub fn Kingdom.other(self) -> Kingdom {
  if self == :quibble { :cavil } else { :quibble }
}

// `course` lists the channel's cells, from upstream to downstream.
pub type River { pub readonly course: List<Cell> }
  claim is_channel(@course)

pub River is Bytes

// A channel runs from the west edge to the east edge with no gap. It never crosses or runs
// alongside itself, so it has no forks. It may meet itself at a corner, and the land that it shuts
// in there can only be reached by wading.
pub spec fn is_channel(course: [Cell]) -> Bool {
  course.size > 0
    and course[0].x == 0
    and course[course.size - 1].x == width - 1
    and (every i in 1..course.size { course[i - 1].touches(course[i]) })
    and every j in 0..course.size {
      every i in 0..j - 1 { course[i] != course[j] and not course[i].touches(course[j]) }
    }
}

// Returns none unless these cells make a channel.
pub fn River.of(course: [Cell]) -> River? {
  claim (result is not none) == is_channel(course)
  claim if result is some(river) { river.course == course }

  if course.is_empty() or course[0].x != 0 or course[course.size - 1].x != width - 1 { return none }
  for j in 1..course.size {
    if not course[j - 1].touches(course[j]) { return none }
    for i in 0..j - 1 {
      if course[i] == course[j] or course[i].touches(course[j]) { return none }
    }
  }

  River { course }
}

pub fn River.straight(y: Row) -> River {
  River { course: List.filled_by(width, x => Cell { x, y }) }
}

pub fn River.covers(self, cell: Cell) -> Bool { @course.has(cell) }

// Returns none for a cell of the channel, since the border runs down its middle.
pub fn River.kingdom_at(self, cell: Cell) -> Kingdom? {
  claim (result is none) == @course.has(cell)
  claim if result is some(kingdom) { (kingdom == :cavil) == lies_south(@course, cell.x, cell.y) }

  if @covers(cell) { return none }

  // Look due north along the cell's east side. Each time that the river crosses that line, the
  // kingdom changes. In the last column, it crosses as it leaves the map.
  mouth = @course[@course.size - 1]
  var is_south = cell.x == mouth.x and mouth.y < cell.y
  for i in 1..@course.size {
    invariant is_south
      == (ends_north_of(@course, cell.x, cell.y) != crosses_oddly(@course, cell.x, cell.y, i - 1))

    if crosses_north_of(cell, @course[i - 1], @course[i]) { is_south = not is_south }
  }

  if is_south { :cavil } else { :quibble }
}

fn crosses_north_of(cell: Cell, from: Cell, to: Cell) -> Bool {
  from.y < cell.y and (from.x <= cell.x) != (to.x <= cell.x)
}

// Whether the northeast corner of the cell at (x, y) is on Cavil's side. The border runs through
// the middles of cells, so every corner is on one side of it. Those on the west edge have an x
// of -1.
spec fn lies_south(course: [Cell], x: Int, y: Int) -> Bool {
  ends_north_of(course, x, y) != crosses_oddly(course, x, y, course.size - 1)
}

// Whether the river enters or leaves the map due north of this corner.
spec fn ends_north_of(course: [Cell], x: Int, y: Int) -> Bool {
  course.size > 0
    and ((x == -1 and course[0].y < y) or (x == width - 1 and course[course.size - 1].y < y))
}

// Whether an odd number of the course's first `steps` steps pass due north of this corner.
spec fn crosses_oddly(course: [Cell], x: Int, y: Int, steps: Int) -> Bool {
  if steps <= 0 or steps >= course.size { return false }
  (from, to) = (course[steps - 1], course[steps])
  crosses_oddly(course, x, y, steps - 1) != (from.y < y and (from.x <= x) != (to.x <= x))
}

// Nobody can walk from one kingdom into the other on dry ground. Cells that only meet at a corner
// count too, so land that the channel shuts in is in the kingdom that it meets there.
pub proof fn dry_neighbors_share_a_kingdom(river: River, a: Cell, b: Cell) {
  require a.meets(b), not river.covers(a), not river.covers(b)
  claim river.kingdom_at(a) == river.kingdom_at(b)

  dry_corners(river.course, a)
  dry_corners(river.course, b)
}

// Both kingdoms are always there: Quibble has the north edge, and Cavil has the south edge.
pub proof fn each_kingdom_has_its_edge(river: River, cell: Cell) {
  require not river.covers(cell)
  claim if cell.y == 0 { river.kingdom_at(cell) == :quibble }
  claim if cell.y == height - 1 { river.kingdom_at(cell) == :cavil }

  dry_corners(river.course, cell)
  edges(river.course, cell.x, river.course.size - 1)
}

// The whole river is the border. However it winds, Quibble is on the left of each step downstream,
// and Cavil is on the right.
pub proof fn each_kingdom_has_its_bank(river: River, step: Int, water: Cell, bank: Cell) {
  require 0 < step < river.course.size, not river.covers(bank)
  require water == river.course[step - 1] or water == river.course[step]

  spec flow = heading(river.course, step)
  spec offset = (bank.x - water.x, bank.y - water.y)
  claim if offset == (flow.dy, -flow.dx) { river.kingdom_at(bank) == :quibble }
  claim if offset == (-flow.dy, flow.dx) { river.kingdom_at(bank) == :cavil }

  divides_all_along(river.course, step)
  dry_corners(river.course, bank)
}

// The way that the river flows into the cell at this index. It enters and leaves the map eastward.
spec fn heading(course: [Cell], index: Int) -> Direction {
  if index <= 0 or index >= course.size { return :east }
  (from, to) = (course[index - 1], course[index])
  if to.x > from.x {
    :east
  } else if to.x < from.x {
    :west
  } else if to.y > from.y {
    :south
  } else {
    :north
  }
}
