// How hard the river swings toward each of its banks.
import ./erosion { Bend, max_bend, min_bend }
import ./grid { Cell, Direction, width }
import ./river { River }

// A bend is measured between the points this many cells up and down the channel.
const reach = 3

// Water hits the bank a little after it has turned, which makes loops creep downstream.
const lag = 1

// Returns none unless the cell is a bank, which is a dry cell that meets the channel at a side or
// a corner. A bank that meets several of the channel's cells gets the hardest of their swings.
pub fn bend_at(river: River, cell: Cell) -> Bend? {
  spec course = river.course
  claim (result is not none) == (not course.has(cell) and any water in course { water.meets(cell) })
  claim if result is some(bend) {
    (any i in 0..course.size {
      bears_on(course, i, cell) and bend == limited(push_on(course, i, cell))
    })
      and every i in 0..course.size {
        if bears_on(course, i, cell) { bend >= limited(push_on(course, i, cell)) }
      }
  }

  if river.covers(cell) { return none }

  var hardest: Int? = none
  for index, water in river.course {
    invariant every i in 0..index {
      if bears_on(course, i, cell) { hardest is some(most) and most >= push_on(course, i, cell) }
    }

    invariant if hardest is some(most) {
      any i in 0..index {
        bears_on(course, i, cell) and most == push_on(course, i, cell)
      }
    }

    (dx, dy) = (cell.x - water.x, cell.y - water.y)
    if dx.abs() > 1 or dy.abs() > 1 { continue }

    // A corner counts only where the bank doesn't meet that stretch of the channel at a side.
    is_corner = dx != 0 and dy != 0
    if is_corner
        and (river.covers(Cell { ..cell, x: water.x })
          or river.covers(Cell { ..cell, y: water.y })) {
      continue
    }

    (swing_x, swing_y) = swing(river, index - lag)
    toward = swing_x * dx + swing_y * dy
    bend = if is_corner { toward * 3 / 4 } else { toward }
    prove bears_on(course, index, cell) and bend == push_on(course, index, cell)
    hardest = max(hardest else bend, bend)
  }

  (try hardest).clamp(min_bend, max_bend)
}

// Points to the outside of the bend at this index, and is longer the sharper that is.
fn swing(river: River, index: Int) -> (Int, Int) {
  (x, y) = point_at(river, index)
  (up_x, up_y) = point_at(river, index - reach)
  (down_x, down_y) = point_at(river, index + reach)
  (2 * x - up_x - down_x, 2 * y - up_y - down_y)
}

// Beyond the map, the river is taken to run straight from west to east.
fn point_at(river: River, index: Int) -> (Int, Int) {
  nearest = index.clamp(0, river.course.size - 1)
  cell = river.course[nearest]
  (cell.x + index - nearest, cell.y)
}

// The rest is the measure as NOTES.md gives it. It shares no figure or helper with the code above.

// Whether the channel's cell at this index counts toward the bank's bend.
spec fn bears_on(course: [Cell], index: Int, bank: Cell) -> Bool {
  water = course.get(index) else return false
  water.touches(bank)
    or (water.meets(bank)
      and not course.has(Cell { x: water.x, y: bank.y })
      and not course.has(Cell { x: bank.x, y: water.y }))
}

spec fn push_on(course: [Cell], index: Int, bank: Cell) -> Int {
  water = course.get(index) else return 0
  east = 2 * x_at(course, index - 1) - x_at(course, index - 4) - x_at(course, index + 2)
  south = 2 * y_at(course, index - 1) - y_at(course, index - 4) - y_at(course, index + 2)
  push = (if bank.x > water.x { east } else if bank.x < water.x { -east } else { 0 })
    + (if bank.y > water.y { south } else if bank.y < water.y { -south } else { 0 })
  if water.touches(bank) { push } else { push * 3 / 4 }
}

spec fn limited(push: Int) -> Int { max(-2, min(push, 4)) }

spec fn x_at(course: [Cell], index: Int) -> Int {
  if index < 0 { return index }
  if index < course.size { course[index].x } else { width + index - course.size }
}

spec fn y_at(course: [Cell], index: Int) -> Int {
  if course.size == 0 { 0 } else { course[max(0, min(index, course.size - 1))].y }
}

// Where the river runs straight, in any direction, it doesn't swing toward either bank.
pub proof fn a_straight_reach_has_no_bend(river: River, bank: Cell, flow: Direction) {
  spec course = river.course

  require every i in 0..course.size {
    if course[i].meets(bank) {
      every k in i - 4..i + 2 {
        x_at(course, k + 1) == x_at(course, k) + flow.dx
          and y_at(course, k + 1) == y_at(course, k) + flow.dy
      }
    }
  }

  claim (bend_at(river, bank) else 0) == 0
}
