// How hard the river swings toward each of its banks.
import ./erosion { Bend, max_bend, min_bend }
import ./grid { Cell }
import ./river { River }

// A bend is measured between the points this many cells up and down the channel.
const reach = 3

// Water hits the bank a little after it has turned, which makes loops creep downstream.
const lag = 1

// Returns none unless the cell is a bank, which is a dry cell that meets the channel at a side or
// a corner. A bank that meets several of the channel's cells gets the hardest of their swings.
pub fn bend_at(river: River, cell: Cell) -> Bend? {
  if river.covers(cell) { return none }

  var hardest: Int? = none
  for index, water in river.course {
    (dx, dy) = (cell.x - water.x, cell.y - water.y)
    if dx.abs() > 1 or dy.abs() > 1 { continue }

    // A corner counts only where the bank doesn't meet that stretch of the channel at a side.
    is_corner = dx != 0 and dy != 0
    if is_corner
        and (river.covers(Cell { ..cell, x: water.x })
          or river.covers(Cell { ..cell, y: water.y })) {
      continue
    }

    (swing_x, swing_y) = swing(river, index - lag)
    toward = swing_x * dx + swing_y * dy
    bend = if is_corner { toward * 3 / 4 } else { toward }
    hardest = max(hardest else bend, bend)
  }

  (try hardest).clamp(min_bend, max_bend)
}

// Points to the outside of the bend at this index, and is longer the sharper that is.
fn swing(river: River, index: Int) -> (Int, Int) {
  (x, y) = point_at(river, index)
  (up_x, up_y) = point_at(river, index - reach)
  (down_x, down_y) = point_at(river, index + reach)
  (2 * x - up_x - down_x, 2 * y - up_y - down_y)
}

// Beyond the map, the river is taken to run straight from west to east.
fn point_at(river: River, index: Int) -> (Int, Int) {
  nearest = index.clamp(0, river.course.size - 1)
  cell = river.course[nearest]
  (cell.x + index - nearest, cell.y)
}
