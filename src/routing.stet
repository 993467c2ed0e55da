// Where the channel settles, once a flood has spread over the old bed and more ground besides.
must only panic explicitly

import ./grid { Cell, cell_count, height, width }
import ./river { River }

// The river takes the way across the map that has the least drag in all. Freshly scoured ground has
// so little that the river swings out into it, though that's the longer way. A ditch has a little
// more than the silted old bed, so where no bank falls, the river takes one only as a shortcut.
pub table Water | drag: Int {
  scoured       | 1
  old_bed       | 12
  ditch         | 13
}

// What covers each cell at the height of a flood. It's none where the ground stays dry.
pub type Spread = [Water?; cell_count]

// The least drag that's known from each cell to the east edge, counting the cell's own. It's an
// i128 so that adding to it needs no proof against overflow.
type Drags = [i128?; cell_count]

// There's always a channel, since the river could keep its old bed.
pub fn settle(spread: Spread, old_river: River) -> River {
  proved require every cell in old_river.course { spread[cell.index()] is not none }
  claim every cell in result.course { spread[cell.index()] is not none }
  claim terminates

  drags = drags_to_mouth(spread, old_river)
  west_edge = List.filled_by(height, y => Cell { x: 0, y })
  prove west_edge[old_river.course[0].y] == old_river.course[0]
  var at = easiest(drags, west_edge) else never
  var course: List<Cell> = [at]
  while at.x != width - 1 {
    invariant course.size > 0 and course[0].x == 0 and course[course.size - 1] == at
    invariant every i in 0..course.size { drags[course[i].index()] is not none }
    invariant every i in 1..course.size { is_easiest_step(drags, course[i - 1], course[i]) }
    invariant every j in 0..course.size {
      every i in 0..j { drag_at(drags, course[j]) < drag_at(drags, course[i]) }
    }

    decreases drag_at(drags, at)

    prove leads_on(drags, at)
    at = easiest(drags, at.neighbors()) else never
    course.push(at)
  }

  // Each step went to the easiest neighbor, so no cell farther on, which is easier still, can be a
  // neighbor too.
  River.of(course) else never
}

// The first of these cells that has the least drag. Returns none if none of them leads to the
// mouth.
fn easiest(drags: Drags, cells: [Cell]) -> Cell? {
  claim (result is none) == every cell in cells { drags[cell.index()] is none }
  claim if result is some(best) {
    cells.has(best) and drags[best.index()] is not none and every cell in cells {
      drags[cell.index()] is none or drag_at(drags, best) <= drag_at(drags, cell)
    }
  }

  var best: Cell? = none, least: i128 = 0
  for cell in cells {
    invariant if best is some(found) { cells.has(found) and drags[found.index()] == some(least) }

    drag = drags[cell.index()] else continue
    if best is none or drag < least { (best, least) = (cell, drag) }
  }

  best
}

// This is the Bellman-Ford algorithm, with the old bed as its first guess.
fn drags_to_mouth(spread: Spread, old_river: River) -> Drags {
  proved require every cell in old_river.course { spread[cell.index()] is not none }
  claim are_sound(result, spread) and result[old_river.course[0].index()] is not none

  var drags: Drags = [none; cell_count]
  for i, cell in reverse old_river.course {
    invariant i == old_river.course.size or drags[old_river.course[i].index()] is not none

    _ = improve(edit drags, spread, cell)
  }

  for _ in 0..cell_count {
    var has_improved = false
    for index in reverse 0..cell_count {
      if improve(edit drags, spread, Cell.at_index(index)) { has_improved = true }
    }

    if not has_improved { break }
  }

  drags
}

// Returns true if a neighbor gives this cell a better way to the mouth than it had.
fn improve(edit drags: Drags, spread: Spread, cell: Cell) -> Bool {
  proved require are_sound(drags, spread)
  claim are_sound(drags, spread)
  claim every i in 0..cell_count {
    if (old drags)[i] is not none { drags[i] is not none }
  }

  claim if spread[cell.index()] is not none {
    (if cell.x == width - 1 { drags[cell.index()] is not none }) and every next: Cell {
      if cell.touches(next) and (old drags)[next.index()] is not none {
        drags[cell.index()] is not none
      }
    }
  }

  water = spread[cell.index()] else return false
  var drag: i128 = 0
  if cell.x != width - 1 {
    next = easiest(drags, cell.neighbors()) else return false
    drag = drags[next.index()] else never
  }

  drag += water.drag
  if drags[cell.index()] is some(known) and known <= drag { return false }
  drags[cell.index()] = drag
  true
}

spec fn drag_at(drags: Drags, cell: Cell) -> Int { drags[cell.index()] else 0 }

// Only wet cells have a drag, and water that follows the drags down is never stuck.
spec fn are_sound(drags: Drags, spread: Spread) -> Bool {
  every cell: Cell {
    if drags[cell.index()] is not none {
      spread[cell.index()] is not none
        and drag_at(drags, cell) > 0
        and (cell.x == width - 1 or leads_on(drags, cell))
    }
  }
}

spec fn leads_on(drags: Drags, cell: Cell) -> Bool {
  any next: Cell {
    cell.touches(next)
      and drags[next.index()] is not none
      and drag_at(drags, next) < drag_at(drags, cell)
  }
}

spec fn is_easiest_step(drags: Drags, from: Cell, to: Cell) -> Bool {
  from.touches(to) and every other: Cell {
    if from.touches(other) and drags[other.index()] is not none {
      drag_at(drags, to) <= drag_at(drags, other)
    }
  }
}
