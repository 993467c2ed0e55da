import random
import ./fixtures { course_of, looped_river }
import ./grid { Column, Row }

fn spread_over(river: River, more: [(Column, Row)], water: Water) -> Spread {
  var spread: Spread = [none; cell_count]
  for (x, y) in more { spread[Cell { x, y }.index()] = water }
  for cell in river.course { spread[cell.index()] = :old_bed }
  spread
}

test "with nowhere else to go, the river keeps its bed" {
  expect settle(spread_over(looped_river(), [], :ditch))?.course == looped_river().course
}

test "the river swings out into scoured ground, but not into a ditch that's longer" {
  straight = River.straight(9)
  bulge: List<(Column, Row)> = [(3, 8), (4, 8), (5, 8)]
  expect settle(spread_over(straight, bulge, :scoured))?.course
    == course_of(9, "eeenees" + "e".repeat(20))
  expect settle(spread_over(straight, bulge, :ditch))?.course == straight.course
}

test "a ditch through the neck cuts off a loop, once it's dug all the way" {
  looped = looped_river()
  expect settle(spread_over(looped, [(10, 6)], :ditch))?.course == looped.course
  expect settle(spread_over(looped, [(10, 6), (11, 6)], :ditch))?.course == River.straight(6).course
}

test "water that doesn't reach across makes no river" {
  var spread = spread_over(River.straight(9), [], :ditch)
  spread[Cell { x: each(0, 12, 25), y: 9 }.index()] = none
  expect settle(spread) is none
}

// The least drag of any way across, found slowly by trying every cell until nothing improves.
fn least_drag(spread: Spread) -> Int? {
  var best = Map<Cell, Int>(), has_improved = true
  wet = grid.all_cells().filter(cell => spread[cell.index()] is not none)
  while has_improved {
    has_improved = false
    for cell in wet {
      ways = if cell.x == 0 { [0] } else { cell.neighbors().filter_map(from => best.get(from)) }
      drag = (ways.min() else continue) + (spread[cell.index()]?.drag else continue)
      if best.get(cell) is some(known) and known <= drag { continue }
      best[cell] = drag
      has_improved = true
    }
  }

  best.filter_map((cell, drag) => if cell.x == width - 1 { drag } else { none }).min()
}

test "however the water spreads, it settles in the channel of least drag" (seed: u32, wetness: u8) {
  var rng = random.new(seed), spread = spread_over(looped_river(), [], :ditch)
  for edit water in spread {
    if water is none and rng.below(256) < wetness { water = rng.choice(Water.all) }
  }

  river = settle(spread) else panic("there's no channel")
  expect river.course.filter_map(cell => spread[cell.index()]?.drag).sum() == least_drag(spread)
}
