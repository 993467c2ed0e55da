import random
import ./fixtures { course_of, looped_river }
import ./grid { Column, Row }

fn spread_over(river: River, more: [(Column, Row)], water: Water) -> Spread {
  var spread: Spread = [none; cell_count]
  for (x, y) in more { spread[Cell { x, y }.index()] = water }
  for cell in river.course { spread[cell.index()] = :old_bed }
  spread
}

fn course_after(river: River, more: [(Column, Row)], water: Water) -> List<Cell> {
  settle(spread_over(river, more, water), river).course
}

test "with nowhere else to go, the river keeps its bed" {
  expect course_after(looped_river(), [], :ditch) == looped_river().course
}

test "the river swings out into scoured ground, but not into a ditch that's longer" {
  straight = River.straight(9)
  bulge: List<(Column, Row)> = [(3, 8), (4, 8), (5, 8)]
  expect course_after(straight, bulge, :scoured) == course_of(9, "eeenees" + "e".repeat(20))
  expect course_after(straight, bulge, :ditch) == straight.course
}

test "a ditch through the neck cuts off a loop, once it's dug all the way" {
  looped = looped_river()
  expect course_after(looped, [(10, 6)], :ditch) == looped.course
  expect course_after(looped, [(10, 6), (11, 6)], :ditch) == River.straight(6).course
}

test "each kind of water has the drag that NOTES.md gives" {
  expect (Water.scoured.drag, Water.old_bed.drag, Water.ditch.drag) == (1, 12, 13)
}

// The least drag of any way across, by Dijkstra's algorithm from the west edge.
fn least_drag(spread: Spread) -> Int? {
  var done = Set<Cell>(), queue = Heap<(Int, Cell)>(), totals = List<Int>()
  for y in 0..height { queue.push((0, Cell { x: 0, y }), (a, b) => a.0 < b.0) }

  while queue.pop((a, b) => a.0 < b.0) is some((so_far, cell)) {
    water = spread[cell.index()] else continue
    if done.has(cell) { continue }
    if cell.x == width - 1 { totals.push(so_far + water.drag) }

    done.add(cell)
    for next in cell.neighbors() { queue.push((so_far + water.drag, next), (a, b) => a.0 < b.0) }
  }

  totals.min()
}

test "however the water spreads, it settles in the channel of least drag" (seed: u32, wetness: u8) {
  var rng = random.new(seed), spread = spread_over(looped_river(), [], :ditch)
  for edit water in spread {
    if water is none and rng.below(256) < wetness { water = rng.choice(Water.all) }
  }

  river = settle(spread, looped_river())
  expect river.course.filter_map(cell => spread[cell.index()]?.drag).sum() == least_drag(spread)
}
