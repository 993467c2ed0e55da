// Where the channel settles, once a flood has spread over the old bed and more ground besides.
import ./grid { Cell, cell_count, height, width }
import ./river { River }

// The river takes the way across the map that has the least drag in all. Freshly scoured ground has
// so little that the river swings out into it, though that's the longer way. A ditch has a little
// more than the silted old bed, so the river takes one only as a shortcut.
pub table Water | drag: Int {
  scoured       | 1
  old_bed       | 12
  ditch         | 13
}

// What covers each cell at the height of a flood. It's none where the ground stays dry.
pub type Spread = [Water?; cell_count]

// Returns none if the water doesn't reach from edge to edge.
pub fn settle(spread: Spread) -> River? {
  claim if result is some(river) {
    every cell in river.course { spread[cell.index()] is not none }
  }

  drags = drags_to_mouth(spread)
  var course = List<Cell>()
  var choices = List.filled_by(height, y => Cell { x: 0, y })
  loop {
    ways = choices.filter_map(cell => (try drags[cell.index()], cell))
    (_, next) = try ways.min_by(way => way.0)
    course.push(next)
    if next.x == width - 1 { return River.of(course) }
    choices = next.neighbors()
  }
}

// The least drag from each cell to the east edge, counting the cell's own. This is Dijkstra's
// algorithm.
fn drags_to_mouth(spread: Spread) -> [Int?; cell_count] {
  claim every i in 0..cell_count {
    if spread[i] is none { result[i] is none }
  }

  var drags: [Int?; cell_count] = [none; cell_count]
  var queue = Heap<(Int, Cell)>()
  for y in 0..height {
    queue.push((0, Cell { x: width - 1, y }), (a, b) => a.0 < b.0)
  }

  while queue.pop((a, b) => a.0 < b.0) is some((beyond, cell)) {
    water = spread[cell.index()] else continue
    if drags[cell.index()] is not none { continue }

    drag = beyond + water.drag
    drags[cell.index()] = drag
    for neighbor in cell.neighbors() { queue.push((drag, neighbor), (a, b) => a.0 < b.0) }
  }

  drags
}
