// Makes the valley that a game starts in.
import random { Rng }
import ./erosion { Flood, Soil }
import ./grid { Cell, cell_count, height, width }
import ./river { River }
import ./valley { Plot, Valley }

// A river with fewer cells than this has too few loops to trade by.
const min_river_length = 50

// A new river is a row of square waves, and this many floods make it look natural.
const floods_before_play = 4

const soil_patches = 40
const patch_soils: List<Soil> = [:sand, :loam, :loam, :loam, :clay]

pub fn new_valley(edit rng: Rng) -> Valley {
  claim result.is_walled()

  loop {
    var valley = Valley { river: waves(edit rng), plots: patchwork(edit rng) }
    for _ in 0..floods_before_play { valley = valley.spring(draw_flood(edit rng)).after }

    if valley.river.course.size >= min_river_length { return valley }
  }
}

// Half of all floods are usual, a quarter are low and a quarter are high.
pub fn draw_flood(edit rng: Rng) -> Flood {
  match rng.below(4) {
    0 => :low
    1 => :high
    else => :usual
  }
}

fn waves(edit rng: Rng) -> River {
  claim every cell in result.course { 0 < cell.y < height - 1 }

  middle = height / 2
  var at = Cell { x: 0, y: middle }, heads_north = rng.chance(0.5)
  var course: List<Cell> = [at]
  loop {
    for _ in 0..rng.between(3, 5) {
      at.x += 1
      course.push(at)
      if at.x == width - 1 {
        return River.of(course) else panic("waves never touch each other")
      }
    }

    crest = if heads_north { middle - rng.between(2, 4) } else { middle + rng.between(1, 3) }
    while at.y != crest {
      at.y += (crest - at.y).sign()
      course.push(at)
    }

    heads_north = not heads_north
  }
}

// Each cell has the soil of the nearest patch, and rock walls the valley in.
fn patchwork(edit rng: Rng) -> [Plot; cell_count] {
  claim every cell: Cell {
    if cell.y == 0 or cell.y == height - 1 { result[cell.index()] == Plot { soil: :rock } }
  }

  var patches = List<(Cell, Soil)>()
  for _ in 0..soil_patches {
    center = Cell.at_index(rng.below(cell_count))
    patches.push((center, patch_soils[rng.below(patch_soils.size)]))
  }

  var plots = [Plot { soil: :rock }; cell_count]
  for cell in grid.all_cells() {
    if cell.y == 0 or cell.y == height - 1 { continue }

    (_, soil) = patches.min_by(((center, _)) => squared_distance(center, cell))
      else panic("there are patches")
    plots[cell.index()].soil = soil
  }

  plots
}

fn squared_distance(a: Cell, b: Cell) -> Int { (a.x - b.x).pow(2) + (a.y - b.y).pow(2) }
