// The map's cells. Columns run from west to east, and rows from north to south.

pub const width = 26
pub const height = 18
pub const cell_count = width * height

pub type Column = Int where 0 <= it < width
pub type Row = Int where 0 <= it < height

pub data Cell { x: Column, y: Row }

pub table Direction | dx: Int | dy: Int {
  east              | 1       | 0
  south             | 0       | 1
  north             | 0       | -1
  west              | -1      | 0
}

// Where the cell is in an array that has an item for each cell.
pub fn Cell.index(self) -> Size { @y * width + @x }

pub fn Cell.at_index(index: Size) -> Cell {
  require index < cell_count
  claim result.index() == index

  Cell { x: index % width, y: index / width }
}

// Returns none at the edge of the map.
pub fn Cell.toward(self, direction: Direction) -> Cell? {
  Cell { x: try Column.of(@x + direction.dx), y: try Row.of(@y + direction.dy) }
}

pub fn Cell.neighbors(self) -> List<Cell> {
  claim every other: Cell { result.has(other) == @touches(other) }

  var cells = List<Cell>()
  for direction in Direction.all {
    if @toward(direction) is some(cell) { cells.push(cell) }
  }

  cells
}

// Whether two cells share a side.
pub fn Cell.touches(self, other: Cell) -> Bool { (@x - other.x).abs() + (@y - other.y).abs() == 1 }

// Whether two cells share a side or a corner.
pub spec fn Cell.meets(self, other: Cell) -> Bool {
  max((@x - other.x).abs(), (@y - other.y).abs()) == 1
}

pub fn all_cells() -> List<Cell> { List.filled_by(cell_count, index => Cell.at_index(index)) }

expect Cell { x: 1, y: 1 }.touches(Cell { x: 1, y: 2 })
expect not Cell { x: 1, y: 1 }.touches(Cell { x: 2, y: 2 })
expect Cell { x: 0, y: 0 }.neighbors() == [Cell { x: 1, y: 0 }, Cell { x: 0, y: 1 }]
