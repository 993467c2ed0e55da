// The map's cells. Columns run from west to east, and rows from north to south.

pub const width = 26
pub const height = 18

pub type Column = Int where 0 <= it < width
pub type Row = Int where 0 <= it < height

pub data Cell { x: Column, y: Row }

// Whether two cells share a side.
pub fn Cell.touches(self, other: Cell) -> Bool { (@x - other.x).abs() + (@y - other.y).abs() == 1 }

pub fn all_cells() -> List<Cell> {
  var cells = List<Cell>()
  for y in 0..height {
    for x in 0..width { cells.push(Cell { x, y }) }
  }

  cells
}

expect Cell { x: 1, y: 1 }.touches(Cell { x: 1, y: 2 })
expect not Cell { x: 1, y: 1 }.touches(Cell { x: 2, y: 2 })
