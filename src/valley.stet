// The floodplain: its river and its ground, and what a spring flood does to them.
import arrays
import ./bends
import ./erosion { Bank, Flood, Soil }
import ./grid { Cell, cell_count }
import ./river { Kingdom, River }
import ./routing { Spread, Water }

pub data Plot { soil: Soil, wear: Size = 0 }

pub data Valley { river: River, plots: [Plot; cell_count] }

pub fn Valley.plot(self, cell: Cell) -> Plot { @plots[cell.index()] }

// Returns none unless the cell is dry and beside the channel.
pub fn Valley.bank_at(self, cell: Cell) -> Bank? {
  plot = @plot(cell)
  Bank { bend: try bends.bend_at(@river, cell), soil: plot.soil, roots: 0, wear: plot.wear }
}

// What covers a cell at the height of a flood. Returns none if it stays dry.
fn Valley.water_at(self, cell: Cell, flood: Flood) -> Water? {
  if @river.covers(cell) { return :old_bed }
  if @bank_at(cell) is some(bank) and bank.gives_way(flood) { :scoured } else { none }
}

// One flood: how far its water spread, and the valley that it left.
pub type Spring { spread: Spread, pub readonly after: Valley }
  // The new channel runs only where the water went.
  claim every cell in @after.river.course { @spread[cell.index()] is not none }

pub fn Spring.washes(self, cell: Cell) -> Bool { @spread[cell.index()] is not none }

// The kingdom that something left on this cell ends up in. Returns none if the water takes it.
pub fn Spring.fate(self, cell: Cell) -> Kingdom? {
  claim (result is none) == @washes(cell)
  claim result is none or result == @after.river.kingdom_at(cell)

  if @washes(cell) { none } else { @after.river.kingdom_at(cell) }
}

pub fn Valley.spring(self, flood: Flood) -> Spring {
  // The water takes the banks that give way, and no other dry ground.
  claim every cell: Cell {
    result.washes(cell)
      == (@river.covers(cell) or (@bank_at(cell) is some(bank) and bank.gives_way(flood)))
  }

  spread: Spread = arrays.filled_by(index => @water_at(Cell.at_index(index), flood))
  river = routing.settle(spread) else panic("the old bed is always a way across")
  plots: [Plot; cell_count] = arrays.filled_by(index => @plot_after(Cell.at_index(index), flood))
  Spring { spread, after: Valley { river, plots } }
}

fn Valley.plot_after(self, cell: Cell, flood: Flood) -> Plot {
  // The river lays sand along its bed, which shows once it has moved away.
  if @river.covers(cell) { return Plot { soil: :sand } }

  // Ground that the river has left alone knits together again.
  wear = if @bank_at(cell) is some(bank) { bank.wear_after(flood) } else { 0 }
  Plot { ..@plot(cell), wear }
}
