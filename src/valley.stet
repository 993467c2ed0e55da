// The floodplain: its river and its ground, and what a spring flood does to them.
import ./bends
import ./erosion { Bank, Flood, Soil }
import ./grid { Cell, cell_count, height }
import ./river { Kingdom, River }
import ./routing { Spread, Water }

// A willow's roots add this much to the strength of its own cell, and half as much to each of the
// four beside it.
pub table Willow | roots: u8 {
  sapling        | 4
  young          | 6
  grown          | 8
}

pub type Cover = grass | ditch | willow(Willow)

pub data Plot { soil: Soil, wear: Size = 0, cover: Cover = :grass }

fn Plot.own_roots(self) -> u8 {
  if @cover is :willow(willow) { willow.roots } else { 0 }
}

table a_year_on(cover: Cover) -> Cover {
  :grass            => :grass
  :ditch            => :ditch
  :willow(:sapling) => :willow(:young)
  :willow(_)        => :willow(:grown)
}

pub data Valley { river: River, plots: [Plot; cell_count] }

pub fn Valley.plot(self, cell: Cell) -> Plot { @plots[cell.index()] }

// The north and south edges are dry rock, with no ditch to let the water in.
pub spec fn Valley.is_walled(self) -> Bool {
  every cell: Cell {
    if cell.y == 0 or cell.y == height - 1 {
      @plot(cell).soil == :rock and @plot(cell).cover != :ditch and not @river.covers(cell)
    }
  }
}

pub fn Valley.roots_at(self, cell: Cell) -> u8 {
  var roots = @plot(cell).own_roots()
  for neighbor in cell.neighbors() { roots += @plot(neighbor).own_roots() / 2 }
  roots
}

// Returns none unless the cell is dry and beside the channel.
pub fn Valley.bank_at(self, cell: Cell) -> Bank? {
  plot = @plot(cell)
  Bank {
    bend: try bends.bend_at(@river, cell),
    soil: plot.soil,
    roots: @roots_at(cell),
    wear: plot.wear,
  }
}

// What covers a cell at the height of a flood. Returns none if it stays dry.
fn Valley.water_at(self, cell: Cell, flood: Flood) -> Water? {
  if @river.covers(cell) { return :old_bed }
  if @bank_at(cell) is some(bank) and bank.gives_way(flood) { return :scoured }
  if @plot(cell).cover == :ditch { :ditch } else { none }
}

// One flood: how far its water spread, and the valley that it left.
pub type Spring { spread: Spread, pub readonly after: Valley }
  // The new channel runs only where the water went.
  claim every cell in @after.river.course { @spread[cell.index()] is not none }

pub fn Spring.washes(self, cell: Cell) -> Bool { @spread[cell.index()] is not none }

// The kingdom that something left on this cell ends up in. Returns none if the water takes it.
pub fn Spring.fate(self, cell: Cell) -> Kingdom? {
  claim (result is none) == @washes(cell)
  claim result is none or result == @after.river.kingdom_at(cell)

  if @washes(cell) { none } else { @after.river.kingdom_at(cell) }
}

pub fn Valley.spring(self, flood: Flood) -> Spring {
  // The water takes the ditches and the banks that give way, and no other dry ground.
  claim every cell: Cell {
    result.washes(cell)
      == (@river.covers(cell)
        or @plot(cell).cover == :ditch
        or (@bank_at(cell) is some(bank) and bank.gives_way(flood)))
  }

  claim if @is_walled() { result.after.is_walled() }

  var spread: Spread = [none; cell_count]
  for index in 0..cell_count { spread[index] = @water_at(Cell.at_index(index), flood) }

  river = routing.settle(spread, @river)
  var plots = @plots
  for index in 0..cell_count {
    plots[index] = @plot_after(Cell.at_index(index), flood, river)
  }

  Spring { spread, after: Valley { river, plots } }
}

fn Valley.plot_after(self, cell: Cell, flood: Flood, new_river: River) -> Plot {
  // The river lays sand along its bed, which shows once it has moved away.
  if @river.covers(cell) or new_river.covers(cell) { return Plot { soil: :sand } }

  // Ground that the river has left alone knits together again.
  plot = @plot(cell)
  bank = @bank_at(cell) else return Plot { ..plot, wear: 0, cover: a_year_on(plot.cover) }

  is_uprooted = plot.cover is :willow(_) and bank.gives_way(flood)
  Plot {
    ..plot,
    wear: bank.wear_after(flood),
    cover: if is_uprooted { :grass } else { a_year_on(plot.cover) },
  }
}
