// The floodplain: its river and its ground, and what a spring flood does to them.
import ./bends
import ./erosion { Bank, Flood, Soil }
import ./grid { Cell, Direction, cell_count, height, width }
import ./river { Kingdom, River }
import ./routing { Spread, Water }

// A willow's roots add this much to the strength of its own cell, and half as much to each of the
// four beside it.
pub table Willow | roots: u8 {
  sapling        | 4
  young          | 6
  grown          | 8
}

pub type Cover = grass | ditch | willow(Willow)

pub data Plot { soil: Soil, wear: Size = 0, cover: Cover = :grass }

fn Plot.own_roots(self) -> u8 {
  if @cover is :willow(willow) { willow.roots } else { 0 }
}

table a_year_on(cover: Cover) -> Cover {
  :grass            => :grass
  :ditch            => :ditch
  :willow(:sapling) => :willow(:young)
  :willow(_)        => :willow(:grown)
}

pub data Valley { river: River, plots: [Plot; cell_count] }

pub fn Valley.plot(self, cell: Cell) -> Plot { @plots[cell.index()] }

// The north and south edges are dry rock, with no ditch to let the water in.
pub spec fn Valley.is_walled(self) -> Bool {
  // A kept game is tested against this as it's read, which can't be done for `every cell: Cell`.
  every x in 0..width {
    @is_wall(Cell { x, y: 0 }) and @is_wall(Cell { x, y: height - 1 })
  }
}

spec fn Valley.is_wall(self, cell: Cell) -> Bool {
  @plot(cell).soil == :rock and @plot(cell).cover != :ditch and not @river.covers(cell)
}

pub fn Valley.roots_at(self, cell: Cell) -> u8 {
  claim result
    == @willow_at(cell)
      + (
        @willow_at(cell.toward(:east)) + @willow_at(cell.toward(:south))
          + @willow_at(cell.toward(:north)) + @willow_at(cell.toward(:west))
      ) / 2

  var roots = @plot(cell).own_roots()
  for direction in Direction.all {
    if cell.toward(direction) is some(neighbor) { roots += @plot(neighbor).own_roots() / 2 }
  }

  roots
}

// What a willow adds to its own cell, as NOTES.md has it. There's none off the map.
spec fn Valley.willow_at(self, place: Cell?) -> Int {
  cell = place else return 0
  match @plot(cell).cover {
    :willow(:sapling) => 4
    :willow(:young) => 6
    :willow(:grown) => 8
    :grass | :ditch => 0
  }
}

// Returns none unless the cell is dry and beside the channel.
pub fn Valley.bank_at(self, cell: Cell) -> Bank? {
  claim result?.bend == bends.bend_at(@river, cell)
  claim if result is some(bank) {
    bank.soil == @plot(cell).soil
      and bank.wear == @plot(cell).wear
      and bank.roots == @roots_at(cell)
  }

  plot = @plot(cell)
  Bank {
    bend: try bends.bend_at(@river, cell),
    soil: plot.soil,
    roots: @roots_at(cell),
    wear: plot.wear,
  }
}

// What covers a cell at the height of a flood. Returns none if it stays dry.
fn Valley.water_at(self, cell: Cell, flood: Flood) -> Water? {
  if @river.covers(cell) { return :old_bed }
  if @bank_at(cell) is some(bank) and bank.gives_way(flood) { return :scoured }
  if @plot(cell).cover == :ditch { :ditch } else { none }
}

// One flood: how far its water spread, and the valley that it left.
pub type Spring { spread: Spread, pub readonly after: Valley }
  // The new channel runs only where the water went.
  claim every cell in @after.river.course { @spread[cell.index()] is not none }

pub fn Spring.washes(self, cell: Cell) -> Bool { @spread[cell.index()] is not none }

// The kingdom that something left on this cell ends up in. Returns none if the water takes it.
pub fn Spring.fate(self, cell: Cell) -> Kingdom? {
  claim (result is none) == @washes(cell)
  claim result is none or result == @after.river.kingdom_at(cell)

  if @washes(cell) { none } else { @after.river.kingdom_at(cell) }
}

pub fn Valley.spring(self, flood: Flood) -> Spring {
  // The water takes the ditches and the banks that give way, and no other dry ground.
  claim every cell: Cell {
    result.washes(cell)
      == (@river.covers(cell)
        or @plot(cell).cover == :ditch
        or (@bank_at(cell) is some(bank) and bank.gives_way(flood)))
  }

  claim every cell: Cell {
    after = result.after.plot(cell)
    if @river.covers(cell) or result.after.river.covers(cell) {
      after == Plot { soil: :sand, wear: 0, cover: :grass }
    } else {
      has_weathered(@plot(cell), after, @bank_at(cell), flood)
    }
  }

  // This follows from the claims above, but the proof of `Game.pass_winter` needs it stated.
  claim if @is_walled() { result.after.is_walled() }

  var spread: Spread = [none; cell_count]
  for index in 0..cell_count { spread[index] = @water_at(Cell.at_index(index), flood) }

  river = routing.settle(spread, @river)
  var plots = @plots
  for index in 0..cell_count {
    plots[index] = @plot_after(Cell.at_index(index), flood, river)
  }

  Spring { spread, after: Valley { river, plots } }
}

fn Valley.plot_after(self, cell: Cell, flood: Flood, new_river: River) -> Plot {
  // The river lays sand along its bed, which shows once it has moved away.
  if @river.covers(cell) or new_river.covers(cell) { return Plot { soil: :sand } }

  // Ground that the river has left alone knits together again.
  plot = @plot(cell)
  bank = @bank_at(cell) else return Plot { ..plot, wear: 0, cover: a_year_on(plot.cover) }

  is_uprooted = plot.cover is :willow(_) and bank.gives_way(flood)
  Plot {
    ..plot,
    wear: bank.wear_after(flood),
    cover: if is_uprooted { :grass } else { a_year_on(plot.cover) },
  }
}

// What a spring does to ground that's in neither the old channel nor the new one.
spec fn has_weathered(before: Plot, after: Plot, bank: Bank?, flood: Flood) -> Bool {
  gave_way = bank is some(worn) and worn.gives_way(flood)
  after.soil == before.soil
    and after.wear == (if bank is some(worn) { worn.wear_after(flood) } else { 0 })
    and match before.cover {
      :grass | :ditch => after.cover == before.cover
      :willow(_) if gave_way => after.cover == :grass
      :willow(:sapling) => after.cover == :willow(:young)
      :willow(_) => after.cover == :willow(:grown)
    }
}

// Wherever she plants a willow, the next flood takes no cell that it would have spared.
pub proof fn a_willow_does_no_harm(bare: Valley, planted: Valley, flood: Flood, cell: Cell) {
  require identical(planted.river, bare.river)
  require every other: Cell {
    (was, now) = (bare.plot(other), planted.plot(other))
    now == was or (now.cover is :willow(_) and was == Plot { ..now, cover: :grass })
  }

  claim if bare.spring(flood) returns without {
    if planted.spring(flood) returns spring { without.washes(cell) or not spring.washes(cell) }
  }

  prove every place: Cell? { planted.willow_at(place) >= bare.willow_at(place) }
}
