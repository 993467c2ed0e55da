// Waiting for spring, and what the flood does to whatever stays still.
part of game

// The seed fixes each flood and each decree, so nothing that the player does can change them.
fn year_after(seed: u32, summer: Summer) -> (Flood, Decree) {
  var rng = random.stream(seed, summer)
  flood = landscape.draw_flood(edit rng)
  (flood, Decree.draw(edit rng))
}

pub fn Game.coming_flood(self) -> Flood { year_after(@seed, @summer).0 }

// A decree is proclaimed a summer ahead, which is in time to leave goods for the river.
pub fn Game.coming_decree(self) -> Decree { year_after(@seed, @summer).1 }

pub fn Game.is_last_summer(self) -> Bool {
  claim result == (@summer == 10)

  @summer == last_summer
}

// She camps where she is, and the next summer begins. If the water takes her camp, she loses her
// pack and swims for the town of the kingdom that she was in.
pub fn Game.pass_winter(edit self, flood: Flood) {
  require not @is_last_summer()

  claim has_wintered(old self, (old @valley).spring(flood), self)
  claim @purse == old @purse and @seed == old @seed
  claim @summer == old @summer + 1 and @days == 100
  claim @market == Market.under(old @coming_decree())

  spring = @valley.spring(flood)
  proof the_towns_are_safe(self, :quibble, flood)
  proof the_towns_are_safe(self, :cavil, flood)
  for index in 0..cell_count {
    if spring.washes(Cell.at_index(index)) { @stores[index] = Load {} }
  }

  if spring.fate(@at) is some(kingdom) {
    @side = kingdom
  } else {
    @at = town(@side)
    @pack = Load {}
    proof river.each_kingdom_has_its_edge(spring.after.river, @at)
  }

  @valley = spring.after
  @market = Market.under(@coming_decree())
  @summer += 1
  @days = summer_days
}

// Whether this spring leaves the valley, her stores and the peddler as they are in `after`. The
// claims about forecasts take any such game for the next summer's.
pub spec fn has_wintered(before: Game, spring: Spring, after: Game) -> Bool {
  identical(after.valley, spring.after)
    and (every kingdom: Kingdom { not spring.washes(town(kingdom)) })
    and (every cell: Cell {
      after.stored_at(cell) == if spring.washes(cell) { Load {} } else { before.stored_at(cell) }
    })
    and if spring.fate(before.at) is some(kingdom) {
      after.at == before.at and after.side == kingdom and after.pack == before.pack
    } else {
      after.at == town(before.side) and after.side == before.side and after.pack.is_empty()
    }
}

// What a spring does to her crates, both on the ground and in her pack.
pub data Outcome {
  moved: Load = Load {},
  stayed: Load = Load {},
  lost: Load = Load {},
  must_swim: Bool,
}

pub fn Game.outcome(self, spring: Spring) -> Outcome {
  claim every after: Game {
    if has_wintered(self, spring, after) {
      result.must_swim == (after.at != @at)
        and every good: Good { accounts_for(result, self, after, good, cell_count) }
    }
  }

  var outcome = Outcome { must_swim: spring.washes(@at) }
  for index, cell in grid.all_cells() {
    invariant outcome.must_swim == spring.washes(@at)
    invariant every after: Game {
      if has_wintered(self, spring, after) {
        every good: Good { accounts_for(outcome, self, after, good, index) }
      }
    }

    prove cell == Cell.at_index(index)
    load = if cell == @at { @stored_at(cell).plus(@pack) } else { @stored_at(cell) }
    if load.is_empty() { continue }

    fate = spring.fate(cell)
    edit tally = if fate is none {
      outcome.lost
    } else if fate == @valley.river.kingdom_at(cell) {
      outcome.stayed
    } else {
      outcome.moved
    }

    tally = tally.plus(load)
  }

  outcome
}

// Whether the outcome says where this good's crates are in the next summer, counting those on the
// first `cells` cells.
spec fn accounts_for(outcome: Outcome, before: Game, after: Game, good: Good, cells: Int) -> Bool {
  (moved, stayed, lost) = stocktake(before, after, good, cells)
  outcome.moved.count(good) == moved
    and outcome.stayed.count(good) == stayed
    and outcome.lost.count(good) == lost
}

// The crates that are in another kingdom than they were, that are in the same one, and that are
// gone.
spec fn stocktake(before: Game, after: Game, good: Good, cells: Int) -> (Int, Int, Int) {
  if cells <= 0 or cells > cell_count { return (0, 0, 0) }
  (moved, stayed, lost) = stocktake(before, after, good, cells - 1)
  cell = Cell.at_index(cells - 1)
  left = after.crates_on(cell, good)
  gone = before.crates_on(cell, good) - left
  if after.valley.river.kingdom_at(cell) == before.valley.river.kingdom_at(cell) {
    (moved, stayed + left, lost + gone)
  } else {
    (moved + left, stayed, lost + gone)
  }
}

spec fn Game.crates_on(self, cell: Cell, good: Good) -> Int {
  @stored_at(cell).count(good) + if cell == @at { @pack.count(good) } else { 0 }
}
