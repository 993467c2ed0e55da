// Waiting for spring, and what the flood does to whatever stays still.
part of game

// The seed fixes each flood and each decree, so nothing that the player does can change them.
fn year_after(seed: u32, summer: Summer) -> (Flood, Decree) {
  var rng = random.stream(seed, summer)
  flood = landscape.draw_flood(edit rng)
  (flood, Decree.draw(edit rng))
}

pub fn Game.coming_flood(self) -> Flood { year_after(@seed, @summer).0 }

// A decree is proclaimed a summer ahead, which is in time to leave goods for the river.
pub fn Game.coming_decree(self) -> Decree { year_after(@seed, @summer).1 }

pub fn Game.is_last_summer(self) -> Bool {
  claim result == (@summer == 10)

  @summer == last_summer
}

// She camps where she is, and the next summer begins. If the water takes her camp, she loses her
// pack and swims for the town of the kingdom that she was in.
pub fn Game.pass_winter(edit self, flood: Flood) {
  require not @is_last_summer()

  spec foreseen = (old @valley).spring(flood)
  claim identical(@valley, foreseen.after)
  claim @purse == old @purse and @seed == old @seed
  claim @summer == old @summer + 1 and @days == 100
  claim @market == Market.under(old @coming_decree())
  claim every cell: Cell {
    @stored_at(cell) == if foreseen.washes(cell) { Load {} } else { (old self).stored_at(cell) }
  }

  claim if foreseen.fate(old @at) is some(kingdom) {
    @at == old @at and @side == kingdom and @pack == old @pack
  } else {
    @at == town(old @side) and @side == old @side and @pack.is_empty()
  }

  spring = @valley.spring(flood)
  for index in 0..cell_count {
    if spring.washes(Cell.at_index(index)) { @stores[index] = Load {} }
  }

  if spring.fate(@at) is some(kingdom) {
    @side = kingdom
  } else {
    @at = town(@side)
    @pack = Load {}
    proof river.each_kingdom_has_its_edge(spring.after.river, @at)
  }

  @valley = spring.after
  @market = Market.under(@coming_decree())
  @summer += 1
  @days = summer_days
}

// What a spring does to her crates, both on the ground and in her pack.
pub data Outcome {
  moved: Load = Load {},
  stayed: Load = Load {},
  lost: Load = Load {},
  must_swim: Bool,
}

pub fn Game.outcome(self, spring: Spring) -> Outcome {
  var outcome = Outcome { must_swim: spring.washes(@at) }
  for cell in grid.all_cells() {
    load = if cell == @at { @stored_at(cell).plus(@pack) } else { @stored_at(cell) }
    if load.is_empty() { continue }

    fate = spring.fate(cell)
    edit tally = if fate is none {
      outcome.lost
    } else if fate == @valley.river.kingdom_at(cell) {
      outcome.stayed
    } else {
      outcome.moved
    }

    tally = tally.plus(load)
  }

  outcome
}
