// Going to her own side's town in one move.
part of game

pub fn Game.go_to_town(edit self) {
  claim succeeds == old (@at != town(@side) and @can_reach_town(@at, @days))
  claim if fails { identical(self, old self) }
  claim if succeeds {
    identical(self, Game { ..old self, at: town(@side), days: @days })
      and (old self).is_quickest_trip(old @days - @days)
  }

  // No trip ends in the other kingdom, or takes no time. The claims above imply that, but this one
  // would also catch a slip in `town` or in the spec functions that they rely on.
  claim if succeeds {
    @valley.river.kingdom_at(@at) == some(old @side) and @days < old @days
  }

  if @is_in_town() { fail Refusal.already_in_town }

  days = @days_to_town()
  if days > @days { fail Refusal.no_days }

  proof river.each_kingdom_has_its_edge(@valley.river, town(@side))
  @days -= days
  @at = town(@side)
}

// The days that the quickest way takes. The search spreads out from the town a day at a time, and
// stops as soon as it meets her, since a kept game's trips are all made again whenever it's read.
pub fn Game.days_to_town(self) -> Size {
  claim @is_quickest_trip(result)
  claim terminates

  proof there_is_always_a_way(self)
  var days_from: DaysFrom = [none; cell_count], days: Size = 0
  loop {
    invariant every fewer: Int { fewer >= days or not @can_reach_town(@at, fewer) }
    invariant days_from[@at.index()] is none
    invariant every cell: Cell { @is_searched(days_from, cell, days) }
    decreases @days_by_the_source() - days

    for index in 0..cell_count {
      invariant days_from[@at.index()] is none
      invariant @at.index() >= index or not @can_reach_town(@at, days)
      invariant every other: Cell {
        @is_searched(days_from, other, if other.index() < index { days + 1 } else { days })
      }

      if days_from[index] is not none { continue }

      cell = Cell.at_index(index)
      proof the_neighbors_decide(self, days_from, cell, days)
      if cell != town(@side) and not has_way_from(days_from, cell, days) { continue }
      if cell == @at { return days }
      if @days_to_enter(cell) is some(step) { days_from[index] = step + days }
    }

    days += 1
  }
}

// The fewest days that it takes to step onto each cell and go on to town, where that's known.
type DaysFrom = [Int?; cell_count]

fn has_way_from(days_from: DaysFrom, cell: Cell, days: Int) -> Bool {
  claim result == any next: Cell { cell.touches(next) and is_within(days_from, next, days) }

  Direction.all.any(
    direction => cell.toward(direction) is some(next)
      and days_from[next.index()] is some(needed)
      and needed <= days
  )
}

// Returns none if landing there would carry goods across the border. A trip costs no coins, so it
// has to go around.
fn Game.days_to_enter(self, cell: Cell) -> Int? {
  kingdom = @valley.river.kingdom_at(cell) else return wading_days
  if kingdom == @side or @pack.is_empty() { walking_days } else { none }
}

// Whether she could walk to town in these days or any more, and in no fewer.
pub spec fn Game.is_quickest_trip(self, needed: Int) -> Bool {
  every days: Int { @can_reach_town(@at, days) == (days >= needed) }
}

spec fn Game.can_reach_town(self, from: Cell, days: Int) -> Bool {
  if days < 0 { return false }
  from == town(@side) or any next: Cell {
    from.touches(next) and @may_enter(next) and @can_reach_town(next, days - @step_days(next))
  }
}

// A trip never lands goods in the other kingdom.
spec fn Game.may_enter(self, cell: Cell) -> Bool {
  @pack.total() == 0 or @valley.river.kingdom_at(cell) != some(@side.other())
}

spec fn Game.step_days(self, onto: Cell) -> Int {
  if @valley.river.covers(onto) { 3 } else { 1 }
}
