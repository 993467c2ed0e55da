// Going to her own side's town in one move.
part of game

pub fn Game.go_to_town(edit self) {
  if @is_in_town() { fail Refusal.already_in_town }

  days = @days_to_town()
  if days > @days { fail Refusal.no_days }

  @days -= days
  @at = town(@side)
}

// The days that the quickest way takes. The search spreads out from the town a day at a time, and
// stops as soon as it meets her, since a kept game's trips are all made again whenever it's read.
pub fn Game.days_to_town(self) -> Size {
  var ways: Ways = [none; cell_count], days: Size = 0
  loop {
    for index in 0..cell_count {
      if ways[index] is not none { continue }

      cell = Cell.at_index(index)
      if cell != town(@side) and not has_way_from(ways, cell, days) { continue }
      if cell == @at { return days }
      if @days_to_enter(cell) is some(step) { ways[index] = step + days }
    }

    days += 1
  }
}

// The fewest days that it takes to step onto each cell and go on to town, where that's known.
type Ways = [Int?; cell_count]

fn has_way_from(ways: Ways, cell: Cell, days: Int) -> Bool {
  Direction.all.any(
    direction => cell.toward(direction) is some(next)
      and ways[next.index()] is some(needed)
      and needed <= days
  )
}

// Returns none if landing there would carry goods across the border. A trip costs no coins, so it
// has to go around.
fn Game.days_to_enter(self, cell: Cell) -> Int? {
  kingdom = @valley.river.kingdom_at(cell) else return wading_days
  if kingdom == @side or @pack.is_empty() { walking_days } else { none }
}
