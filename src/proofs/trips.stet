// The lemmas behind the search for the quickest way to town.
part of game

// Whether the cell's way is the quickest, or else it has none that takes fewer than `horizon` days.
spec fn Game.is_searched(self, days_from: DaysFrom, cell: Cell, horizon: Int) -> Bool {
  if days_from[cell.index()] is some(needed) {
    @may_enter(cell) and every days: Int {
      @can_reach_town(cell, days) == (days + @step_days(cell) >= needed)
    }
  } else {
    not @may_enter(cell) or every days: Int { days >= horizon or not @can_reach_town(cell, days) }
  }
}

spec fn is_within(days_from: DaysFrom, cell: Cell, days: Int) -> Bool {
  days_from[cell.index()] is some(needed) and needed <= days
}

// Every step takes a day or more, so the ways that were found on earlier days are all that matter.
proof fn the_neighbors_decide(game: Game, days_from: DaysFrom, cell: Cell, days: Int) {
  require days >= 0, every other: Cell { game.is_searched(days_from, other, days) }
  claim game.can_reach_town(cell, days)
    == (cell == town(game.side)
      or any next: Cell { cell.touches(next) and is_within(days_from, next, days) })

  // A way is known by now just if she could step there and still reach town in time.
  prove every next: Cell {
    is_within(days_from, next, days)
      == (game.may_enter(next) and game.can_reach_town(next, days - game.step_days(next)))
  }
}

// Even from land that's shut in, she could wade up to the river's source, and go to town from
// there.
proof fn there_is_always_a_way(game: Game) {
  claim game.can_reach_town(game.at, game.days_by_the_source())

  river.each_kingdom_has_its_edge(game.valley.river, town(game.side))
  overland(game, town(game.side), 0)
  overland(game, game.at, game.days_to_source(town(game.side)))
}

spec fn Game.source(self) -> Cell { @valley.river.course[0] }

spec fn Game.steps_to_source(self, from: Cell) -> Int {
  (from.x - @source().x).abs() + (from.y - @source().y).abs()
}

// Enough days to head for the source, and to follow the river from wherever she meets it.
spec fn Game.days_to_source(self, from: Cell) -> Int {
  3 * (@steps_to_source(from) + @valley.river.course.size)
}

spec fn Game.days_by_the_source(self) -> Int { @days_to_source(@at) + @days_to_source(town(@side)) }

// If either this cell or the source is within `days` of town, the other is within `extra` more.
spec fn Game.is_joined_to_source(self, cell: Cell, days: Int, extra: Int) -> Bool {
  (if @can_reach_town(cell, days) { @can_reach_town(@source(), days + extra) })
    and if @can_reach_town(@source(), days) { @can_reach_town(cell, days + extra) }
}

// She stays in her own kingdom until she meets the river.
proof fn overland(game: Game, cell: Cell, days: Int) {
  require game.valley.river.kingdom_at(cell) != some(game.side.other())
  claim game.is_joined_to_source(cell, days, game.days_to_source(cell))
  decreases game.steps_to_source(cell)

  if game.valley.river.course.find(cell) is some(index) {
    upstream(game, index, days, game.days_to_source(cell))
  } else {
    next = if cell.x > 0 {
      Cell { ..cell, x: cell.x - 1 }
    } else {
      Cell { ..cell, y: cell.y + (game.source().y - cell.y).sign() }
    }

    if not game.valley.river.covers(next) {
      river.dry_neighbors_share_a_kingdom(game.valley.river, cell, next)
    }

    overland(game, next, days)
    overland(game, next, days + 3)
    one_more_step(game, next, cell, days, game.days_to_source(next))
  }
}

proof fn upstream(game: Game, index: Int, days: Int, extra: Int) {
  require 0 <= index < game.valley.river.course.size, extra >= 3 * index

  spec course = game.valley.river.course
  claim game.is_joined_to_source(course[index], days, extra)

  if index == 0 {
    more_days_do_no_harm(game, game.source(), days, days + extra)
  } else {
    upstream(game, index - 1, days, extra - 3)
    upstream(game, index - 1, days + 3, extra - 3)
    one_more_step(game, course[index - 1], course[index], days, extra - 3)
  }
}

proof fn one_more_step(game: Game, near: Cell, far: Cell, days: Int, extra: Int) {
  require near.touches(far), game.may_enter(near), game.may_enter(far)
  require game.is_joined_to_source(near, days, extra),
    game.is_joined_to_source(near, days + 3, extra)
  claim game.is_joined_to_source(far, days, extra + 3)

  more_days_do_no_harm(game, far, days, days + 3 - game.step_days(far))
  more_days_do_no_harm(game, near, days + extra, days + extra + 3 - game.step_days(near))
}

proof fn more_days_do_no_harm(game: Game, cell: Cell, days: Int, more: Int) {
  require days <= more
  claim if game.can_reach_town(cell, days) { game.can_reach_town(cell, more) }

  if days >= 0 {
    prove every next: Cell {
      if game.can_reach_town(next, days - game.step_days(next)) {
        game.can_reach_town(next, more - game.step_days(next))
      }
    } by {
      more_days_do_no_harm(game, next, days - game.step_days(next), more - game.step_days(next))
    }
  }
}
