// Digging ditches and planting willows, on the cell where she stands.
part of game

pub const planting_days = 3

// Returns none for soil that can't be dug.
pub table digging_days(soil: Soil) -> u8? {
  :sand => 4
  :loam => 7
  :clay => 11
  :rock => none
}

pub fn Game.dig(edit self) {
  spec cost = days_to_dig(old @valley.plot(@at).soil)
  claim succeeds == old (is_on_bare_soil(self) and @stored_at(@at).is_empty() and @days >= cost)
  claim if fails { identical(self, old self) }
  claim if succeeds { has_worked(old self, self, :ditch, cost) }

  @check_ground()
  days = digging_days(@valley.plot(@at).soil) else fail Refusal.solid_rock
  if not @stored_at(@at).is_empty() { fail Refusal.goods_in_the_way }
  if days > @days { fail Refusal.no_days }

  @days -= days
  @valley.plots[@at.index()].cover = :ditch
}

pub fn Game.plant(edit self) {
  claim succeeds == old (is_on_bare_soil(self) and @days >= 3)
  claim if fails { identical(self, old self) }
  claim if succeeds { has_worked(old self, self, :willow(:sapling), 3) }

  @check_ground()
  if @valley.plot(@at).soil == :rock { fail Refusal.solid_rock }
  if planting_days > @days { fail Refusal.no_days }

  @days -= planting_days
  @valley.plots[@at.index()].cover = :willow(:sapling)
}

fn Game.check_ground(self) {
  if @is_wading() { fail Refusal.in_the_river }
  match @valley.plot(@at).cover {
    :grass => {}
    :ditch => fail Refusal.ditch_in_the_way
    :willow(_) => fail Refusal.willow_in_the_way
  }
}

spec fn is_on_bare_soil(game: Game) -> Bool {
  plot = game.valley.plot(game.at)
  not game.valley.river.covers(game.at) and plot.soil != :rock and plot.cover == :grass
}

// The figures in NOTES.md. They're kept apart from `digging_days`, so that a slip there is noticed.
spec fn days_to_dig(soil: Soil) -> Int {
  if soil == :sand { 4 } else if soil == :loam { 7 } else { 11 }
}

// Whether she has spent these days on putting this cover at her feet, and nothing else has changed.
spec fn has_worked(before: Game, after: Game, cover: Cover, days: Int) -> Bool {
  after.days == before.days - days
    and after.valley.plot(before.at) == Plot { ..before.valley.plot(before.at), cover }
    and (every cell: Cell {
      cell == before.at or after.valley.plot(cell) == before.valley.plot(cell)
    })
    and identical(after.valley.river, before.valley.river)
    and identical(after, Game { ..before, days: after.days, valley: after.valley })
}
