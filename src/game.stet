// The peddler and all that she can do. This module knows nothing about the screen.
part earthworks, seasons, storing, trade, trips, proofs/trips

import bytes { Bytes }
import random
import ./erosion { Flood, Soil }
import ./goods { Good, Load }
import ./grid { Cell, Direction, cell_count, height }
import ./landscape
import ./market { Decree, Market }
import ./river { Kingdom }
import ./valley { Cover, Plot, Spring, Valley }

pub const last_summer = 10
pub const summer_days = 100
pub const walking_days = 1
pub const wading_days = 3
pub const starting_coins = 30
pub const pack_size = 10

pub type Summer = Int where 1 <= it <= last_summer

// Each kingdom's town stands on the rock at its edge of the map, where the river never comes.
pub table town(kingdom: Kingdom) -> Cell {
  :quibble => Cell { x: 10, y: 0 }
  :cavil   => Cell { x: 15, y: height - 1 }
}

pub table Refusal   | message: Str {
  edge_of_map       | "The road goes no farther that way."
  no_days           | "There's not enough of the summer left for that."
  no_coins          | "You can't afford that."
  no_coins_for_duty | "You can't pay the duty, so the customs men won't let you ashore."
  not_in_town       | "There's no market here."
  already_in_town   | "You're in town already."
  not_made_here     | "That's only for sale across the river."
  sold_out          | "That's sold out until next summer."
  pack_is_full      | "Your pack is full."
  none_in_pack      | "You have none of that in your pack."
  none_stored       | "There's none of that stored here."
  in_the_river      | "You can't do that in the river."
  solid_rock        | "It's solid rock."
  ditch_in_the_way  | "There's a ditch here already."
  willow_in_the_way | "There's a willow here already."
  goods_in_the_way  | "Your goods are in the way."
}

pub type Game {
  pub readonly seed: u32,
  pub readonly summer: Summer = 1,
  pub readonly valley: Valley,
  pub readonly at: Cell,
  // The kingdom that she's in, or the one that she left if she's wading.
  pub readonly side: Kingdom,
  pub readonly days: Size = summer_days,
  pub readonly purse: Size = starting_coins,
  pub readonly pack: Load = Load {},
  pub readonly market: Market,
  stores: [Load; cell_count] = [Load {}; cell_count],
}
  // The towns stand on the walls, so the river never reaches them.
  claim @valley.is_walled()
  // Nothing is stored on the border, so every crate on the ground is in one kingdom.
  claim every cell in @valley.river.course { @stores[cell.index()].is_empty() }
  claim @pack.total() <= pack_size
  claim @valley.river.covers(@at) or @valley.river.kingdom_at(@at) == some(@side)
  // Nothing but last summer's decree changes a price or a duty.
  claim @market.prices
    == if @summer == 1 {
      Market.usual().prices
    } else {
      Market.under(year_after(@seed, @summer - 1).1).prices
    }

pub Game is Bytes

pub fn Game.new(seed: u32) -> Game {
  var rng = random.new(seed)
  Game.in_valley(landscape.new_valley(edit rng), seed)
}

pub fn Game.in_valley(take valley: Valley, seed: u32 = 0) -> Game {
  proved require valley.is_walled()

  proof river.each_kingdom_has_its_edge(valley.river, town(:quibble))
  Game { seed, valley, at: town(:quibble), side: :quibble, market: Market.usual() }
}

// In every summer, whatever she has dug, each town is in its own kingdom and no flood wets it. That
// follows from Game's claims, but the proofs about winters and the map's marks need it stated.
pub proof fn the_towns_are_safe(game: Game, kingdom: Kingdom, flood: Flood) {
  claim game.valley.river.kingdom_at(town(kingdom)) == some(kingdom)
  claim if game.valley.spring(flood) returns spring { not spring.washes(town(kingdom)) }

  river.each_kingdom_has_its_edge(game.valley.river, town(kingdom))
}

pub fn Game.is_wading(self) -> Bool { @valley.river.covers(@at) }

// Duty falls due when she climbs out of the river in the kingdom that she didn't come from.
pub fn Game.walk(edit self, direction: Direction) {
  claim succeeds
    == old (@at.toward(direction) is some(next)
      and @days >= (if @valley.river.covers(next) { 3 } else { 1 })
      and (@valley.river.kingdom_at(next) != some(@side.other())
        or @purse >= @market.duty_on(@pack)))
  claim if fails { identical(self, old self) }
  claim if succeeds {
    some(@at) == (old @at).toward(direction)
      and @days == old @days - if @is_wading() { 3 } else { 1 }
  }

  claim @purse == old @purse - if @side == old @side { 0 } else { @market.duty_on(@pack) }
  claim identical(self, Game { ..old self, at: @at, side: @side, days: @days, purse: @purse })

  // She can't be charged for crossing a border that she couldn't see. The claim on her purse would
  // allow that, since it doesn't say when her side changes.
  claim if not (old self).is_wading() { @side == old @side and @purse == old @purse }

  // Nor can she be charged before she has landed.
  claim if @is_wading() { @side == old @side and @purse == old @purse }

  to = @at.toward(direction) else fail Refusal.edge_of_map
  landing = @valley.river.kingdom_at(to)
  proof if not @is_wading() and landing is not none {
    river.dry_neighbors_share_a_kingdom(@valley.river, @at, to)
  }

  days = if landing is none { wading_days } else { walking_days }
  duty = if landing == some(@side.other()) { @market.duty_on(@pack) } else { 0 }
  if days > @days { fail Refusal.no_days }
  if duty > @purse { fail Refusal.no_coins_for_duty }

  @days -= days
  @purse -= duty
  @at = to
  @side = landing else @side
}
