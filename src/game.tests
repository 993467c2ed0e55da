import ./fixtures { looped_valley, valley_with_a_worn_neck }

// The peddler starts at (10, 0), due north of the loop's neck.
fn looped_game() -> Game { Game.in_valley(looped_valley(:clay)) }

fn Game.walk_far(edit self, direction: Direction, steps: Int) {
  for _ in 0..steps { @walk(direction) }
}

test "a step takes a day, and a step into the river takes three" {
  var game = looped_game()
  game.walk_far(:south, 11)
  expect game.days == 89 and not game.is_wading()
  game.walk(:south)
  expect game.days == 86 and game.is_wading()
}

test "she's in the kingdom that she left until she climbs the other bank" {
  var game = looped_game()
  game.walk_far(:south, 12)
  expect game.side == :quibble
  game.walk(:south)
  expect game.side == :cavil
}

test "she can't walk off the map, or past the end of summer" {
  var game = looped_game()
  expect game.walk(:north) fails :edge_of_map
  game.days = 13
  game.walk_far(:south, 11)
  expect game.walk(:south) fails :no_days
  game.walk_far(:north, 2)
  expect game.walk(:north) fails :no_days
}

fn Game.buy_many(edit self, good: Good, crates: Int) {
  for _ in 0..crates { @buy(good) }
}

test "a town sells only what it makes, while her coins last" {
  var game = looped_game()
  expect game.buy(:salt) fails :not_made_here
  game.buy_many(:amber, 2)
  expect game.purse == 2 and game.pack.count(:amber) == 2
  expect game.buy(:wool) fails :no_coins
}

test "she can't buy more than her pack holds, or than the town has" {
  var game = Game { ..looped_game(), purse: 1000 }
  game.buy_many(:amber, 10)
  expect game.buy(:amber) fails :pack_is_full
  game.pack = Load {}
  game.buy_many(:amber, 2)
  expect game.buy(:amber) fails :sold_out
}

test "selling a crate back undoes buying it" {
  var game = looped_game()
  game.buy(:wool)
  game.sell(:wool)
  expect game.purse == 30 and game.market == Market.usual()
  expect game.sell(:wool) fails :none_in_pack
}

test "foreign goods fetch more, but only in town" {
  var game = looped_game()
  game.pack.add_crate(:silk)
  game.walk(:south)
  expect game.sell(:silk) fails :not_in_town
  expect game.buy(:wool) fails :not_in_town
  game.walk(:north)
  game.sell(:silk)
  expect game.purse == 66
}

// She's wading at the bottom of the loop, with 24 coins and two crates of wool.
fn game_in_midstream() -> Game {
  var game = looped_game()
  game.buy_many(:wool, 2)
  game.walk_far(:south, 12)
  game
}

test "duty is charged once for each crossing, in both directions" {
  var game = game_in_midstream()
  expect game.purse == 24
  game.walk_far(:south, 2)
  expect game.purse == 12
  game.walk_far(:north, 3)
  expect game.purse == 0 and game.side == :quibble
}

test "wading in and turning back is free" {
  var game = game_in_midstream()
  game.walk(:east)
  game.walk(:north)
  expect game.purse == 24 and game.side == :quibble
}

test "if she can't pay, she can't land, but she can go back" {
  var game = Game { ..game_in_midstream(), purse: 11 }
  expect game.walk(:south) fails :no_coins_for_duty
  game.walk(:north)
}

test "an empty pack crosses free, even with an empty purse" {
  var game = Game { ..looped_game(), purse: 0 }
  game.walk_far(:south, 13)
  expect game.side == :cavil
}

// The channel runs along all four sides of this cell in valley 7, which meets Cavil at a corner.
const shut_in = Cell { x: 3, y: 9 }

test "wading to land that the channel shuts in costs duty only from the other kingdom" {
  var game = Game.new(7)
  expect shut_in.neighbors().all(cell => game.valley.river.covers(cell))
  game.buy(:wool)
  game.walk_far(:west, 7)
  game.walk_far(:south, 9)
  expect game.at == shut_in and game.side == :cavil and game.purse == 27 - 6

  game.walk(:south)
  game.walk(:west)
  expect not game.is_wading() and game.side == :cavil and game.purse == 27 - 6
}

test "crates stay where she stores them, until she fetches them" {
  var game = looped_game()
  game.buy_many(:wool, 3)
  game.walk(:south)
  for _ in 0..2 { game.store(:wool) }
  expect game.store(:amber) fails :none_in_pack

  game.walk(:south)
  expect game.fetch(:wool) fails :none_stored
  game.walk(:north)
  game.fetch(:wool)
  expect game.pack.count(:wool) == 2 and game.stored_at(game.at).count(:wool) == 1
}

test "she can't store in the river, or fetch into a full pack" {
  var wading = game_in_midstream()
  expect wading.store(:wool) fails :in_the_river

  var game = looped_game()
  game.buy_many(:wool, 10)
  game.stores[game.at.index()].add_crate(:silk)
  expect game.fetch(:silk) fails :pack_is_full
}

// She has left a crate of wool inland at (10, 1), two on the neck at (10, 6) and three in the loop
// at (10, 10), where she stands with four more and no coins.
fn game_with_stores() -> Game {
  var game = Game.in_valley(valley_with_a_worn_neck())
  game.buy_many(:wool, 10)
  for (steps, crates) in [(1, 1), (5, 2), (4, 3)] {
    game.walk_far(:south, steps)
    for _ in 0..crates { game.store(:wool) }
  }

  game
}

test "a cutoff takes her and her stores over the border free, and the water takes what's on the neck" {
  var game = game_with_stores()
  outcome = game.outcome(game.valley.spring(:high))
  expect (outcome.stayed.total(), outcome.lost.total(), outcome.moved.total()) == (1, 2, 7)

  game.pass_winter(:high)
  expect game.side == :cavil and game.purse == 0 and game.days == 100 and game.summer == 2
  expect game.stored_at(Cell { x: 10, y: 1 }).total() == 1
  expect game.stored_at(Cell { x: 10, y: 6 }).is_empty()

  for _ in 0..3 { game.fetch(:wool) }
  game.walk_far(:south, 7)
  game.walk_far(:east, 5)
  for _ in 0..7 { game.sell(:wool) }
  expect game.purse == 70
}

test "if the water takes her camp, she loses her pack and starts again in town" {
  var game = game_with_stores()
  game.walk_far(:north, 4)
  expect game.outcome(game.valley.spring(:high)).must_swim
  game.pass_winter(:high)
  expect game.is_in_town() and game.side == :quibble and game.pack.is_empty()
}

test "wintering in midstream isn't a way to dodge the duty" {
  var game = game_in_midstream()
  game.pass_winter(each(Flood.all))
  expect game.side == :quibble and game.pack.is_empty()
}

test "about half of all floods are usual, and a quarter are high" {
  floods = List.filled_by(1000, seed => Game { ..looped_game(), seed: u32(seed) }.coming_flood())
  expect 450 < floods.count(flood => flood == :usual) < 550
  expect 200 < floods.count(flood => flood == :high) < 300
}

test "two ditches through the neck cut off the loop in any flood" {
  var game = looped_game()
  game.walk_far(:south, 6)
  game.dig()
  game.walk(:east)
  game.dig()
  game.walk_far(:south, 4)
  expect game.days == 100 - 11 - 2 * 11

  game.pass_winter(each(Flood.all))
  expect game.side == :cavil and game.valley.plot(Cell { x: 10, y: 6 }).cover == :grass
}

test "willows keep a worn neck from being cut" {
  var game = Game.in_valley(valley_with_a_worn_neck())
  game.walk_far(:south, 6)
  game.plant()
  expect game.days == 91
  game.walk_far(:south, 4)
  game.pass_winter(each(Flood.all))
  expect game.side == :quibble
}

test "digging and planting need bare, dry soil, and enough days" {
  var game = looped_game()
  expect game.dig() fails :solid_rock
  expect game.plant() fails :solid_rock
  game.buy(:wool)

  game.walk(:south)
  game.dig()
  expect game.plant() fails :ditch_in_the_way
  game.walk(:south)
  game.plant()
  expect game.dig() fails :willow_in_the_way
  game.walk(:south)
  game.store(:wool)
  expect game.dig() fails :goods_in_the_way

  game.walk(:south)
  game.days = 2
  expect game.dig() fails :no_days
  expect game.plant() fails :no_days

  var wading = game_in_midstream()
  expect wading.dig() fails :in_the_river
}

test "the decree that was proclaimed sets next summer's prices, and the stalls are restocked" {
  var game = Game { ..looped_game(), seed: u32(each(0..6)) }
  game.buy(:amber)
  decree = game.coming_decree()
  game.pass_winter(:low)
  expect game.market == Market.under(decree) and game.market.for_sale.count(:amber) == 12
}
