// In valley 11, the quickest way north from this tip of Quibble is over a spit of Cavil.
fn game_behind_a_loop() -> Game { Game { ..Game.new(11), at: Cell { x: 10, y: 11 } } }

const one_crate = Load { crates: [1, 0, 0, 0] }

test "a trip changes only where she is and her days" {
  before = game_behind_a_loop()
  var game = copy before
  game.go_to_town()
  expect game == Game { ..before, at: town(:quibble), days: 85 }
  expect game.go_to_town() fails :already_in_town
}

test "with goods she goes around the other kingdom, whether or not she could pay its duty" {
  before = Game { ..game_behind_a_loop(), pack: one_crate, purse: each(0, 1000) }
  var game = copy before
  game.go_to_town()
  expect game == Game { ..before, at: town(:quibble), days: 83 }
}

test "a trip may take her last day, but no more" {
  var game = Game { ..game_behind_a_loop(), days: 14 }
  expect game.go_to_town() fails :no_days
  game.days = 15
  game.go_to_town()
  expect game.is_in_town() and game.days == 0
}

data Place { at: Cell, side: Kingdom }
data Step { from: Place, to: Place, days: Int }

// She can be on either side in the river, but only on one ashore.
fn places_in(valley: Valley) -> List<Place> {
  grid.all_cells()
    .flat_map(at => Kingdom.all.map(side => Place { at, side }))
    .filter(place => valley.river.kingdom_at(place.at) != place.side.other())
}

// Tries every step from every place, and keeps those that cost her no coins.
fn free_steps(start: Game) -> List<Step> {
  var steps = List<Step>()
  for from in places_in(start.valley) {
    for direction in Direction.all {
      var game = Game { ..start, at: from.at, side: from.side }
      game.walk(direction) catch _ { continue }
      to = Place { at: game.at, side: game.side }
      if game.purse == start.purse { steps.push(Step { from, to, days: start.days - game.days }) }
    }
  }

  steps
}

// A slow model, which knows the rules only by the steps that she could take by hand.
fn fewest_days(steps: [Step], goal: Place) -> Map<Place, Int> {
  var fewest = Map.of_pairs([(goal, 0)])
  loop {
    before = copy fewest
    for step in steps {
      days = step.days + (fewest.get(step.to) else continue)
      fewest[step.from] = min(days, fewest.get(step.from) else days)
    }

    if fewest == before { return fewest }
  }
}

test "from anywhere, a trip takes as long as the quickest walk that costs no coins" {
  set_time_limit(120s)
  seed = each(0..10)
  var start = Game.new(u32(seed))
  for _ in 0..seed { start.pass_winter(start.coming_flood()) }
  start.pack = each(Load {}, one_crate)

  steps = free_steps(start)
  for side in Kingdom.all {
    fewest = fewest_days(steps, Place { at: town(side), side })
    for place in places_in(start.valley).filter(each => each.side == side) {
      expect Game { ..start, at: place.at, side }.days_to_town() == fewest.get(place)
    }
  }
}
