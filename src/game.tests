import ./fixtures { looped_valley }

// The peddler starts at (10, 0), due north of the loop's neck.
fn looped_game() -> Game { Game.in_valley(looped_valley(:clay)) }

fn Game.walk_far(edit self, direction: Direction, steps: Int) {
  for _ in 0..steps { @walk(direction) }
}

test "a step takes a day, and a step into the river takes three" {
  var game = looped_game()
  game.walk_far(:south, 11)
  expect game.days == 89 and not game.is_wading()
  game.walk(:south)
  expect game.days == 86 and game.is_wading()
}

test "she's in the kingdom that she left until she climbs the other bank" {
  var game = looped_game()
  game.walk_far(:south, 12)
  expect game.side == :quibble
  game.walk(:south)
  expect game.side == :cavil
}

test "she can't walk off the map, or past the end of summer" {
  var game = looped_game()
  expect game.walk(:north) fails :edge_of_map
  game.days = 13
  game.walk_far(:south, 11)
  expect game.walk(:south) fails :no_days
  game.walk_far(:north, 2)
  expect game.walk(:north) fails :no_days
}
