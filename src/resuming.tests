import random
import ./screens { first_trade, idle_game, press }

fn record_after(keys: Str) -> Record {
  var app = App.new(7)
  _ = press(edit app, keys)
  app.record()
}

test "a game is under way from her first move, even if she undoes it" {
  expect record_after(each("j", "ju", "\rl", "wy", "wy\r")).progress is not none
}

test "looking, a refused move and an open box don't begin a game" {
  expect record_after(each("", "f", "xjd", "k", "d", "u", "\r", "w", "q", "?"))
    == Record { seed: 7 }
}

test "retiring or starting over ends the game under way" {
  expect record_after("jqry") == Record { seed: 7 }
  expect record_after(idle_game + each("", "r", "rjqry")) == Record { seed: 7, best: 30 }
  expect App.resume(Record { seed: 7, best: 30 })
    == App { history: History.new(Game.new(7)), best: 30 }
}

test "she comes back walking, whatever was open" {
  back = App.resume(record_after("jd" + each("f", "xjd", "\r", "w", "q", "qr", "?")))
  expect back.mode == :walking and back.forecast is none and back.game().days == 92
  expect back.message == "You take up where you left off."
}

test "only if she leaves during the flood does she come back to the spring's news" {
  during = App.resume(record_after(first_trade + "wy"))
  after = App.resume(record_after(first_trade + "wy\r"))
  expect during.message == "A usual flood. Duty free: 10 wool changed country!"
  expect during.game().summer == 2 and during.history.earlier.is_empty()
  expect after == App { ..during, message: "You take up where you left off." }
}

test "a record with a move that she couldn't have made isn't played" {
  progress = Progress { summer_start: Game.new(7), moves: [:walk(:north)] }
  expect App.resume(Record { seed: 7, progress }) fails :edge_of_map
}

test "leaving after every move makes no difference to a whole game" {
  set_time_limit(120s)
  seed = u32(each(0..4))
  var rng = random.new(seed), stayed = App.new(seed), left = App.new(seed)
  var steps: List<Text> = [
    "j", "jj", "k", "h", "l", "d", "p", "u", "\rt\r", "\rh\r", "\rjl\r", "wy",
  ]
  if each(false, true) { steps.push("g") }
  while stayed.best is none {
    keys = rng.choice(steps) else panic("there are steps")
    _ = press(edit stayed, keys)
    if stayed.mode is :flooding(_) { stayed.finish_flood() }
    _ = press(edit left, keys)
    left = App.resume(left.record())
    if stayed.best is none {
      expect left.game() == stayed.game() and left.history.earlier == stayed.history.earlier
    }

    // After a step out of the river, the Enter that was meant to close a box opens one.
    stayed.switch_to(:walking)
  }

  expect left.best == stayed.game().purse
}
