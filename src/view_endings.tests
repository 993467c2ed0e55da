// The end of a game on the screen: retiring, her best, quitting and starting over.
import ./app { App }
import ./screens { camp_until, idle_game, looped_app, press, screen_after, trading_game, worn_app }

test "after ten summers she retires, and can start again" {
  var app = worn_app()
  expect press(edit app, camp_until(10)).contains("your last summer")
  expect press(edit app, "w").contains("Retire now?")
  expect press(edit app, "n").contains("Summer 10/10")
  expect press(edit app, "wy").contains("You made 30 coins")

  if each(true, false) {
    expect press(edit app, "r").contains("Summer 1/10") and app.game().seed == 1
  } else {
    _ = press(edit app, "v")
    expect app.next_valley == 2  // session.tests follows her there.
  }
}

test "a first purse or a larger one becomes her best, and an equal or a smaller one doesn't" {
  var app = App.new(7)
  first = press(edit app, idle_game)
  expect first.contains("You made 30 coins.") and first.contains("That's your best in this valley.")

  equal = press(edit app, "r" + idle_game)
  expect equal.contains("Your best here is 30 coins.") and not equal.contains("That's your best")

  larger = press(edit app, "r" + trading_game)
  expect larger.contains("You made 100 coins.") and larger.contains("That's your best")
  expect not larger.contains("Your best here")

  smaller = press(edit app, "r" + idle_game)
  expect smaller.contains("You made 30 coins.") and smaller.contains("Your best here is 100 coins.")
}

test "an empty purse is her best if it's her first" {
  expect screen_after(App.new(7), "\rt\r" + idle_game).contains("That's your best")
  expect screen_after(App.new(7), "\rt\r" + idle_game + "r\rt\r" + idle_game)
    .contains("best here is 0 coins")
}

test "q asks first, and says that the game is kept" {
  expect screen_after(looped_app(), "q").contains("game is kept")
    and screen_after(looped_app(), "qn") == screen_after(looped_app(), "")
}

test "the quit box asks before it discards the game, and leaves her best alone" {
  var app = App.new(7)
  asked = press(edit app, trading_game + "rjqr")
  expect asked.contains("Start over?") and asked.contains("99 days")
  expect press(edit app, each("n", "\x1b")).contains("99 days") and app.mode is :walking
  expect app.best == 100
  expect press(edit app, "qry").contains("100 days") and app.best == 100
}

test "a peddler who's ruined can start over without leaving" {
  var app = worn_app()
  expect press(edit app, "\rt\rjjjjjjjjjjjjwy\r").contains("0 coins  pack 0/10")
  expect press(edit app, "qry").contains("Summer 1/10 in Quibble  100 days left  30 coins")
}
