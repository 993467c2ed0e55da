// Going to town with `g`, on the screen.
import ./app { App }
import ./game
import ./screens { camp_until, first_trade, glyph_at, message_on, press, screen_after }

test "g takes her and her pack to market, and one u takes the whole trip back" {
  var app = App.new(7)
  neck = press(edit app, "\rt\rhhhhhjjjjjjjj")
  expect neck.contains("87 days left")

  screen = press(edit app, "g")
  expect message_on(screen) == "You reach Quibble's market in 13 days."
  expect screen.contains("74 days left  0 coins  pack 10/10")
  expect app.game().at == game.town(:quibble) and app.mode is :walking
  expect press(edit app, "u") == neck
}

test "once the river has moved her over the border, g goes to that side's town" {
  var app = App.new(7)
  screen = press(edit app, first_trade + "wy\rg")
  expect message_on(screen) == "You reach Cavil's market in 16 days."
  expect screen.contains("84 days left")
  expect press(edit app, "\rs\r").contains("100 coins  pack 0/10")
}

test "from midstream, g goes back to the side that she left" {
  var app = App.new(7)
  expect press(edit app, "\rt\rjjjjj").contains("91 days left") and app.game().is_wading()

  screen = press(edit app, "g")
  expect message_on(screen) == "You reach Quibble's market in 7 days."
  expect screen.contains("84 days left  0 coins  pack 10/10") and screen.contains("Quibble market")
}

test "g cuts across the other kingdom only with an empty pack" {
  // She wades in from the east at (18, 12), with a wide tongue of Cavil between her and town.
  keys = "l".repeat(11) + "j".repeat(11) + "hhhjg"
  expect message_on(screen_after(App.new(7), keys)) == "You reach Quibble's market in 22 days."

  laden = screen_after(App.new(7), "\rl\r" + keys)
  expect message_on(laden) == "You reach Quibble's market in 28 days."
  expect laden.contains("42 days left  27 coins  pack 1/10")
}

test "g may use her last day" {
  screen = screen_after(App.new(7), "hhhhh" + "hl".repeat(45) + "g")
  expect screen.contains("  0 days left") and screen.contains("Quibble market")
}

test "with too few days, g says how far town is, and isn't a move" {
  var app = App.new(7)
  _ = press(edit app, "jphhhh" + "hl".repeat(44))
  before = copy app
  expect message_on(press(edit app, "g")) == "Town is 5 days away, and you have 4 left."
  expect app == App { ..before, message: app.message } and app.game().days == 4
  expect press(edit app, "u").contains("  5 days left")
}

test "in town, g says so, and isn't a move" {
  var app = App.new(7)
  screen = press(edit app, "g")
  expect message_on(screen) == "You're in town already." and screen.contains("100 days left")
  expect press(edit app, "u").contains("nothing to undo") and app.record().is_empty()
}

test "both of g's messages say 1 day for one" {
  screen = screen_after(App.new(7), "gujg")
  expect message_on(screen) == "You reach Quibble's market in 1 day." and screen.contains("98 days")
  expect message_on(screen_after(App.new(7), "jp" + "hl".repeat(48) + "g"))
    == "Town is 1 day away, and you have 0 left."
}

test "g does nothing while she looks, reads the help, has a box open or watches a flood" {
  var app = App.new(7)
  summers = each("", camp_until(10))
  screen = press(edit app, summers + "hhhhh" + each("x", "?", "\r", "q", "qr", "w", "wy"))
  before = copy app
  expect press(edit app, "g") == screen and app == before
}

test "a g that did nothing isn't saved up for when she walks again" {
  screen = screen_after(App.new(7), "hhhhhxgx\rg\r")
  expect screen.contains("95 days left") and glyph_at(screen, 5, 0) == "@ "
}
