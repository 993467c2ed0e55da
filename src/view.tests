import random
import ./fixtures { looped_valley }
import ./screens {
  camp_until, cheap, dear, glyph_at, idle_game, looped_app, message_on, press, prices_on, render,
  screen_after, trading_game, worn_app,
}

test "the map shows the river, the soil and the banks that are crumbling" {
  var app = App { game: Game.in_valley(looped_valley(:sand)) }
  screen = press(edit app, "")
  expect screen.lines()[2].starts_with("· · ") and screen.lines()[7].starts_with("~~~~")
  expect screen.contains("░░")
}

test "arrows and letters both walk" {
  expect screen_after(looped_app(), "jjlkh")
    == screen_after(looped_app(), "\x1b[B\x1b[B\x1b[C\x1b[A\x1b[D")
  expect screen_after(looped_app(), "jjlkh").contains("95 days left")
  expect screen_after(looped_app(), "jjlkh").lines()[2].find('@') == 20
}

test "a refusal is explained until the next step" {
  expect screen_after(looped_app(), "k").contains("no farther")
    and not screen_after(looped_app(), "kj").contains("no farther")
}

test "the panel describes the ground that she stands on" {
  expect screen_after(looped_app(), "").contains("Quibble market")
  expect screen_after(looped_app(), "j").contains("Inland Quibble")
  expect screen_after(looped_app(), "j".repeat(12)).contains("The river")

  bank = screen_after(looped_app(), "j".repeat(13) + "hh")
  expect bank.contains("Bank of Cavil") and bank.contains("8, loam (dig 7d)")
  expect bank.contains("+3, outside") and bank.contains("0 of 8")
}

test "she's told the duty in midstream, before she pays it" {
  expect screen_after(looped_app(), "\rll\r" + "j".repeat(12)).contains("Cavil will want 12 coins")
  expect screen_after(looped_app(), "\rll\r" + "j".repeat(13)).contains("charge you 12 coins")
  expect screen_after(looped_app(), "j".repeat(13)).contains("nothing to charge")
}

test "ditches and willows show on the map, and in the panel" {
  expect screen_after(looped_app(), "jd").contains("loam ditch")
    and screen_after(looped_app(), "jdj").contains("══")
  expect screen_after(looped_app(), "jp").contains("4, sapling willow")
    and screen_after(looped_app(), "jpj").contains("ψ")
  expect screen_after(looped_app(), "jpj").contains("Roots  2")
}

test "a ditch through a neck isn't promised to work if a flood would pass it by" {
  var app = App.new(4)
  told = message_on(press(edit app, "\rt\rlljjjjjjdldld"))
  expect press(edit app, "jjhwy\r").contains("Summer 2/10 in Quibble")
  expect told.ends_with("the river would settle here only after a low flood.")
}

test "the help warns that the river may pass a ditch by" {
  page = screen_after(looped_app(), "?").words().list().join(" ")
  expect page.contains("the river may find an easier way") and not page.contains("to make sure")
}

test "a ditch in the last summer isn't promised a spring" {
  expect message_on(screen_after(looped_app(), camp_until(10) + "jd"))
    == "You dig a ditch, though you'll retire before another flood."
}

test "u takes back one move at a time, and skips what was refused" {
  expect screen_after(looped_app(), "jdu") == screen_after(looped_app(), "j")
  expect screen_after(looped_app(), "\rtt\rkjpdjduuuuu") == screen_after(looped_app(), "")
  expect screen_after(looped_app(), "u").contains("nothing to undo")
}

test "whatever she types in a summer, a refusal costs nothing and undo takes it all back" {
  set_time_limit(120s)
  var rng = random.new(each(0..24)), app = worn_app()

  // Trips keep her near town, so half of the runs have none.
  keys = "jjjjjhlk\r\rttsdpxfu" + each("", "g")
  for _ in 0..40 {
    before = copy app.game
    said = copy app.message
    key = rng.choice(keys.char_list()) else panic("there are keys")
    _ = press(edit app, "{key}")
    is_refused = app.message != said and game.Refusal.all.any(each => each.message == app.message)
    if is_refused or app.mode is :surveying(_) { expect app.game == before }
  }

  for _ in 0..40 { app.undo() }
  expect app.game == worn_app().game
}

test "a spring can't be undone" {
  expect screen_after(looped_app(), "jwy\ru").contains("nothing to undo")
    and screen_after(looped_app(), "jwy\ru").contains("Summer 2")
}

test "after ten summers she retires, and can start again" {
  var app = worn_app()
  expect press(edit app, camp_until(10)).contains("your last summer")
  expect press(edit app, "w").contains("Retire now?")
  expect press(edit app, "n").contains("Summer 10/10")
  expect press(edit app, "wy").contains("You made 30 coins")

  if each(true, false) {
    expect press(edit app, "r").contains("Summer 1/10") and app.game.seed == 1
  } else {
    _ = press(edit app, "v")
    expect app.next_valley == 2  // session.tests follows her there.
  }
}

test "a first purse or a larger one becomes her best, and an equal or a smaller one doesn't" {
  var app = App.new(7)
  first = press(edit app, idle_game)
  expect first.contains("You made 30 coins.") and first.contains("That's your best in this valley.")

  equal = press(edit app, "r" + idle_game)
  expect equal.contains("Your best here is 30 coins.") and not equal.contains("That's your best")

  larger = press(edit app, "r" + trading_game)
  expect larger.contains("You made 100 coins.") and larger.contains("That's your best")
  expect not larger.contains("Your best here")

  smaller = press(edit app, "r" + idle_game)
  expect smaller.contains("You made 30 coins.") and smaller.contains("Your best here is 100 coins.")
}

test "an empty purse is her best if it's her first" {
  expect screen_after(App.new(7), "\rt\r" + idle_game).contains("That's your best")
  expect screen_after(App.new(7), "\rt\r" + idle_game + "r\rt\r" + idle_game)
    .contains("best here is 0 coins")
}

test "the quit box asks before it discards the game, and leaves her best alone" {
  var app = App.new(7)
  asked = press(edit app, trading_game + "rjqr")
  expect asked.contains("Start over?") and asked.contains("99 days")
  expect press(edit app, each("n", "\x1b")).contains("99 days") and app.mode is :walking
  expect app.best == 100
  expect press(edit app, "qry").contains("100 days") and app.best == 100
}

test "q asks first, and says that the game is kept" {
  expect screen_after(looped_app(), "q").contains("game is kept")
    and screen_after(looped_app(), "qn") == screen_after(looped_app(), "")
}

test "the warning that the game isn't being saved shows whatever is open, and hides no figure" {
  var app = App { ..worn_app(), is_unsaved: true }
  expect prices_on(press(edit app, "")) == [cheap, dear, cheap, dear]
  keys = each("", "?", "x", "f", "\r", "w", "wy", "qr", camp_until(10) + "w", idle_game)
  expect press(edit app, keys).count("This game isn't being saved") == 1
}

test "the flood sweeps in from the west, can't be undone as it does, and ends by itself" {
  var app = worn_app(), session = ui.Session.new((80, 24))
  session.send_keys("wyunx")
  var screens: List<Text> = [render(edit session, edit app)]
  for _ in 0..60 {
    session.advance(flood_beat)
    screens.push(render(edit session, edit app))
  }

  expect glyph_at(screens[9], 9, 10) == "$$" and glyph_at(screens[9], 10, 10) == "- "
  expect glyph_at(screens[40], 10, 10) == "$$" and screens[40].contains("Summer 1/")
  expect screens[60].contains("Summer 2/") and not screens[60].contains("$$")
}

test "the help fits on the screen" {
  page = screen_after(looped_app(), "?")
  expect page.contains("Let the River Carry It")
    and page.contains("ditch.")
    and not page.contains("…")
  expect screen_after(looped_app(), "?\r") == screen_after(looped_app(), "")
}

test "the line of keys and the help both mention g" {
  expect screen_after(looped_app(), "").lines()[23]
    == "←↑↓→ walk  g town  Enter goods  d dig  p plant  x look  f floods  u undo  w camp"
  expect screen_after(looped_app(), "?")
    .words()
    .list()
    .join(" ")
    .contains("g goes to your side's town")
}

test "the help says how games are kept, down to its last words" {
  page = screen_after(looped_app(), "?").words().list().join(" ")
  expect page.contains("RIVER_HOME") and page.contains("~/.let-the-river-carry-it")
  expect page.ends_with("another copy is playing it. Enter play q quit")
}

test "a terminal that's too small says so, and no key plays" (columns: u8, rows: u8) {
  var app = looped_app(), session = ui.Session.new((Int(columns), Int(rows)))
  _ = render(edit session, edit app)
  session.send_keys("j")
  screen = render(edit session, edit app)
  is_too_small = columns < 80 or rows < 24
  expect app.game.days == if is_too_small { 100 } else { 99 }
  expect screen.contains("needs a") == is_too_small or columns < 20 or rows < 2
}

test "a peddler who's ruined can start over without leaving" {
  var app = worn_app()
  expect press(edit app, "\rt\rjjjjjjjjjjjjwy\r").contains("0 coins  pack 0/10")
  expect press(edit app, "qry").contains("Summer 1/10 in Quibble  100 days left  30 coins")
}

test "no run of keys breaks the screen" (choices: List<u8>, in_last_summer: Bool) {
  var app = worn_app(), session = ui.Session.new((80, 24))
  while in_last_summer and not app.game.is_last_summer() { app.finish_flood() }

  _ = render(edit session, edit app)
  for choice in choices.first_items(40) {
    events = session.active_events()
    session.send_event(events[choice % events.size])
    expect render(edit session, edit app)
      .contains(if app.mode is :reading_help { "The trick" } else { "Summer" })
  }
}
