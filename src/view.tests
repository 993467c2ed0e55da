import random
import ./fixtures { looped_valley, walk_to }
import ./grid { Cell }
import ./screens {
  camp_until, cheap, dear, first_sale, glyph_at, idle_game, looped_app, message_on, press,
  prices_on, render, screen_after, trading_game, worn_app,
}

test "the map shows the river, the soil and the banks that are crumbling" {
  var app = App { game: Game.in_valley(looped_valley(:sand)) }
  screen = press(edit app, "")
  expect screen.lines()[2].starts_with("· · ") and screen.lines()[7].starts_with("~~~~")
  expect screen.contains("░░")
}

test "arrows and letters both walk" {
  expect screen_after(looped_app(), "jjlkh")
    == screen_after(looped_app(), "\x1b[B\x1b[B\x1b[C\x1b[A\x1b[D")
  expect screen_after(looped_app(), "jjlkh").contains("95 days left")
  expect screen_after(looped_app(), "jjlkh").lines()[2].find('@') == 20
}

test "a refusal is explained until the next step" {
  expect screen_after(looped_app(), "k").contains("no farther")
    and not screen_after(looped_app(), "kj").contains("no farther")
}

test "the panel describes the ground that she stands on" {
  expect screen_after(looped_app(), "").contains("Quibble market")
  expect screen_after(looped_app(), "j").contains("Inland Quibble")
  expect screen_after(looped_app(), "j".repeat(12)).contains("The river")

  bank = screen_after(looped_app(), "j".repeat(13) + "hh")
  expect bank.contains("Bank of Cavil") and bank.contains("8, loam (dig 7d)")
  expect bank.contains("+3, outside") and bank.contains("0 of 8")
}

test "the market's dialog buys and sells one crate, or as many as it can" {
  expect screen_after(looped_app(), "\r").contains("for sale")
  expect screen_after(looped_app(), "\rlllh\r").contains("24 coins  pack 2/10")
  expect screen_after(looped_app(), "\rjt\r").contains("2 coins  pack 2/10")
  expect screen_after(looped_app(), "\rts\x1b").contains("30 coins  pack 0/10")
}

test "buying all is refused only if she can't buy any" {
  expect not screen_after(looped_app(), "\rjt").contains("afford")
    and screen_after(looped_app(), "\rjtt").contains("afford")
  expect screen_after(looped_app(), "\rkt").contains("only for sale across the river")
}

test "she's told the duty in midstream, before she pays it" {
  expect screen_after(looped_app(), "\rll\r" + "j".repeat(12)).contains("Cavil will want 12 coins")
  expect screen_after(looped_app(), "\rll\r" + "j".repeat(13)).contains("charge you 12 coins")
  expect screen_after(looped_app(), "j".repeat(13)).contains("nothing to charge")
}

test "stored goods show on the map, and in the panel" {
  stored = "\rt\rj\rsl\r"
  expect screen_after(looped_app(), stored).contains("Stored 9 wool")
    and screen_after(looped_app(), stored).contains("pack 1/10")
  expect screen_after(looped_app(), stored + "j").lines()[2].find_bytes("[]") == 20
  expect screen_after(looped_app(), "j".repeat(12) + "\r").contains("can't do that in the river")
}

test "a store's dialog counts each good, and the panel lists the store that she's looking at" {
  stored = "\rlllljl\rj\rhhhjh"
  expect dialog_rows(screen_after(looped_app(), stored))[1..5]
    == ["wool 3 1", "amber 1 -", "salt - -", "silk - -"]
  expect screen_after(looped_app(), stored + "\rjxk").contains("Stored 3 wool, 1 amber")
  expect not screen_after(looped_app(), stored + "\rxj").contains("Stored")
}

// The words on each line of the open dialog.
fn dialog_rows(screen: Str) -> List<Text> {
  screen.lines()
    .filter_map(line => line.split_text("│").get(1).map(row => row.words().list().join(" ")))
}

test "before she camps she sees what's at stake, and afterward what happened" {
  var app = worn_app()
  asked = press(edit app, "\rt\rjjjjjj\rh\rjjjjw")
  expect asked.contains("low    10 on the same side")
    and asked.contains("high   9 over the border, 1 lost")
  expect press(edit app, "n").contains("Summer 1")

  expect app.game.coming_flood() != :low
  told = press(edit app, "wy\r")
  expect told.contains("Summer 2") and told.contains("9 wool changed country")
  expect told.contains("took 1")
}

test "the camp box warns of a swim, even with ten crates of each fate" {
  salt_by_the_town = "\rt\rk\rs\rj"
  salt_to_the_neck = "\rt\r" + "h".repeat(7) + "k".repeat(12)
  store_and_dig = "k\rs\rjdldld" + "j".repeat(12) + "l".repeat(5)
  third_summer = salt_by_the_town + salt_to_the_neck + store_and_dig + salt_to_the_neck
  expect screen_after(App.new(7), first_sale + "wy\r" + third_summer + "w")
    .contains("usual  10 over the border, 10 on the same side, 10 lost, you swim")
}

test "the spring's news fits on the screen, even with all the crates that a game makes" {
  half = goods.Load { crates: [200, 60, 200, 60] }
  var app = looped_app()
  app.message = story.spring_news(:usual, game.Outcome { moved: half, lost: half, must_swim: true })
  expect press(edit app, "").contains("You swam for town.")
}

test "ditches and willows show on the map, and in the panel" {
  expect screen_after(looped_app(), "jd").contains("loam ditch")
    and screen_after(looped_app(), "jdj").contains("══")
  expect screen_after(looped_app(), "jp").contains("4, sapling willow")
    and screen_after(looped_app(), "jpj").contains("ψ")
  expect screen_after(looped_app(), "jpj").contains("Roots  2")
}

test "a ditch through a neck isn't promised to work if a flood would pass it by" {
  var app = App.new(4)
  told = message_on(press(edit app, "\rt\rlljjjjjjdldld"))
  expect press(edit app, "jjhwy\r").contains("Summer 2/10 in Quibble")
  expect told.ends_with("the river would settle here only after a low flood.")
}

test "the help warns that the river may pass a ditch by" {
  page = screen_after(looped_app(), "?").words().list().join(" ")
  expect page.contains("the river may find an easier way") and not page.contains("to make sure")
}

test "a ditch in the last summer isn't promised a spring" {
  expect message_on(screen_after(looped_app(), camp_until(10) + "jd"))
    == "You dig a ditch, though you'll retire before another flood."
}

test "the panel says what each flood would do to her cell" {
  var app = worn_app()
  neck = press(edit app, "jjjjjj")
  expect neck.contains("low    stays in Quibble") and neck.contains("usual  in the channel")
  expect press(edit app, "jjjj").contains("high   passes to Cavil")
}

test "f draws each flood's forecast in turn, and then puts it away" {
  var app = worn_app()
  plain = press(edit app, "\rt\rjjjjjj\rh\rjjjj\rh\rj")
  low = press(edit app, "f")
  expect low.contains("LOW FLOOD") and glyph_at(low, 9, 10) == "- " and glyph_at(low, 10, 6) == "[]"

  usual = press(edit app, "f")
  expect glyph_at(usual, 9, 10) == "$$" and glyph_at(usual, 10, 10) == "[]"
  expect glyph_at(usual, 10, 6) == "!!"
    and glyph_at(usual, 11, 6) == "~~"
    and glyph_at(usual, 10, 12) == "::"
  expect press(edit app, "f").contains("HIGH FLOOD")
  expect press(edit app, "f") == plain
}

test "she can look at any cell without spending a day" {
  far = screen_after(looped_app(), "x" + "j".repeat(13) + "hh")
  expect far.contains("Bank of Cavil")
    and far.contains("100 days left")
    and glyph_at(far, 8, 13) == "><"
  expect glyph_at(screen_after(looped_app(), "xkkk"), 10, 0) == "><"
}

test "a sketched ditch changes the forecast, and is gone when she walks on" {
  sketched = "x" + "jjjjjjdld" + "jjjj"
  expect screen_after(looped_app(), sketched).contains("low    passes to Cavil")
  expect screen_after(looped_app(), sketched + "kkkkdjjjj").contains("low    stays in Quibble")
  expect screen_after(looped_app(), sketched + "x") == screen_after(looped_app(), "")
}

test "a sketch can't go on rock, or replace what's really there" {
  expect glyph_at(screen_after(looped_app(), "xhdj"), 9, 0) == "^^"
  expect screen_after(looped_app(), "jpxd").contains("sapling willow")
  expect screen_after(looped_app(), "jxp").contains("sapling willow")
}

test "u takes back one move at a time, and skips what was refused" {
  expect screen_after(looped_app(), "jdu") == screen_after(looped_app(), "j")
  expect screen_after(looped_app(), "\rtt\rkjpdjduuuuu") == screen_after(looped_app(), "")
  expect screen_after(looped_app(), "u").contains("nothing to undo")
}

test "whatever she types in a summer, a refusal costs nothing and undo takes it all back" {
  set_time_limit(120s)
  var rng = random.new(each(0..24)), app = worn_app()

  // Trips keep her near town, so half of the runs have none.
  keys = "jjjjjhlk\r\rttsdpxfu" + each("", "g")
  for _ in 0..40 {
    before = copy app.game
    said = copy app.message
    key = rng.choice(keys.char_list()) else panic("there are keys")
    _ = press(edit app, "{key}")
    is_refused = app.message != said and game.Refusal.all.any(each => each.message == app.message)
    if is_refused or app.mode is :surveying(_) { expect app.game == before }
  }

  for _ in 0..40 { app.undo() }
  expect app.game == worn_app().game
}

test "a spring can't be undone" {
  expect screen_after(looped_app(), "jwy\ru").contains("nothing to undo")
    and screen_after(looped_app(), "jwy\ru").contains("Summer 2")
}

test "a town's stall shows this summer's prices, and the crates that it has left" {
  in_cavil = each(false, true)
  screen = screen_after(
    App.new(7),
    "wy\rwy\r" + (if in_cavil { "j".repeat(17) + "lllll" } else { "" }) + "\rll",
  )
  expected: List<Text> = if in_cavil {
    ["wool 10 - -", "amber 54 - -", "salt 3 38 2", "silk 14 12 -"]
  } else {
    ["wool 3 38 2", "amber 14 12 -", "salt 10 - -", "silk 36 - -"]
  }

  expect dialog_rows(screen)[1..5] == expected
}

test "a store on Quibble's name shows whole while she walks, looks or reads a forecast" {
  east = each(1..=5)
  stored = "\rt\r" + "l".repeat(east) + "\rs\rj"
  screen = screen_after(App.new(7), stored + "f".repeat(each(0..=3)) + each("", "x"))
  expect glyph_at(screen, 10 + east, 0) == "[]"
}

test "a store on Cavil's name shows whole" {
  screen = screen_after(App.new(7), "\rl\r" + "j".repeat(17) + "l".repeat(6) + "\rs\rk")
  expect screen.contains("21 coins")
  expect glyph_at(screen, 16, 17) == "[]"
}

test "a town's name comes back when the store on it is emptied" {
  top_row = screen_after(App.new(7), "\rt\rl\rs\rj" + "k\rt\rj").lines()[1]
  expect top_row.contains("⌂⌂ Quibble ") and not top_row.contains("[]")
}

test "the peddler and the cursor are drawn over a store and a town's name" {
  expect glyph_at(screen_after(App.new(7), "l"), 11, 0) == "@ "
  expect glyph_at(screen_after(App.new(7), "\rt\rl\rs\r"), 11, 0) == "@]"
  expect glyph_at(screen_after(App.new(7), "\rt\rl\rs\r" + each("x", "jxk")), 11, 0) == "><"
}

// Each cell that holds goods has its mark, unless it's under the cursor.
fn check_stores_are_marked(app: App, screen: Str) {
  for cell in grid.all_cells() {
    if app.game.stored_at(cell).is_empty() { continue }

    mark = if app.mode is :surveying(survey) and survey.cursor == cell {
      "><"
    } else if app.game.at == cell {
      "@]"
    } else if app.forecast is some(flood) and app.shown_valley().spring(flood).washes(cell) {
      "!!"
    } else {
      "[]"
    }

    expect glyph_at(screen, cell.x, cell.y) == mark
  }
}

test "the map marks a store on any cell that can hold one" {
  set_time_limit(120s)
  var start = worn_app().game
  cell = Cell { x: each(0..grid.width), y: each(0..grid.height) }
  start.buy(:wool)
  walk_to(edit start, cell)
  if start.is_wading() { return }

  start.store(:wool)
  var app = App { game: start }
  (away, back) = if cell.y == 0 { ("j", "k") } else { ("k", "j") }

  // She steps off it and reads each forecast. Then she looks at it, sketches a ditch there and
  // reads them again.
  for keys in ["", away, "f", "f", "f", "fx", back, "d", away, "f", "f", "f"] {
    screen = press(edit app, keys)
    check_stores_are_marked(app, screen)
  }
}

test "after ten summers she retires, and can start again" {
  var app = worn_app()
  expect press(edit app, camp_until(10)).contains("your last summer")
  expect press(edit app, "w").contains("Retire now?")
  expect press(edit app, "n").contains("Summer 10/10")
  expect press(edit app, "wy").contains("You made 30 coins")

  if each(true, false) {
    expect press(edit app, "r").contains("Summer 1/10") and app.game.seed == 1
  } else {
    _ = press(edit app, "v")
    expect app.next_valley == 2  // session.tests follows her there.
  }
}

test "a first purse or a larger one becomes her best, and an equal or a smaller one doesn't" {
  var app = App.new(7)
  first = press(edit app, idle_game)
  expect first.contains("You made 30 coins.") and first.contains("That's your best in this valley.")

  equal = press(edit app, "r" + idle_game)
  expect equal.contains("Your best here is 30 coins.") and not equal.contains("That's your best")

  larger = press(edit app, "r" + trading_game)
  expect larger.contains("You made 100 coins.") and larger.contains("That's your best")
  expect not larger.contains("Your best here")

  smaller = press(edit app, "r" + idle_game)
  expect smaller.contains("You made 30 coins.") and smaller.contains("Your best here is 100 coins.")
}

test "an empty purse is her best if it's her first" {
  expect screen_after(App.new(7), "\rt\r" + idle_game).contains("That's your best")
  expect screen_after(App.new(7), "\rt\r" + idle_game + "r\rt\r" + idle_game)
    .contains("best here is 0 coins")
}

test "the quit box asks before it discards the game, and leaves her best alone" {
  var app = App.new(7)
  asked = press(edit app, trading_game + "rjqr")
  expect asked.contains("Start over?") and asked.contains("99 days")
  expect press(edit app, each("n", "\x1b")).contains("99 days") and app.mode is :walking
  expect app.best == 100
  expect press(edit app, "qry").contains("100 days") and app.best == 100
}

test "q asks first, and says that the game is kept" {
  expect screen_after(looped_app(), "q").contains("game is kept")
    and screen_after(looped_app(), "qn") == screen_after(looped_app(), "")
}

test "the warning that the game isn't being saved shows whatever is open, and hides no figure" {
  var app = App { ..worn_app(), is_unsaved: true }
  expect prices_on(press(edit app, "")) == [cheap, dear, cheap, dear]
  keys = each("", "?", "x", "f", "\r", "w", "wy", "qr", camp_until(10) + "w", idle_game)
  expect press(edit app, keys).count("This game isn't being saved") == 1
}

test "the flood sweeps in from the west, can't be undone as it does, and ends by itself" {
  var app = worn_app(), session = ui.Session.new((80, 24))
  session.send_keys("wyunx")
  var screens: List<Text> = [render(edit session, edit app)]
  for _ in 0..60 {
    session.advance(flood_beat)
    screens.push(render(edit session, edit app))
  }

  expect glyph_at(screens[9], 9, 10) == "$$" and glyph_at(screens[9], 10, 10) == "- "
  expect glyph_at(screens[40], 10, 10) == "$$" and screens[40].contains("Summer 1/")
  expect screens[60].contains("Summer 2/") and not screens[60].contains("$$")
}

test "a store stays marked as the flood sweeps up to it and over it" {
  var app = worn_app()
  _ = press(edit app, "\rt\rjjjjjj\rs\rkwy")
  for front in 0..grid.width {
    app.mode = :flooding(front)
    expect glyph_at(press(edit app, ""), 10, 6) == if front < 10 { "[]" } else { "!!" }
  }
}

test "the help fits on the screen" {
  page = screen_after(looped_app(), "?")
  expect page.contains("Let the River Carry It")
    and page.contains("ditch.")
    and not page.contains("…")
  expect screen_after(looped_app(), "?\r") == screen_after(looped_app(), "")
}

test "the line of keys and the help both mention g" {
  expect screen_after(looped_app(), "").lines()[23]
    == "←↑↓→ walk  g town  Enter goods  d dig  p plant  x look  f floods  u undo  w camp"
  expect screen_after(looped_app(), "?")
    .words()
    .list()
    .join(" ")
    .contains("g goes to your side's town")
}

test "the help says how games are kept, down to its last words" {
  page = screen_after(looped_app(), "?").words().list().join(" ")
  expect page.contains("RIVER_HOME") and page.contains("~/.let-the-river-carry-it")
  expect page.ends_with("another copy is playing it. Enter play q quit")
}

test "a terminal that's too small says so, and no key plays" (columns: u8, rows: u8) {
  var app = looped_app(), session = ui.Session.new((Int(columns), Int(rows)))
  _ = render(edit session, edit app)
  session.send_keys("j")
  screen = render(edit session, edit app)
  is_too_small = columns < 80 or rows < 24
  expect app.game.days == if is_too_small { 100 } else { 99 }
  expect screen.contains("needs a") == is_too_small or columns < 20 or rows < 2
}

test "a peddler who's ruined can start over without leaving" {
  var app = worn_app()
  expect press(edit app, "\rt\rjjjjjjjjjjjjwy\r").contains("0 coins  pack 0/10")
  expect press(edit app, "qry").contains("Summer 1/10 in Quibble  100 days left  30 coins")
}

test "no run of keys breaks the screen" (choices: List<u8>, in_last_summer: Bool) {
  var app = worn_app(), session = ui.Session.new((80, 24))
  while in_last_summer and not app.game.is_last_summer() { app.finish_flood() }

  _ = render(edit session, edit app)
  for choice in choices.first_items(40) {
    events = session.active_events()
    session.send_event(events[choice % events.size])
    expect render(edit session, edit app)
      .contains(if app.mode is :reading_help { "The trick" } else { "Summer" })
  }
}

test "while she looks, ? and q do nothing, and a sketch can be changed or rubbed out" {
  var app = App.new(7)
  looking = press(edit app, "x")
  expect press(edit app, "?") == looking and press(edit app, "q") == looking
  expect glyph_at(press(edit app, "jdj"), 10, 1) == "══"

  planted = press(edit app, "kpj")
  expect glyph_at(planted, 10, 1) == "ψ " and planted.contains("Roots  2")

  bare = press(edit app, "kpj")
  expect glyph_at(bare, 10, 1) == glyph_at(looking, 10, 1) and bare.contains("Roots  0")
  expect bare.contains("100 days")
}

test "a store's dialog starts at the good that she carries, or has left there" {
  var app = App.new(7)
  expect press(edit app, "\rjl\rj\rs").contains("Stored 1 amber")
  expect press(edit app, "\r\rt").contains("99 days left  16 coins  pack 1/10")
}

test "a forecast stays through steps and undo, but not through a winter" {
  var app = App.new(7)
  undone = press(edit app, "fjju")
  expect undone.contains("99 days") and undone.contains("LOW FLOOD")

  wintered = press(edit app, "wy\r")
  expect wintered.contains("Summer 2/10") and not wintered.contains("FLOOD")
}
