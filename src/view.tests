// The screen as a whole: its map and panel, the flood's sweep, the warning, the help and its size.
// Each view_*.tests file has one other subject.
import ./fixtures { looped_valley }
import ./screens {
  app_with, camp_until, cheap, dear, glyph_at, idle_game, looped_app, press, prices_on, render,
  screen_after, worn_app,
}

test "the map shows the river, the soil and the banks that are crumbling" {
  var app = app_with(Game.in_valley(looped_valley(:sand)))
  screen = press(edit app, "")
  expect screen.lines()[2].starts_with("· · ") and screen.lines()[7].starts_with("~~~~")
  expect screen.contains("░░")
}

test "the panel describes the ground that she stands on" {
  expect screen_after(looped_app(), "").contains("Quibble market")
  expect screen_after(looped_app(), "j").contains("Inland Quibble")
  expect screen_after(looped_app(), "j".repeat(12)).contains("The river")

  bank = screen_after(looped_app(), "j".repeat(13) + "hh")
  expect bank.contains("Bank of Cavil") and bank.contains("8, loam (dig 7d)")
  expect bank.contains("+3, outside") and bank.contains("0 of 8")
}

test "the flood sweeps in from the west, can't be undone as it does, and ends by itself" {
  var app = worn_app(), session = ui.Session.new((80, 24))
  session.send_keys("wyunx")
  var screens: List<Text> = [render(edit session, edit app)]
  for _ in 0..60 {
    session.advance(flood_beat)
    screens.push(render(edit session, edit app))
  }

  expect glyph_at(screens[9], 9, 10) == "$$" and glyph_at(screens[9], 10, 10) == "- "
  expect glyph_at(screens[40], 10, 10) == "$$" and screens[40].contains("Summer 1/")
  expect screens[60].contains("Summer 2/") and not screens[60].contains("$$")
}

test "the warning that the game isn't being saved shows whatever is open, and hides no figure" {
  var app = App { ..worn_app(), is_unsaved: true }
  expect prices_on(press(edit app, "")) == [cheap, dear, cheap, dear]
  keys = each("", "?", "x", "f", "\r", "w", "wy", "qr", camp_until(10) + "w", idle_game)
  expect press(edit app, keys).count("This game isn't being saved") == 1
}

test "the help fits on the screen" {
  page = screen_after(looped_app(), "?")
  expect page.contains("Let the River Carry It")
    and page.contains("ditch.")
    and not page.contains("…")
  expect screen_after(looped_app(), "?\r") == screen_after(looped_app(), "")
}

test "the help warns that the river may pass a ditch by" {
  page = screen_after(looped_app(), "?").words().list().join(" ")
  expect page.contains("the river may find an easier way") and not page.contains("to make sure")
}

test "the line of keys and the help both mention g" {
  expect screen_after(looped_app(), "").lines()[23]
    == "←↑↓→ walk  g town  Enter goods  d dig  p plant  x look  f floods  u undo  w camp"
  expect screen_after(looped_app(), "?")
    .words()
    .list()
    .join(" ")
    .contains("g goes to your side's town")
}

test "the help says how games are kept, down to its last words" {
  page = screen_after(looped_app(), "?").words().list().join(" ")
  expect page.contains("RIVER_HOME") and page.contains("~/.let-the-river-carry-it")
  expect page.ends_with("another copy is playing it. Enter play q quit")
}

test "a terminal that's too small says so, and no key plays" (columns: u8, rows: u8) {
  var app = looped_app(), session = ui.Session.new((Int(columns), Int(rows)))
  _ = render(edit session, edit app)
  session.send_keys("j")
  screen = render(edit session, edit app)
  is_too_small = columns < 80 or rows < 24
  expect app.game().days == if is_too_small { 100 } else { 99 }
  expect screen.contains("needs a") == is_too_small or columns < 20 or rows < 2
}

test "no run of keys breaks the screen" (choices: List<u8>, in_last_summer: Bool) {
  var app = worn_app(), session = ui.Session.new((80, 24))
  while in_last_summer and not app.game().is_last_summer() { app.finish_flood() }

  _ = render(edit session, edit app)
  for choice in choices.first_items(40) {
    events = session.active_events()
    session.send_event(events[choice % events.size])
    expect render(edit session, edit app)
      .contains(if app.mode is :reading_help { "The trick" } else { "Summer" })
  }
}
