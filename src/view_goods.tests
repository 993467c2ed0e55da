// Goods on the screen: the market, her stores, and their marks on the map.
import ./app { App }
import ./fixtures { walk_to }
import ./grid { Cell }
import ./screens { app_with, glyph_at, looped_app, press, screen_after, worn_app }

// The words on each line of the open dialog.
fn dialog_rows(screen: Str) -> List<Text> {
  screen.lines()
    .filter_map(line => line.split_text("│").get(1).map(row => row.words().list().join(" ")))
}

// Each cell that holds goods has its mark, unless it's under the cursor.
fn check_stores_are_marked(app: App, screen: Str) {
  for cell in grid.all_cells() {
    if app.game().stored_at(cell).is_empty() { continue }

    mark = if app.mode is :surveying(survey) and survey.cursor == cell {
      "><"
    } else if app.game().at == cell {
      "@]"
    } else if app.forecast is some(flood) and app.shown_valley().spring(flood).washes(cell) {
      "!!"
    } else {
      "[]"
    }

    expect glyph_at(screen, cell.x, cell.y) == mark
  }
}

test "the market's dialog buys and sells one crate, or as many as it can" {
  expect screen_after(looped_app(), "\r").contains("for sale")
  expect screen_after(looped_app(), "\rlllh\r").contains("24 coins  pack 2/10")
  expect screen_after(looped_app(), "\rjt\r").contains("2 coins  pack 2/10")
  expect screen_after(looped_app(), "\rts\x1b").contains("30 coins  pack 0/10")
}

test "buying all is refused only if she can't buy any" {
  expect not screen_after(looped_app(), "\rjt").contains("afford")
    and screen_after(looped_app(), "\rjtt").contains("afford")
  expect screen_after(looped_app(), "\rkt").contains("only for sale across the river")
}

test "a town's stall shows this summer's prices, and the crates that it has left" {
  in_cavil = each(false, true)
  screen = screen_after(
    App.new(7),
    "wy\rwy\r" + (if in_cavil { "j".repeat(17) + "lllll" } else { "" }) + "\rll",
  )
  expected: List<Text> = if in_cavil {
    ["wool 10 - -", "amber 54 - -", "salt 3 38 2", "silk 14 12 -"]
  } else {
    ["wool 3 38 2", "amber 14 12 -", "salt 10 - -", "silk 36 - -"]
  }

  expect dialog_rows(screen)[1..5] == expected
}

test "stored goods show on the map, and in the panel" {
  stored = "\rt\rj\rsl\r"
  expect screen_after(looped_app(), stored).contains("Stored 9 wool")
    and screen_after(looped_app(), stored).contains("pack 1/10")
  expect screen_after(looped_app(), stored + "j").lines()[2].find_bytes("[]") == 20
  expect screen_after(looped_app(), "j".repeat(12) + "\r").contains("can't do that in the river")
}

test "a store's dialog counts each good, and the panel lists the store that she's looking at" {
  stored = "\rlllljl\rj\rhhhjh"
  expect dialog_rows(screen_after(looped_app(), stored))[1..5]
    == ["wool 3 1", "amber 1 -", "salt - -", "silk - -"]
  expect screen_after(looped_app(), stored + "\rjxk").contains("Stored 3 wool, 1 amber")
  expect not screen_after(looped_app(), stored + "\rxj").contains("Stored")
}

test "a store's dialog starts at the good that she carries, or has left there" {
  var app = App.new(7)
  expect press(edit app, "\rjl\rj\rs").contains("Stored 1 amber")
  expect press(edit app, "\r\rt").contains("99 days left  16 coins  pack 1/10")
}

test "a store on Quibble's name shows whole while she walks, looks or reads a forecast" {
  east = each(1..=5)
  stored = "\rt\r" + "l".repeat(east) + "\rs\rj"
  screen = screen_after(App.new(7), stored + "f".repeat(each(0..=3)) + each("", "x"))
  expect glyph_at(screen, 10 + east, 0) == "[]"
}

test "a store on Cavil's name shows whole" {
  screen = screen_after(App.new(7), "\rl\r" + "j".repeat(17) + "l".repeat(6) + "\rs\rk")
  expect screen.contains("21 coins")
  expect glyph_at(screen, 16, 17) == "[]"
}

test "a town's name comes back when the store on it is emptied" {
  top_row = screen_after(App.new(7), "\rt\rl\rs\rj" + "k\rt\rj").lines()[1]
  expect top_row.contains("⌂⌂ Quibble ") and not top_row.contains("[]")
}

test "the peddler and the cursor are drawn over a store and a town's name" {
  expect glyph_at(screen_after(App.new(7), "l"), 11, 0) == "@ "
  expect glyph_at(screen_after(App.new(7), "\rt\rl\rs\r"), 11, 0) == "@]"
  expect glyph_at(screen_after(App.new(7), "\rt\rl\rs\r" + each("x", "jxk")), 11, 0) == "><"
}

test "the map marks a store on any cell that can hold one" {
  set_time_limit(120s)
  var start = copy worn_app().game()
  cell = Cell { x: each(0..grid.width), y: each(0..grid.height) }
  start.buy(:wool)
  walk_to(edit start, cell)
  if start.is_wading() { return }

  start.store(:wool)
  var app = app_with(start)
  (away, back) = if cell.y == 0 { ("j", "k") } else { ("k", "j") }

  // She steps off it and reads each forecast. Then she looks at it, sketches a ditch there and
  // reads them again.
  for keys in ["", away, "f", "f", "f", "fx", back, "d", away, "f", "f", "f"] {
    screen = press(edit app, keys)
    check_stores_are_marked(app, screen)
  }
}

test "a store stays marked as the flood sweeps up to it and over it" {
  var app = worn_app()
  _ = press(edit app, "\rt\rjjjjjj\rs\rkwy")
  for front in 0..grid.width {
    app.mode = :flooding(front)
    expect glyph_at(press(edit app, ""), 10, 6) == if front < 10 { "[]" } else { "!!" }
  }
}
