// Typing keys and reading the screen, for the tests to share. A Session runs the view with no
// terminal.
import extra/term_ui as ui
import extra/tui { Frame }
import ./app { App }
import ./fixtures { looped_valley, valley_with_a_worn_neck }
import ./game { Game }
import ./goods { Good }
import ./grid
import ./history { History }
import ./lobby { Lobby }
import ./map_view
import ./market { Prices }
import ./view

// README.md's first trade in valley 7, from after the help until she's ready to camp.
pub const first_trade = "\rt\rhhhhhjjjjjjjjdldldjjh"

// The same, and on until she has sold the wool in Cavil, in the second summer.
pub const first_sale: Text = first_trade + "wy\rjjjjjjjlllllllll\rs\r"

// From the first summer, she camps where she stands until this one.
pub fn camp_until(summer: Int) -> Text { "wy\r".repeat(summer - 1) }

// A whole game of camping in town, which makes 30 coins.
pub const idle_game: Text = camp_until(10) + "wy"

// A whole game in valley 7 that makes 100 coins.
pub const trading_game: Text = first_sale + "wy\r".repeat(8) + "wy"

pub fn app_with(take start: Game) -> App { App { history: History.new(start) } }

// The peddler starts at (10, 0), due north of the loop's neck.
pub fn looped_app() -> App { app_with(Game.in_valley(looped_valley(:loam))) }

// She starts there too, but a usual or a high flood would cut off the loop.
pub fn worn_app() -> App { app_with(Game.in_valley(valley_with_a_worn_neck(), seed: 1)) }

// A game or the list of valleys.
pub trait Viewed { show_on(edit self, edit provider: ui.ViewProvider) }

pub App is Viewed {
  fn show_on(edit self, edit provider: ui.ViewProvider) {
    with ui.View = edit provider { view.show(edit self) }
  }
}

pub Lobby is Viewed {
  fn show_on(edit self, edit provider: ui.ViewProvider) {
    with ui.View = edit provider { view.show_lobby(edit self) }
  }
}

// Returns the text on the screen after these keys are typed.
pub fn press<T: Viewed>(edit page: T, keys: Str) -> Text { frame_after(edit page, keys).text() }

// Like `press`, for a test that has no more use for the game.
pub fn screen_after(take app: App, keys: Str) -> Text { press(edit app, keys) }

pub fn frame_after<T: Viewed>(edit page: T, keys: Str) -> Frame {
  var session = ui.Session.new((80, 24))
  session.send_keys(keys, uses_alt: false)
  session.render((edit provider) => page.show_on(edit provider))
}

pub fn render(edit session: ui.Session, edit app: App) -> Text {
  session.render((edit provider) => app.show_on(edit provider)).text()
}

// What came of the last key, from the two lines that it may take.
pub fn message_on(screen: Str) -> Text {
  screen.lines()[grid.height + 3..grid.height + 5].join(" ").trim()
}

// The two columns of the screen that show this cell.
pub fn glyph_at(screen: Str, x: Int, y: Int) -> Text {
  screen.lines()[y + 1]
    .pad_end(map_view.columns)
    .char_list()[2 * x..2 * x + 2]
    .map(char => "{char}")
    .join("")
}

pub fn figure(word: Str) -> u8 { u8(word.to_int() else panic("that isn't a number")) }

// The table beside the foot of the map, which has a row for each good.
pub fn prices_on(screen: Str) -> List<Prices> {
  Good.all.map(good => {
    words = screen.lines()[1 + grid.height - Good.all.size + Int(good)].words().list()
    expect words.has(good.name)
    figures = words.last_items(3).map(word => figure(word))
    Prices { home: figures[0], abroad: figures[1], duty: figures[2] }
  })
}

// The usual prices of wool and salt, and of amber and silk.
pub const cheap = Prices { home: 3, abroad: 10, duty: 6 }
pub const dear = Prices { home: 14, abroad: 36, duty: 20 }
