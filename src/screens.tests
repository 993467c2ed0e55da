// Typing keys and reading the screen, for the tests to share. A Session runs the view with no
// terminal.
import extra/term_ui as ui
import extra/tui { Frame }
import ./app { App }
import ./grid
import ./lobby { Lobby }
import ./map_view
import ./view

// README.md's first trade in valley 7, from after the help until she's ready to camp.
pub const first_trade = "\rt\rhhhhhjjjjjjjjdldldjjh"

// The same, and on until she has sold the wool in Cavil, in the second summer.
pub const first_sale: Text = first_trade + "wy\rjjjjjjjlllllllll\rs\r"

// From the first summer, she camps where she stands until this one.
pub fn camp_until(summer: Int) -> Text { "wy\r".repeat(summer - 1) }

// A whole game of camping in town, which makes 30 coins.
pub const idle_game: Text = camp_until(10) + "wy"

// A whole game in valley 7 that makes 100 coins.
pub const trading_game: Text = first_sale + "wy\r".repeat(8) + "wy"

// A game or the list of valleys.
pub trait Viewed { show_on(edit self, edit provider: ui.ViewProvider) }

pub App is Viewed {
  fn show_on(edit self, edit provider: ui.ViewProvider) {
    with ui.View = edit provider { view.show(edit self) }
  }
}

pub Lobby is Viewed {
  fn show_on(edit self, edit provider: ui.ViewProvider) {
    with ui.View = edit provider { view.show_lobby(edit self) }
  }
}

// Returns the text on the screen after these keys are typed.
pub fn press<T: Viewed>(edit page: T, keys: Str) -> Text { frame_after(edit page, keys).text() }

// Like `press`, for a test that has no more use for the game.
pub fn screen_after(take app: App, keys: Str) -> Text { press(edit app, keys) }

pub fn frame_after<T: Viewed>(edit page: T, keys: Str) -> Frame {
  var session = ui.Session.new((80, 24))
  session.send_keys(keys, uses_alt: false)
  session.render((edit provider) => page.show_on(edit provider))
}

pub fn render(edit session: ui.Session, edit app: App) -> Text {
  session.render((edit provider) => app.show_on(edit provider)).text()
}

// What came of the last key, from the two lines that it may take.
pub fn message_on(screen: Str) -> Text {
  screen.lines()[grid.height + 3..grid.height + 5].join(" ").trim()
}

// The two columns of the screen that show this cell.
pub fn glyph_at(screen: Str, x: Int, y: Int) -> Text {
  screen.lines()[y + 1]
    .pad_end(map_view.columns)
    .char_list()[2 * x..2 * x + 2]
    .map(char => "{char}")
    .join("")
}
