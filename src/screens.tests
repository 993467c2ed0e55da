// Typing keys and reading the screen, for the tests to share. A Session runs the view with no
// terminal.
import extra/term_ui as ui
import extra/tui { Frame }
import ./app { App }
import ./grid
import ./map_view
import ./view

// README.md's first trade in valley 7, from after the help until she's ready to camp.
pub const first_trade = "\rt\rhhhhhjjjjjjjjdldldjjh"

// A whole game of camping in town, which makes 30 coins.
pub const idle_game: Text = "wy\r".repeat(9) + "wy"

// A whole game in valley 7 that makes 100 coins.
pub const trading_game: Text = first_trade + "wy\rjjjjjjjlllllllll\rs\r" + "wy\r".repeat(8) + "wy"

// Returns the text on the screen after these keys are typed.
pub fn press(edit app: App, keys: Str) -> Text { frame_after(edit app, keys).text() }

pub fn frame_after(edit app: App, keys: Str) -> Frame {
  var session = ui.Session.new((80, 24))
  session.send_keys(keys, uses_alt: false)
  next_frame(edit session, edit app)
}

pub fn render(edit session: ui.Session, edit app: App) -> Text {
  next_frame(edit session, edit app).text()
}

fn next_frame(edit session: ui.Session, edit app: App) -> Frame {
  session.render((edit provider) => with ui.View = edit provider { view.show(edit app) })
}

// What came of the last key, from the two lines that it may take.
pub fn message_on(screen: Str) -> Text {
  screen.lines()[grid.height + 3..grid.height + 5].join(" ").trim()
}

// The two columns of the screen that show this cell.
pub fn glyph_at(screen: Str, x: Int, y: Int) -> Text {
  screen.lines()[y + 1]
    .pad_end(map_view.columns)
    .char_list()[2 * x..2 * x + 2]
    .map(char => "{char}")
    .join("")
}
