// What the screen shows, and what each key does.
import extra/term_ui as ui
import extra/tui { Style }
import ./app { App }
import ./grid

pub fn show(edit app: App) {
  ui.label("Let the River Carry It")
  ui.canvas(
    (edit frame) => for cell in grid.all_cells() {
      glyph = match app.river.kingdom_at(cell) {
        some(:quibble) => ". "
        some(:cavil) => ", "
        none => "~~"
      }

      frame.put(cell.x * 2, cell.y, glyph, Style {})
    }
  )

  if ui.is_pressed(:char('q'), help: "quit") { ui.quit() }
  ui.key_help()
}
