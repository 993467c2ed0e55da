// What the screen shows, and what each key does.
import extra/term_ui as ui
import ./app { App }
import ./map_view

pub fn show(edit app: App) {
  ui.label("Let the River Carry It")
  ui.canvas(width: :fixed(map_view.columns), (edit frame) => map_view.draw(edit frame, app.valley))
  if ui.is_pressed(:char('q'), help: "quit") { ui.quit() }
  ui.key_help()
}
