// What the screen shows, and what each key does.
import extra/term_ui as ui
import extra/tui { Key, Style }
import ./app { App }
import ./game { Game }
import ./grid { Direction }
import ./inspector
import ./map_view

table keys_toward(direction: Direction) -> [Key; 2] {
  :west  => [:left, :char('h')]
  :south => [:down, :char('j')]
  :north => [:up, :char('k')]
  :east  => [:right, :char('l')]
}

pub fn show(edit app: App) {
  ui.label(status(app.game), style: Style { bold: true })
  ui.row(height: :fixed(grid.height), gap: 1, () => {
    ui.canvas(width: :fixed(map_view.columns), (edit frame) => map_view.draw(edit frame, app.game))
    ui.column(width: :fill, () => inspector.show(app.game, app.game.at))
  })

  ui.column(height: :fixed(3), () => ui.text(app.message))
  ui.label("arrows walk  q quit")

  for direction in Direction.all {
    for key in keys_toward(direction) {
      if ui.is_pressed(key) { app.walk(direction) }
    }
  }

  if ui.is_pressed(:char('q')) { ui.quit() }
}

fn status(current: Game) -> Text {
  "Let the River Carry It   {current.days.with_noun("day", "days")} left"
}
