// What the screen shows, and what each key does.
import extra/term_ui as ui
import extra/tui { Key, Style }
import ./app { App }
import ./game { Game, pack_size }
import ./goods { Good }
import ./grid { Direction }
import ./inspector
import ./ledger
import ./map_view

const hint = Style { dim: true }

table keys_toward(direction: Direction) -> [Key; 2] {
  :west  => [:left, :char('h')]
  :south => [:down, :char('j')]
  :north => [:up, :char('k')]
  :east  => [:right, :char('l')]
}

fn is_steered(direction: Direction) -> Bool {
  keys_toward(direction).any(key => ui.is_pressed(key))
}

pub fn show(edit app: App) {
  ui.label(status(app.game), style: Style { bold: true })
  ui.row(height: :fixed(grid.height), gap: 1, () => {
    ui.canvas(width: :fixed(map_view.columns), (edit frame) => map_view.draw(edit frame, app.game))
    ui.column(width: :fill, () => {
      inspector.show(app.game, app.game.at)
      ui.spacer()
      ledger.show_prices(app.game)
    })
  })

  ui.column(height: :fixed(3), () => ui.text(app.message))

  match app.mode {
    :walking => walking_keys(edit app)
    :handling(good) => goods_dialog(edit app, good)
  }
}

fn status(current: Game) -> Text {
  days = current.days.with_noun("day", "days")
  coins = current.purse.with_noun("coin", "coins")
  "Let the River Carry It   {days} left   {coins}   pack {current.pack.total()}/{pack_size}"
}

fn walking_keys(edit app: App) {
  ui.label("arrows walk  Enter goods  q quit", style: hint)
  for direction in Direction.all {
    if is_steered(direction) { app.walk(direction) }
  }

  if ui.is_pressed(:enter) { app.handle_goods() }
  if ui.is_pressed(:char('q')) { ui.quit() }
}

fn goods_dialog(edit app: App, good: Good) {
  title = if app.game.is_in_town() { "{app.game.side.title} market" } else { "Store goods here" }
  ui.dialog("goods", title, width: :fixed(42), gap: 1, () => {
    if app.game.is_in_town() {
      ui.column(() => ledger.show_stall(app.game, good))
      ui.text(
        "→ buy one    t buy all    ↑↓ choose\n← sell one   s sell all   Enter done",
        style: hint,
      )
    } else {
      ui.column(() => ledger.show_store(app.game, good))
      ui.text(
        "→ take one   t take all   ↑↓ choose\n← store one  s store all  Enter done",
        style: hint,
      )
    }

    if is_steered(:north) { app.select_next(good, -1) }
    if is_steered(:south) { app.select_next(good, 1) }
    if is_steered(:east) { app.move_crates(good, :into_pack, 1) }
    if is_steered(:west) { app.move_crates(good, :out_of_pack, 1) }
    if ui.is_pressed(:char('t')) { app.move_crates(good, :into_pack, pack_size) }
    if ui.is_pressed(:char('s')) { app.move_crates(good, :out_of_pack, pack_size) }
    if ui.is_pressed(:enter) or ui.is_pressed(:escape) { app.switch_to(:walking) }
  })
}
