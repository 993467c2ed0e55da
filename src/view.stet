// What the screen shows, and what each key does.
import extra/term_ui as ui
import extra/tui { Key, Style }
import ./app { App }
import ./erosion { Flood }
import ./game { Game, pack_size }
import ./goods { Good }
import ./grid { Direction }
import ./inspector
import ./ledger
import ./map_view
import ./story

const hint = Style { dim: true }

table keys_toward(direction: Direction) -> [Key; 2] {
  :west  => [:left, :char('h')]
  :south => [:down, :char('j')]
  :north => [:up, :char('k')]
  :east  => [:right, :char('l')]
}

fn is_steered(direction: Direction) -> Bool {
  keys_toward(direction).any(key => ui.is_pressed(key))
}

pub fn show(edit app: App) {
  ui.label(status(app.game), style: Style { bold: true })
  map_and_panels(app)
  legend(app.forecast)
  ui.label(story.proclamation(app.game.coming_decree()), style: Style { italic: true })
  ui.column(height: :fixed(2), () => ui.text(app.message, style: Style { bold: true }))

  match app.mode {
    :walking => walking_keys(edit app)
    :surveying(_) => survey_keys(edit app)
    :handling(good) => goods_dialog(edit app, good)
    :making_camp => camp_dialog(edit app)
  }
}

fn map_and_panels(app: App) {
  valley = app.shown_valley()
  cell = app.inspected_cell()
  ui.row(height: :fixed(grid.height), gap: 1, () => {
    ui.canvas(width: :fixed(map_view.columns), (edit frame) => {
      forecast = app.forecast.map(flood => valley.spring(flood))
      cursor = if app.mode is :surveying(_) { cell } else { none }
      map_view.draw(edit frame, app.game, valley, forecast, cursor)
    })

    ui.column(width: :fill, () => {
      inspector.show(valley, cell, app.game.stored_at(cell))
      ui.spacer()
      inspector.show_fates(valley, cell)
      ui.spacer()
      ledger.show_prices(app.game)
    })
  })
}

fn status(current: Game) -> Text {
  days = current.days.with_noun("day", "days")
  coins = story.coins(current.purse)
  "Let the River Carry It   Summer {current.summer}   {days} left   {coins}   pack {current.pack.total()}/{pack_size}"
}

fn legend(forecast: Flood?) {
  flood = forecast else return ui.label(
    "· sand  - clay  ^ rock  ░ crumbling  ═ ditch  Ψ willow  [] your goods",
    style: hint,
  )
  ui.label(
    "{flood.name.upper_ascii()} FLOOD   ~~ new channel  :: flooded  $$ changes country  !! goods lost",
    style: Style { color: :cyan },
  )
}

fn walking_keys(edit app: App) {
  ui.label(
    "←↑↓→ walk  Enter goods  d dig  p plant  x look  f forecast  u undo  w winter",
    style: hint,
  )
  for direction in Direction.all {
    if is_steered(direction) { app.walk(direction) }
  }

  if ui.is_pressed(:enter) { app.handle_goods() }
  if ui.is_pressed(:char('d')) { app.dig() }
  if ui.is_pressed(:char('p')) { app.plant() }
  if ui.is_pressed(:char('f')) { app.next_forecast() }
  if ui.is_pressed(:char('x')) { app.start_survey() }
  if ui.is_pressed(:char('u')) { app.undo() }
  if ui.is_pressed(:char('w')) { app.switch_to(:making_camp) }
  if ui.is_pressed(:char('q')) { ui.quit() }
}

fn survey_keys(edit app: App) {
  ui.label(
    "arrows look  d sketch a ditch  p sketch a willow  f forecast  x back to walking",
    style: hint,
  )
  if edit app.mode is :surveying(survey) {
    for direction in Direction.all {
      if is_steered(direction) { survey.move_cursor(direction) }
    }

    if ui.is_pressed(:char('d')) { survey.toggle(:ditch, app.game.valley) }
    if ui.is_pressed(:char('p')) { survey.toggle(:willow(:sapling), app.game.valley) }
  }

  if ui.is_pressed(:char('f')) { app.next_forecast() }
  if ui.is_pressed(:char('x')) or ui.is_pressed(:escape) { app.switch_to(:walking) }
}

fn goods_dialog(edit app: App, good: Good) {
  title = if app.game.is_in_town() { "{app.game.side.title} market" } else { "Store goods here" }
  ui.dialog("goods", title, width: :fixed(42), gap: 1, () => {
    if app.game.is_in_town() {
      ui.column(() => ledger.show_stall(app.game, good))
      ui.text(
        "→ buy one    t buy all    ↑↓ choose\n← sell one   s sell all   Enter done",
        style: hint,
      )
    } else {
      ui.column(() => ledger.show_store(app.game, good))
      ui.text(
        "→ take one   t take all   ↑↓ choose\n← store one  s store all  Enter done",
        style: hint,
      )
    }

    if is_steered(:north) { app.select_next(good, -1) }
    if is_steered(:south) { app.select_next(good, 1) }
    if is_steered(:east) { app.move_crates(good, :into_pack, 1) }
    if is_steered(:west) { app.move_crates(good, :out_of_pack, 1) }
    if ui.is_pressed(:char('t')) { app.move_crates(good, :into_pack, pack_size) }
    if ui.is_pressed(:char('s')) { app.move_crates(good, :out_of_pack, pack_size) }
    if ui.is_pressed(:enter) or ui.is_pressed(:escape) { app.switch_to(:walking) }
  })
}

fn camp_dialog(edit app: App) {
  ui.dialog("camp", "Camp here until spring?", width: :fixed(70), gap: 1, () => {
    ui.column(() => {
      ui.label("Your crates, if the flood is")
      for flood in Flood.all {
        outcome = app.game.outcome(app.game.valley.spring(flood))
        is_bad = outcome.must_swim or not outcome.lost.is_empty()
        ui.label("  {flood.name.pad_end(7)}{story.prospect(outcome)}", style: Style {
          color: if is_bad { :red } else { :usual },
        })
      }
    })

    ui.label("y wait for spring   n not yet", style: hint)

    if ui.is_pressed(:char('y')) { app.wait_for_spring() }
    if ui.is_pressed(:char('n')) or ui.is_pressed(:escape) { app.switch_to(:walking) }
  })
}
