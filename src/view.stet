// What the screen shows, and what each key does.
part dialogs, lobby_page

import extra/term_ui as ui
import extra/tui { Key, Style }
import ./app { App }
import ./erosion { Flood }
import ./game { Game, pack_size }
import ./goods { Good }
import ./grid { Column, Direction }
import ./help
import ./inspector
import ./ledger
import ./lobby { Listing, Lobby }
import ./map_view
import ./story

const min_columns = 80
const min_rows = 24

// The flood crosses a column in each beat, and then stands for a moment so that it can be seen.
const flood_beat = 50ms
const flood_crest = 1500ms

const hint = Style { dim: true }
const alarm = Style { bold: true, color: :red }

table keys_toward(direction: Direction) -> [Key; 2] {
  :west  => [:left, :char('h')]
  :south => [:down, :char('j')]
  :north => [:up, :char('k')]
  :east  => [:right, :char('l')]
}

fn is_steered(direction: Direction) -> Bool {
  keys_toward(direction).any(key => ui.is_pressed(key))
}

pub fn show(edit app: App) {
  if_it_fits(() => if app.mode is :reading_help {
    help_page(edit app)
  } else {
    main_screen(edit app)
  })
}

fn if_it_fits(page: fn()) {
  ui.with_size((columns, rows) => if columns < min_columns or rows < min_rows {
    too_small()
  } else {
    page()
  })
}

// No key plays the game while it can't be seen.
fn too_small() {
  ui.text(
    "This game needs a terminal of {min_columns} by {min_rows}. Make it larger, or press Ctrl-C to quit."
  )
}

fn help_page(edit app: App) {
  ui.column(width: :fixed(min_columns), height: :fixed(min_rows - 1), () => help.show())
  ui.row(width: :fixed(min_columns), () => {
    ui.label("Enter play   q quit", style: hint)
    ui.spacer()
    if app.is_unsaved { ui.label(story.unsaved, style: alarm) }
  })

  if ui.is_pressed(:enter) or ui.is_pressed(:escape) { app.switch_to(:walking) }
  if ui.is_pressed(:char('q')) { app.switch_to(:quitting) }
}

fn main_screen(edit app: App) {
  ui.row(width: :fixed(min_columns), () => {
    ui.label(status(app.game()), style: Style { bold: true })
    ui.spacer()
    if app.mode is :walking { ui.label("? help  q quit", style: hint) }
  })

  map_and_panels(app)
  legend(app.forecast)
  ui.label(decree_line(app.game()), style: Style { italic: true })
  ui.column(height: :fixed(2), () => ui.text(app.message, style: Style { bold: true }))

  match app.mode {
    :reading_help => {}
    :walking => walking_keys(edit app)
    :surveying(_) => survey_keys(edit app)
    :handling(good) => goods_dialog(edit app, good)
    :making_camp => camp_dialog(edit app)
    :flooding(front) => flood_in_progress(edit app, front)
    :retiring => retire_dialog(edit app)
    :retired(is_best) => ending_dialog(edit app, is_best)
    :quitting => quit_dialog(edit app)
    :starting_over => start_over_dialog(edit app)
  }
}

fn map_and_panels(app: App) {
  // The map and the panel forecast the valley that she'll winter in, or her sketch while she looks.
  spec subject = if app.mode is :surveying(survey) { survey.sketch } else { app.game().valley }
  claim before inspector.show_fates(shown, _) { identical(shown, subject) }
  claim before map_view.draw(_, current, shown, overlay, _) {
    identical(current, app.game())
      and identical(shown, subject)
      and if app.forecast is some(flood) {
        overlay is some(drawn)
          and identical(drawn.spring, subject.spring(flood))
          and (app.mode is :flooding(_) or drawn.front == grid.width - 1)
      } else {
        overlay is none
      }
  }

  valley = app.shown_valley()
  cell = app.inspected_cell()
  ui.row(height: :fixed(grid.height), gap: 1, () => {
    ui.canvas(width: :fixed(map_view.columns), (edit frame) => {
      front = if app.mode is :flooding(column) { column } else { grid.width - 1 }
      overlay = app.forecast.map(flood => map_view.Overlay { spring: valley.spring(flood), front })
      cursor = if app.mode is :surveying(_) { cell } else { none }
      map_view.draw(edit frame, app.game(), valley, overlay, cursor)
    })

    ui.column(width: :fill, () => {
      // No dialog reaches this line, and no message needs it.
      if app.is_unsaved { ui.label(story.unsaved, style: alarm) }
      inspector.show(valley, cell, app.game().stored_at(cell))
      ui.spacer()
      inspector.show_fates(valley, cell)
      ui.spacer()
      ledger.show_prices(app.game())
    })
  })
}

fn status(current: Game) -> Text {
  days = current.days.with_noun("day", "days")
  coins = story.coins(current.purse)
  pack = "pack {current.pack.total()}/{pack_size}"
  "Summer {current.summer}/{game.last_summer} in {current.side.title}  {days} left  {coins}  {pack}"
}

// Next summer's decree, or a reminder to sell if there's no next summer.
fn decree_line(current: Game) -> Text {
  if current.is_last_summer() {
    story.last_call
  } else {
    story.proclamation(current.coming_decree())
  }
}

// The price and duty in a proclamation are the ones that she finds next summer.
pub proof fn a_proclamation_comes_true(current: Game, next: Game) {
  require next.seed == current.seed, next.summer == current.summer + 1

  spec found = next.market.prices_of(current.coming_decree().good)
  claim decree_line(current).ends_with(": its price is {found.abroad}, its duty {found.duty}.")
}

fn legend(forecast: Flood?) {
  flood = forecast else return ui.label(
    "· sand  - clay  ^ rock  ░ crumbling  ═ ditch  Ψ willow  [] your goods",
    style: hint,
  )
  ui.label(
    "{flood.name.upper_ascii()} FLOOD   ~~ new channel  :: flooded  $$ changes country  !! goods lost",
    style: Style { color: :cyan },
  )
}

fn walking_keys(edit app: App) {
  ui.label(
    "←↑↓→ walk  g town  Enter goods  d dig  p plant  x look  f floods  u undo  w camp",
    style: hint,
  )
  for direction in Direction.all {
    if is_steered(direction) { app.walk(direction) }
  }

  if ui.is_pressed(:char('g')) { app.go_to_town() }
  if ui.is_pressed(:enter) { app.handle_goods() }
  if ui.is_pressed(:char('d')) { app.dig() }
  if ui.is_pressed(:char('p')) { app.plant() }
  if ui.is_pressed(:char('f')) { app.next_forecast() }
  if ui.is_pressed(:char('x')) { app.start_survey() }
  if ui.is_pressed(:char('u')) { app.undo() }
  if ui.is_pressed(:char('?')) { app.switch_to(:reading_help) }
  if ui.is_pressed(:char('w')) { app.end_summer() }
  if ui.is_pressed(:char('q')) { app.switch_to(:quitting) }
}

fn survey_keys(edit app: App) {
  ui.label(
    "arrows look  d sketch a ditch  p sketch a willow  f forecast  x back to walking",
    style: hint,
  )
  if edit app.mode is :surveying(survey) {
    for direction in Direction.all {
      if is_steered(direction) { survey.move_cursor(direction) }
    }

    if ui.is_pressed(:char('d')) { survey.toggle(:ditch, app.history.game.valley) }
    if ui.is_pressed(:char('p')) { survey.toggle(:willow(:sapling), app.history.game.valley) }
  }

  if ui.is_pressed(:char('f')) { app.next_forecast() }
  if ui.is_pressed(:char('x')) or ui.is_pressed(:escape) { app.switch_to(:walking) }
}

fn flood_in_progress(edit app: App, front: Column) {
  ui.label("Enter skip", style: hint)
  is_due = if front == grid.width - 1 {
    ui.after("crest", flood_crest)
  } else {
    ui.every("flood", flood_beat)
  }

  if is_due { app.spread_flood(front) } else if ui.is_pressed(:enter) { app.finish_flood() }
}
