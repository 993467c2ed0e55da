// The panel that describes one cell.
import extra/term_ui as ui
import extra/tui { Style }
import ./erosion { Bank }
import ./game { Game }
import ./grid { Cell }

const rows = 7

pub fn show(current: Game, cell: Cell) {
  ui.column(height: :fixed(rows), () => {
    ui.label(place_name(current, cell), style: Style { bold: true })
    if not current.valley.river.covers(cell) { ground(current, cell) }

    stored = current.stored_at(cell)
    if not stored.is_empty() {
      ui.text("Stored {stored.describe()}", style: Style { color: :cyan })
    }
  })
}

fn place_name(current: Game, cell: Cell) -> Text {
  kingdom = current.valley.river.kingdom_at(cell) else return "The river: the border"
  if cell == game.town(kingdom) { return "{kingdom.title} market" }
  if current.valley.bank_at(cell) is none {
    "Inland {kingdom.title}"
  } else {
    "Bank of {kingdom.title}"
  }
}

fn ground(current: Game, cell: Cell) {
  soil = current.valley.plot(cell).soil
  soil_strength = soil.strength else return ui.label("Soil   rock, never wears")
  ui.label("Soil   {soil.name}, strength {soil_strength}")

  bank = current.valley.bank_at(cell) else return
  ui.label("Bend   {describe_bend(bank)}")
  if bank.strength() is some(strength) { ui.label("Wear   {bank.wear} of {strength}") }
}

fn describe_bend(bank: Bank) -> Text {
  if bank.bend > 0 {
    "+{bank.bend}, outside"
  } else if bank.bend < 0 {
    "{bank.bend}, inside"
  } else {
    "0, straight"
  }
}
