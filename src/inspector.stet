// The panel that describes one cell.
import extra/term_ui as ui
import extra/tui { Color, Style }
import ./erosion { Bank, Flood }
import ./game { Game }
import ./goods { Load }
import ./grid { Cell }
import ./valley { Plot, Spring, Valley }

const rows = 7

pub fn show(valley: Valley, cell: Cell, stored: Load) {
  ui.column(height: :fixed(rows), () => {
    ui.label(place_name(valley, cell), style: Style { bold: true })
    if not valley.river.covers(cell) { ground(valley, cell) }

    if not stored.is_empty() {
      ui.text("Stored {stored.describe()}", style: Style { color: :cyan })
    }
  })
}

// What each flood would do to something that's left on this cell.
pub fn show_fates(valley: Valley, cell: Cell) {
  ui.label("If the flood is", style: Style { dim: true })
  for flood in Flood.all {
    spring = valley.spring(flood)
    (words, color) = fate_words(valley, cell, spring)
    ui.label("{flood.name.pad_end(7)}{words}", style: Style { color })
  }
}

fn fate_words(valley: Valley, cell: Cell, spring: Spring) -> (Text, Color) {
  kingdom = spring.fate(cell) else {
    if spring.after.river.covers(cell) { return ("in the channel", :red) }
    return (if valley.river.covers(cell) { "floods, then dries" } else { "washed over" }, :red)
  }

  if valley.river.kingdom_at(cell) == kingdom {
    ("stays in {kingdom.title}", :usual)
  } else {
    ("passes to {kingdom.title}", :magenta)
  }
}

// The panel's words are true of the summer that follows that flood.
pub proof fn the_fates_come_true(before: Game, spring: Spring, after: Game, cell: Cell) {
  require game.has_wintered(before, spring, after)

  spec was = before.valley.river.kingdom_at(cell)
  claim if fate_words(before.valley, cell, spring) returns (words, _) {
    match after.valley.river.kingdom_at(cell) {
      none => words == "in the channel"
      some(_) if spring.washes(cell) => words
        == if was is none { "floods, then dries" } else { "washed over" }
      some(:quibble) => words
        == if was == :quibble { "stays in Quibble" } else { "passes to Quibble" }
      some(:cavil) => words == if was == :cavil { "stays in Cavil" } else { "passes to Cavil" }
    }
  }
}

fn place_name(valley: Valley, cell: Cell) -> Text {
  kingdom = valley.river.kingdom_at(cell) else return "The river: the border"
  if cell == game.town(kingdom) { return "{kingdom.title} market" }
  if valley.bank_at(cell) is none { "Inland {kingdom.title}" } else { "Bank of {kingdom.title}" }
}

fn ground(valley: Valley, cell: Cell) {
  plot = valley.plot(cell)
  soil_strength = plot.soil.strength else return ui.label("Soil   rock, never wears")
  ui.label("Soil   {soil_strength}, {plot.soil.name}{digging_note(plot)}")
  ui.label("Roots  {valley.roots_at(cell)}{willow_note(plot)}")

  bank = valley.bank_at(cell) else return
  ui.label("Bend   {describe_bend(bank)}")
  if bank.strength() is some(strength) { ui.label("Wear   {bank.wear} of {strength}") }
}

fn digging_note(plot: Plot) -> Text {
  match plot.cover {
    :grass => if game.digging_days(plot.soil) is some(days) { " (dig {days}d)" } else { "" }
    :ditch => " ditch"
    :willow(_) => ""
  }
}

fn willow_note(plot: Plot) -> Text {
  if plot.cover is :willow(willow) { ", {willow.name} willow" } else { "" }
}

fn describe_bend(bank: Bank) -> Text {
  if bank.bend > 0 {
    "+{bank.bend}, outside"
  } else if bank.bend < 0 {
    "{bank.bend}, inside"
  } else {
    "0, straight"
  }
}
