// The tables of goods: prices beside the map, and crates in the dialog that moves them.
import extra/term_ui as ui
import extra/tui { Style }
import ./game { Game }
import ./goods { Good }
import ./map_view

const heading = Style { dim: true }

pub fn show_prices(current: Game) {
  ui.label(line("", ["pack", "buy", "sell", "duty"], 5), style: heading)
  for good in Good.all {
    prices = current.market.prices_of(good)
    cells: List<Text> = [
      crates(current.pack.count(good)),
      "{prices.home}",
      "{prices.abroad}",
      "{prices.duty}",
    ]
    ui.label(line(good.name, cells, 5), style: Style { color: map_view.kingdom_color(good.maker) })
  }
}

pub fn show_stall(current: Game, selected: Good) {
  ui.label(line("", ["price", "for sale", "in pack"], 10), style: heading)
  for good in Good.all {
    cells: List<Text> = [
      "{current.market.price_in(good, current.side)}",
      crates(if good.maker == current.side { current.market.for_sale.count(good) } else { 0 }),
      crates(current.pack.count(good)),
    ]
    ui.label(line(good.name, cells, 10), style: Style { reverse: good == selected })
  }
}

pub fn show_store(current: Game, selected: Good) {
  ui.label(line("", ["stored", "in pack"], 10), style: heading)
  for good in Good.all {
    cells: List<Text> = [
      crates(current.stored_at(current.at).count(good)),
      crates(current.pack.count(good)),
    ]
    ui.label(line(good.name, cells, 10), style: Style { reverse: good == selected })
  }
}

fn crates(count: Size) -> Text {
  if count == 0 { "-" } else { "{count}" }
}

fn line(name: Str, cells: [Text], cell_width: Size) -> Text {
  name.pad_end(6) + cells.map(cell => cell.pad_start(cell_width)).join("")
}
