// Draws the map. A cell is two columns wide, which makes it about square.
import extra/tui { Color, Frame, Style }
import ./erosion { Soil }
import ./game { Game }
import ./grid { Cell, Column }
import ./river { Kingdom }
import ./valley { Spring, Valley, Willow }

pub const columns = grid.width * 2

// How one cell is drawn.
data Tile { glyph: Str, style: Style }

const bright: Color = :rgb(255, 255, 255)
const dark: Color = :rgb(0, 0, 0)
const peddler_style = Style { color: dark, background: bright, bold: true }
const cursor_style = Style { color: dark, background: :rgb(90, 240, 240), bold: true }
const town_style = Style { color: bright, background: :rgb(170, 50, 60), bold: true }
const store_style = Style { color: dark, background: :rgb(250, 210, 70), bold: true }
const lost_style = Style { color: bright, background: :rgb(170, 50, 60), bold: true }
const water_style = Style { color: :rgb(150, 205, 250), background: :rgb(30, 100, 185) }
const flooded_style = Style { color: :rgb(170, 195, 210), background: :rgb(84, 118, 136) }
const changing_style = Style { color: bright, background: :rgb(165, 70, 190), bold: true }
const ditch_style = Style { color: :rgb(150, 205, 250), background: :rgb(40, 32, 28) }
const texture_color: Color = :rgb(185, 182, 165)
const willow_color: Color = :rgb(190, 255, 130)
const crumbling_color: Color = :rgb(235, 205, 160)

// The ground's color shows its kingdom, and is darker where the soil is firmer. Duller colors than
// these would round to gray on a terminal that has only 256.
table ground_color(kingdom: Kingdom, soil: Soil) -> Color {
  :quibble | :sand => :rgb(88, 124, 70)
  :quibble | :loam => :rgb(36, 106, 38)
  :quibble | :clay => :rgb(20, 86, 28)
  :quibble | :rock => :rgb(44, 60, 48)
  :cavil   | :sand => :rgb(162, 122, 68)
  :cavil   | :loam => :rgb(134, 92, 38)
  :cavil   | :clay => :rgb(120, 72, 22)
  :cavil   | :rock => :rgb(72, 52, 44)
}

// For text that's about one kingdom.
pub table kingdom_color(kingdom: Kingdom) -> Color {
  :quibble => :green
  :cavil   => :yellow
}

table texture(soil: Soil) -> Str {
  :sand => "· "
  :loam => "  "
  :clay => "- "
  :rock => "^^"
}

table willow_glyph(willow: Willow) -> Str {
  :sapling => "ψ "
  :young   => "Ψ "
  :grown   => "ΨΨ"
}

// A spring to draw over the map, from the west edge as far as the column `front`.
pub data Overlay { spring: Spring, front: Column }

// The ground is drawn from `valley`, which may be a sketch.
pub fn draw(edit frame: Frame, current: Game, valley: Valley, overlay: Overlay?, cursor: Cell?) {
  for cell in grid.all_cells() {
    tile = scenery_tile(valley, cell, overlay)
    frame.put(cell.x * 2, cell.y, tile.glyph, tile.style)
  }

  for kingdom in Kingdom.all {
    town = game.town(kingdom)
    name_style = Style { color: bright, background: ground_color(kingdom, :rock), bold: true }
    frame.put(town.x * 2 + 2, town.y, " {kingdom.title} ", name_style)
  }

  // Her goods are drawn after all the scenery and the names, so that none of that can hide them.
  for cell in grid.all_cells() {
    if current.stored_at(cell).is_empty() { continue }

    tile = store_tile(valley, cell, overlay)
    frame.put(cell.x * 2, cell.y, tile.glyph, tile.style)
  }

  // She's drawn last, since she can walk behind a town's name.
  glyph = if current.stored_at(current.at).is_empty() { "@ " } else { "@]" }
  frame.put(current.at.x * 2, current.at.y, glyph, peddler_style)
  if cursor is some(cell) { frame.put(cell.x * 2, cell.y, "><", cursor_style) }
}

fn scenery_tile(valley: Valley, cell: Cell, overlay: Overlay?) -> Tile {
  if Kingdom.all.any(kingdom => cell == game.town(kingdom)) {
    return Tile { glyph: "⌂⌂", style: town_style }
  }

  spring = spring_over(cell, overlay) else return ground_tile(valley, cell)
  forecast_tile(valley, cell, spring) else ground_tile(valley, cell)
}

fn store_tile(valley: Valley, cell: Cell, overlay: Overlay?) -> Tile {
  spring = spring_over(cell, overlay) else return Tile { glyph: "[]", style: store_style }
  if spring.washes(cell) { return Tile { glyph: "!!", style: lost_style } }
  Tile { glyph: "[]", style: forecast_tile(valley, cell, spring)?.style else store_style }
}

// Returns none unless there's an overlay, and it has reached this cell.
fn spring_over(cell: Cell, overlay: Overlay?) -> read Spring? {
  if overlay is some(Overlay { spring, front }) and cell.x <= front { spring } else { none }
}

// Returns none for ground that stays dry and in the same kingdom.
fn forecast_tile(valley: Valley, cell: Cell, spring: Spring) -> Tile? {
  if spring.after.river.covers(cell) { return Tile { glyph: "~~", style: water_style } }
  if spring.washes(cell) { return Tile { glyph: "::", style: flooded_style } }
  if spring.fate(cell) == valley.river.kingdom_at(cell) { return none }
  Tile { glyph: "$$", style: changing_style }
}

fn ground_tile(valley: Valley, cell: Cell) -> Tile {
  kingdom = valley.river.kingdom_at(cell) else return Tile { glyph: "~~", style: water_style }
  soil = valley.plot(cell).soil
  ground = Style { color: texture_color, background: ground_color(kingdom, soil) }
  match valley.plot(cell).cover {
    :ditch => return Tile { glyph: "══", style: ditch_style }
    :willow(willow) => return Tile {
      glyph: willow_glyph(willow),
      style: Style { ..ground, color: willow_color, bold: true },
    }
    :grass => {}
  }

  if valley.bank_at(cell) is some(bank) and bank.gives_way(:usual) {
    return Tile { glyph: "░░", style: Style { ..ground, color: crumbling_color } }
  }

  Tile { glyph: texture(soil), style: ground }
}

// A forecast's marks mean what the legend says, of the summer that follows that flood.
pub proof fn the_marks_come_true(before: Game, spring: Spring, after: Game, cell: Cell) {
  require game.has_wintered(before, spring, after)

  spec overlay = Overlay { spring, front: grid.width - 1 }
  spec was = before.valley.river.kingdom_at(cell)
  spec now = after.valley.river.kingdom_at(cell)
  claim if scenery_tile(before.valley, cell, overlay) returns tile {
    (tile.glyph == "~~") == (now is none)
      and (tile.glyph == "::") == (spring.washes(cell) and now is not none)
      and (tile.glyph == "$$") == (not spring.washes(cell) and now != was)
  }

  claim if store_tile(before.valley, cell, overlay) returns tile {
    if tile.glyph == "!!" {
      after.stored_at(cell).is_empty()
    } else {
      tile.glyph == "[]"
        and after.stored_at(cell) == before.stored_at(cell)
        and (tile.style == changing_style) == (now != was)
    }
  }

  game.the_towns_are_safe(before, :quibble, :low)
  game.the_towns_are_safe(before, :cavil, :low)
  game.the_towns_are_safe(after, :quibble, :low)
  game.the_towns_are_safe(after, :cavil, :low)
}
