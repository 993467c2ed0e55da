// The page that explains the game. It has to fit on a screen of 80 by 24.
import extra/term_ui as ui
import extra/tui { Run, Style }
import ./erosion { Flood }
import ./game { last_summer, planting_days, summer_days, wading_days, walking_days }

pub fn show() {
  ui.column(() => {
    ui.label("Let the River Carry It", style: Style { bold: true, color: :cyan }, align: :center)
    topic(
      "The border",
      "between Quibble (green, north) and Cavil (brown, south) is the middle of the river. Each pays well for the other's goods, and charges a ruinous duty on all that's carried across. But whatever changes country by staying still is duty free. You have {last_summer} summers to get rich.",
    )
    topic(
      "The trick.",
      "Buy goods in town. Find a loop of the river with your side's land inside it, and store them there, or camp there with your pack. If the spring flood cuts the loop's neck, they're abroad. A ditch through the neck usually does it, but the river may find an easier way through fallen banks, so check the forecasts.",
    )
    topic(
      "The risk.",
      "Each spring a bank's wear grows by its bend, plus {Flood.low.surge} for a low flood, {Flood.usual.surge} for a usual one (half of them) or {Flood.high.surge} for a high one. When that brings its wear up to its soil plus its roots, it's washed over, with all that's on it. Willows add roots, to guard your goods or save a neck for later.",
    )
    topic(
      "A summer",
      "has {summer_days} days. A step takes {walking_days}, wading {wading_days} and planting {planting_days}. Digging depends on the soil. Arrows or h j k l walk, g goes to your side's town by the quickest way that costs no duty, and Enter trades or stores. Before you set out, press f to see the forecasts, and x to look around and sketch a ditch.",
    )
    ui.spacer()
    topic(
      "Your games",
      "are kept as you play, with your best purse in each valley, in RIVER_HOME or else ~/.let-the-river-carry-it. To come back, give the program a valley's number, or none for a list. Camping is final. Retiring ends a game, and q then r discards one. You're told if a game isn't being saved. A valley is refused if its file is damaged, or another copy is playing it.",
    )
  })
}

fn topic(lead: Str, body: Str) {
  ui.styled_text([
    Run { text: "{lead} ", style: Style { bold: true, color: :yellow } },
    Run { text: body },
  ])
}
