// The boxes that open over the map. While one is open, it takes every key.
part of view

fn goods_dialog(edit app: App, good: Good) {
  title = if app.game().is_in_town() {
    "{app.game().side.title} market"
  } else {
    "Store goods here"
  }

  ui.dialog("goods", title, width: :fixed(42), gap: 1, () => {
    if app.game().is_in_town() {
      ui.column(() => ledger.show_stall(app.game(), good))
      ui.text(
        "→ buy one    t buy all    ↑↓ choose\n← sell one   s sell all   Enter done",
        style: hint,
      )
    } else {
      ui.column(() => ledger.show_store(app.game(), good))
      ui.text(
        "→ take one   t take all   ↑↓ choose\n← store one  s store all  Enter done",
        style: hint,
      )
    }

    if is_steered(:north) { app.select_next(good, -1) }
    if is_steered(:south) { app.select_next(good, 1) }
    if is_steered(:east) { app.move_crates(good, :into_pack, 1) }
    if is_steered(:west) { app.move_crates(good, :out_of_pack, 1) }
    if ui.is_pressed(:char('t')) { app.move_crates(good, :into_pack, pack_size) }
    if ui.is_pressed(:char('s')) { app.move_crates(good, :out_of_pack, pack_size) }
    if ui.is_pressed(:enter) or ui.is_pressed(:escape) { app.switch_to(:walking) }
  })
}

fn camp_dialog(edit app: App) {
  ui.dialog("camp", "Camp here until spring?", width: :fixed(74), gap: 1, () => {
    ui.column(() => {
      ui.label("Your crates, if the flood is")
      for flood in Flood.all {
        outcome = app.game().outcome(app.game().valley.spring(flood))
        is_bad = outcome.must_swim or not outcome.lost.is_empty()

        // A label would cut off the warning at the end of a long line.
        ui.text("  {flood.name.pad_end(7)}{story.prospect(outcome)}", style: Style {
          color: if is_bad { :red } else { :usual },
        })
      }
    })

    ui.label("y wait for spring   n not yet", style: hint)

    if ui.is_pressed(:char('y')) { app.start_flood() }
    if is_declined() { app.switch_to(:walking) }
  })
}

fn is_declined() -> Bool { ui.is_pressed(:char('n')) or ui.is_pressed(:escape) }

fn retire_dialog(edit app: App) {
  ui.dialog("retire", "Retire now?", gap: 1, () => {
    ui.text(
      "You have {story.coins(app.game().purse)}. Goods that you haven't sold count for nothing."
    )
    ui.label("y retire   n not yet", style: hint)

    if ui.is_pressed(:char('y')) { app.retire() }
    if is_declined() { app.switch_to(:walking) }
  })
}

fn ending_dialog(edit app: App, is_best: Bool) {
  ui.dialog("ending", "{game.last_summer} summers in valley {app.game().seed}", gap: 1, () => {
    ui.label("You made {story.coins(app.game().purse)}.", style: Style { bold: true })
    ui.text(story.retirement(app.game().purse))
    if app.best is some(best) {
      ui.label(if is_best { story.new_best } else { story.best(best) })
    }

    ui.label("r this valley again   v next valley   q quit", style: hint)

    if ui.is_pressed(:char('r')) { app.start_over() }
    if ui.is_pressed(:char('v')) { app.next_valley = app.game().seed +% 1 }
    if ui.is_pressed(:char('q')) { ui.quit() }
  })
}

fn quit_dialog(edit app: App) {
  ui.dialog("quit", "Quit?", gap: 1, () => {
    ui.column(() => {
      if app.is_unsaved {
        ui.label("{story.unsaved}.", style: alarm)
      } else {
        ui.label("This game is kept, from its first move.")
      }

      ui.text("To come back to this valley, give the program its number, {app.game().seed}.")
    })

    ui.label("y quit   r start over   n keep playing", style: hint)

    if ui.is_pressed(:char('y')) { ui.quit() }
    if ui.is_pressed(:char('r')) { app.switch_to(:starting_over) }
    if is_declined() { app.switch_to(:walking) }
  })
}

fn start_over_dialog(edit app: App) {
  ui.dialog("start over", "Start over?", gap: 1, () => {
    ui.text("This game will be discarded. That leaves your best purse alone.")
    ui.label("y start over   n keep playing", style: hint)

    if ui.is_pressed(:char('y')) { app.start_over() }
    if is_declined() { app.switch_to(:walking) }
  })
}
