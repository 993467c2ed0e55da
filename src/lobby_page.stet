// The page that lists her valleys.
part of view

pub fn show_lobby(edit lobby: Lobby) {
  if_it_fits(() => {
    ui.label("Your valleys", style: Style { bold: true, color: :cyan })
    ui.label("")
    position = ui.list(
      "valleys",
      lobby.listings.size,
      lobby.selected,
      width: :fixed(min_columns),
      at => {
        ui.label(
          "{if at == lobby.selected { ">" } else { " " }} {listing_line(lobby.listings[at])}"
        )
      },
    )
    lobby.select(position)
    ui.label(lobby.message, style: Style { bold: true })
    ui.label("↑↓ choose   Enter play   n new valley   q quit", style: hint)

    // The list takes the arrows itself.
    if ui.is_pressed(:char('k')) { lobby.select(lobby.selected - 1) }
    if ui.is_pressed(:char('j')) { lobby.select(lobby.selected + 1) }
    if ui.is_pressed(:enter) { lobby.choice = :listed(lobby.listings[lobby.selected].seed) }
    if ui.is_pressed(:char('n')) { lobby.choice = :unlisted }
    if ui.is_pressed(:char('q')) { ui.quit() }
  })
}

fn listing_line(listing: Listing) -> Text {
  name = "Valley {listing.seed}".pad_end(19)
  :kept(standing, best) = listing.summary else return "{name}can't be read"
  state: Text = if standing is some(now) {
    "summer {now.summer}, {now.days.with_noun("day", "days")}, {story.coins(now.purse)}"
  } else {
    "no game"
  }

  if best is some(purse) {
    "{name}{state.pad_end(35)}best {story.coins(purse)}"
  } else {
    name + state
  }
}
