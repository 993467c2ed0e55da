import ./screens { press }

// Valleys 0 and up, in that order.
fn lobby_of(count: Size) -> Lobby {
  Lobby.new(List.filled_by(count, seed => {
    Listing { seed: u32(seed), played: Moment.epoch(), summary: :kept(none, 30) }
  }))
}

test "arrows and letters both choose, and stop at the ends" {
  (up, down) = each(("k", "j"), ("\x1b[A", "\x1b[B"))
  var lobby = lobby_of(3)
  expect press(edit lobby, up).contains("> Valley 0 ")
  expect press(edit lobby, down.repeat(5)).contains("> Valley 2 ")
  expect press(edit lobby, "{up}\r").contains("> Valley 1 ") and lobby.choice == :listed(1)
}

test "a long list scrolls to keep her choice on the screen" {
  var lobby = lobby_of(60)
  screen = press(edit lobby, each("j", "\x1b[B").repeat(45))
  expect screen.contains("> Valley 45 ") and not screen.contains("Valley 0 ")
  expect screen.starts_with("Your valleys") and screen.contains("q quit")
  expect press(edit lobby, "k".repeat(45)).contains("> Valley 0 ")
}

test "the longest line fits" {
  summary = Summary.kept(Standing { summer: 10, days: 100, purse: 99_999 }, 99_999)
  var lobby = Lobby.new([Listing { seed: 4_294_967_295, played: Moment.epoch(), summary }])
  expect press(edit lobby, "")
    .contains("Valley 4294967295  summer 10, 100 days, 99,999 coins  best 99,999 coins")
}

test "a new valley isn't one that's listed, even if all the short numbers are" {
  count = each(random_seeds - 1, random_seeds)
  expect lobby_of(count).seed_for(:unlisted) == count
}
