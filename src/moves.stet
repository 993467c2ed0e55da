// The moves that she can make in a summer, as values that can be kept and made again.
import ./game { Game }
import ./goods { Good }
import ./grid { Direction }

pub type Transfer = into_pack | out_of_pack

// Each is what one press of `u` takes back.
pub type Move =
  | walk(Direction)
  | dig
  | plant
  | move_crates(good: Good, transfer: Transfer, crates: Int)
  | go_to_town

// The game after this move. Fails with a Refusal if the rules don't allow it.
pub fn Move.made_in(self, before: Game) -> Game {
  var after = copy before
  match self {
    :walk(direction) => after.walk(direction)
    :dig => after.dig()
    :plant => after.plant()
    :move_crates(good, transfer, crates) => move_crates(edit after, good, transfer, crates)
    :go_to_town => after.go_to_town()
  }

  after
}

// Moves up to `crates` crates. It's only a refusal if not even one can be moved.
fn move_crates(edit current: Game, good: Good, transfer: Transfer, crates: Int) {
  move_crate(edit current, good, transfer)
  for _ in 1..crates {
    move_crate(edit current, good, transfer) catch _ { break }
  }
}

fn move_crate(edit current: Game, good: Good, transfer: Transfer) {
  match transfer {
    :into_pack => if current.is_in_town() { current.buy(good) } else { current.fetch(good) }
    :out_of_pack => if current.is_in_town() { current.sell(good) } else { current.store(good) }
  }
}
