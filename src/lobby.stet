// The list of her valleys, and what the player can do to it.
import ./game { Game }

// How far a game under way has got.
pub data Standing { summer: Int, days: Size, purse: Size }

pub fn Standing.of(current: Game) -> Standing {
  Standing { summer: current.summer, days: current.days, purse: current.purse }
}

pub type Summary = unreadable | kept(standing: Standing?, best: Size?)

pub data Listing { seed: u32, played: Moment, summary: Summary }

pub type Choice = listed(seed: u32) | unlisted

pub data Lobby {
  listings: List<Listing>,
  selected: Size = 0,
  // Why her last choice was refused.
  message: Text = "",
  // The valley that she has just asked to play.
  choice: Choice? = none,
}

// The last played comes first.
pub fn Lobby.new(listings: [Listing]) -> Lobby {
  Lobby { listings: listings.sorted_by(listing => (-listing.played.micros(), listing.seed)) }
}

// Does nothing past either end of the list.
pub fn Lobby.select(edit self, position: Int) {
  if position == @selected or not 0 <= position < @listings.size { return }

  @selected = position
  @message.clear()
}

// A valley that's chosen at random has a number that's short enough to remember.
const random_seeds = 100_000

pub fn Lobby.seed_for(self, choice: Choice) -> u32 {
  if choice is :listed(seed) { return seed }

  // The range grows if she could have played all of it.
  taken = Set.of(@listings.map(listing => listing.seed))
  loop {
    drawn = u32(Random.below(max(random_seeds, taken.size + 1)))
    if not taken.has(drawn) { return drawn }
  }
}
