// What's kept of a valley between runs of the program.
import ./game { Game }
import ./moves { Move }

// A game under way. Making its moves again gives back both the game and all that she could undo.
pub data Progress {
  summer_start: Game,
  moves: List<Move> = [],
  // The news of the spring that began this summer, if she hasn't been shown it yet.
  news: Text? = none,
}

pub data Record { seed: u32, progress: Progress? = none, best: Size? = none }
