// The game, and the moves that led to it from the start of this summer.
import ./game { Game }
import ./moves { Move }
import ./records { Progress }

pub type History {
  pub readonly game: Game,
  // The game before each of this summer's moves.
  pub readonly earlier: List<Game> = [],
  // The move that she made in each of those games.
  pub readonly moves: List<Move> = [],
  // Whether she has made a move in this game, even one that she has since undone.
  pub readonly has_begun: Bool = false,
}
  claim @moves.size == @earlier.size and (@has_begun or @moves.is_empty())
  // Each move leads from the game before it to the next, and the last to this game.
  claim every i in 0..@moves.size {
    leads(@earlier[i], @moves[i], if i + 1 < @earlier.size { @earlier[i + 1] } else { @game })
  }

spec fn leads(before: Game, move: Move, after: Game) -> Bool {
  move.made_in(before) returns next and identical(next, after)
}

// The game after the first `count` of this summer's moves.
pub spec fn History.game_after(self, count: Int) -> Game {
  if 0 <= count < @earlier.size { @earlier[count] } else { @game }
}

pub fn History.new(take start: Game) -> History { History { game: start } }

// Fails with a Refusal, and changes nothing, if the rules don't allow the move.
pub fn History.make(edit self, move: Move) {
  next = move.made_in(@game)
  @earlier.push(replace(edit @game, next))
  @moves.push(move)
  @has_begun = true
}

// Returns false if there's no move to undo.
pub fn History.undo(edit self) -> Bool {
  @game = @earlier.pop() else return false
  _ = @moves.pop()
  true
}

// A spring can't be undone, or the player would know the height of its flood.
pub fn History.begin_summer(edit self, take start: Game) {
  self = History { game: start, has_begun: true }
}

// Returns none until the game has begun.
pub fn History.progress(self) -> Progress? {
  if not @has_begun { return none }
  Progress { summer_start: @earlier.first() else @game, moves: @moves }
}

// Fails with a Refusal if there's a move that she couldn't have made.
pub fn History.of(progress: Progress) -> History {
  var earlier = List<Game>()
  current = progress.replay(before => earlier.push(before))
  History { game: current, earlier, moves: progress.moves, has_begun: true }
}

pub proof fn same_moves_same_games(a: History, b: History, count: Size) {
  require a.moves == b.moves, count <= a.moves.size, identical(a.game_after(0), b.game_after(0))
  claim every i in 0..=count { identical(a.game_after(i), b.game_after(i)) }

  if count > 0 { same_moves_same_games(a, b, count - 1) }
}
