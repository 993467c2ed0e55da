// What to keep of a game as she leaves it, and how she takes it up again.
part of app

// What to keep of this valley if she leaves it now.
pub fn App.record(self) -> Record {
  claim result.seed == @game().seed and result.best == @best
  claim (result.progress is not none)
    == (@mode is :flooding(_) or (@history.has_begun and @mode is not :retired(_)))

  // Once a flood shows, all that's kept is the summer after it, with no move to undo.
  claim if @mode is :flooding(_) {
    result.progress is some(saved)
      and saved.moves.is_empty()
      and saved.summer_start.summer == @game().summer + 1
      and game.has_wintered(
        @game(),
        @game().valley.spring(@game().coming_flood()),
        saved.summer_start,
      )
  }

  progress: Progress? = if @mode is :flooding(_) {
    // She has seen the height of the flood, so it's too late to come back to this summer.
    (next, news) = after_winter(@game())
    Progress { summer_start: next, news }
  } else if @mode is :retired(_) {
    none
  } else {
    @history.progress()
  }

  Record { seed: @game().seed, progress, best: @best }
}

// Takes up the record's game, or starts a new one if it has none. Fails with a Refusal if the
// record has a move that she couldn't have made.
pub fn App.resume(record: Record) -> App {
  claim if succeeds {
    result.history.has_begun == (record.progress is not none)
      and result.best == record.best
      and result.mode is :walking
      and result.forecast is none
  }

  claim if succeeds and record.progress is some(saved) {
    result.history.moves == saved.moves
      and identical(result.history.game_after(0), saved.summer_start)
  }

  progress = record.progress else return App.new(record.seed, record.best)
  App {
    history: History.of(progress),
    best: record.best,
    message: progress.news else story.resumed,
  }
}

// If she comes back to a summer, its game and all that she could undo are as she left them.
pub proof fn she_finds_it_as_she_left_it(left: App) {
  require left.history.has_begun, left.mode is not :flooding(_) | :retired(_)
  claim if App.resume(left.record()) returns back {
    identical(back.game(), left.game()) and identical(back.history.earlier, left.history.earlier)
  }

  if App.resume(left.record()) returns back {
    history.same_moves_same_games(left.history, back.history, left.history.moves.size)
  }
}

// Coming back to a valley doesn't count as playing there.
pub proof fn coming_back_keeps_its_place(entry: Entry, now: Moment) {
  claim if App.resume(entry.record) returns back and back.game().seed == entry.record.seed {
    entry.updated(back.record(), now).played == entry.played
  }
}
