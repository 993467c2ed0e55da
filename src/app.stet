// The state of the interface, and what the player can do to it.
part resuming

import ./erosion { Flood }
import ./game { Game, Refusal }
import ./goods { Good, good_count }
import ./grid { Cell, Column, Direction }
import ./history { History }
import ./moves { Move, Transfer }
import ./records { Entry, Progress, Record }
import ./story
import ./valley { Cover, Valley }

// Looking over the map, which takes no time. `sketch` is a copy of the valley, in which the player
// can try out ditches and willows.
pub data Survey { cursor: Cell, sketch: Valley }

pub type Mode =
  | reading_help
  | walking
  | surveying(Survey)
  | handling(Good)
  | making_camp
  | flooding(Column)  // The flood has reached this column.
  | retiring
  | retired(is_best: Bool)
  | quitting
  | starting_over

pub data App {
  history: History,
  // The most that she has retired with in this valley.
  best: Size? = none,
  mode: Mode = :walking,
  // The flood that's drawn over the map.
  forecast: Flood? = none,
  // What came of the last key.
  message: Text = "",
  // Whether she has to be told that the game isn't being saved.
  is_unsaved: Bool = false,
  // The valley that she has just asked to go on to.
  next_valley: u32? = none,
}

// A game that she has yet to begin.
pub fn App.new(seed: u32, best: Size? = none) -> App {
  App { history: History.new(Game.new(seed)), best }
}

pub fn App.game(self) -> read Game { @history.game }

pub fn App.switch_to(edit self, mode: Mode) {
  @mode = mode
  @message.clear()
}

pub fn App.shown_valley(self) -> read Valley {
  if @mode is :surveying(survey) { survey.sketch } else { @game().valley }
}

pub fn App.inspected_cell(self) -> Cell {
  if @mode is :surveying(survey) { survey.cursor } else { @game().at }
}

pub fn App.start_survey(edit self) {
  @mode = :surveying(Survey { cursor: @game().at, sketch: @game().valley })
  @message = story.surveying
}

pub fn Survey.move_cursor(edit self, direction: Direction) {
  @cursor = @cursor.toward(direction) else return
}

// Sketches a cover where she could really put one, or rubs out one that was sketched.
pub fn Survey.toggle(edit self, cover: Cover, real: Valley) {
  plot = real.plot(@cursor)
  if real.river.covers(@cursor) or plot.soil == :rock or plot.cover != :grass { return }

  edit sketched = @sketch.plots[@cursor.index()].cover
  sketched = if sketched == cover { :grass } else { cover }
}

// Makes a move that can be undone, and returns true. If it's refused, this says why.
fn App.attempt(edit self, move: Move) -> Bool {
  claim result or identical(@game(), old @game())
  claim @history.earlier
    == if result { old @history.earlier + [old @game()] } else { old @history.earlier }
  claim @best == old @best

  @history.make(move) catch refusal {
    @message = refusal.message
    return false
  }

  @message.clear()
  true
}

pub fn App.undo(edit self) {
  claim if (old @history.earlier).is_empty() {
    identical(@game(), old @game()) and @history.earlier.is_empty()
  } else {
    @history.earlier + [@game()] == old @history.earlier
  }

  claim @best == old @best

  if @history.undo() { @message.clear() } else { @message = story.nothing_to_undo }
}

pub fn App.walk(edit self, direction: Direction) {
  (side, duty) = (@game().side, @game().market.duty_on(@game().pack))
  if not @attempt(:walk(direction)) { return }

  if @game().side != side {
    @message = story.crossing(@game().side, duty)
  } else if @game().is_wading() and duty > 0 {
    @message = story.duty_ahead(side.other(), duty)
  }
}

pub fn App.go_to_town(edit self) {
  // Either she's in her own side's town after one move, and is told the days that it cost, or
  // nothing changes but the message.
  claim if @game().at != old @game().at {
    @game().at == game.town(old @game().side)
      and @history.earlier == old @history.earlier + [old @game()]
      and @message == story.arrival(old @game().side, old @game().days - @game().days)
  } else {
    identical(self, App { ..old self, message: @message })
  }

  // She's only left outside town if it's too far, and then she's told how far.
  claim if not @game().is_in_town() {
    needed = @game().days_to_town()
    needed > @game().days and @message == story.too_far(needed, @game().days)
  }

  days = @game().days_to_town()
  @history.make(:go_to_town) catch refusal {
    @message = if refusal is :no_days { story.too_far(days, @game().days) } else { refusal.message }
    return
  }

  @message = story.arrival(@game().side, days)
}

pub fn App.next_forecast(edit self) {
  @forecast = if @forecast is some(flood) { Flood.all.get(Int(flood) + 1) } else { :low }
}

pub fn App.dig(edit self) {
  if not @attempt(:dig) { return }

  @message = if @game().is_last_summer() {
    story.dug_too_late
  } else {
    story.dug(
      Flood.all.filter(flood => @game().valley.spring(flood).after.river.covers(@game().at))
    )
  }
}

pub fn App.plant(edit self) {
  if @attempt(:plant) { @message = story.planted }
}

pub fn App.end_summer(edit self) {
  @switch_to(if @game().is_last_summer() { :retiring } else { :making_camp })
}

pub fn App.start_flood(edit self) {
  claim identical(@game(), old @game()) and @forecast == some(@game().coming_flood())

  @mode = :flooding(0)
  @forecast = @game().coming_flood()
  @message = story.thaw
}

pub fn App.spread_flood(edit self, front: Column) {
  if Column.of(front + 1) is some(next) { @mode = :flooding(next) } else { @finish_flood() }
}

pub fn App.finish_flood(edit self) {
  claim game.has_wintered(old @game(), old @game().valley.spring(@game().coming_flood()), @game())
  claim @best == old @best

  (next, news) = after_winter(@game())
  @history.begin_summer(next)
  @message = news
  @mode = :walking
  @forecast = none
}

// The next summer's game, and the news of its spring.
fn after_winter(before: Game) -> (Game, Text) {
  flood = before.coming_flood()
  var after = copy before
  after.pass_winter(flood)
  (after, story.spring_news(flood, before.outcome(before.valley.spring(flood))))
}

pub fn App.retire(edit self) {
  claim @best == max(old @best else 0, @game().purse) and identical(@game(), old @game())
  claim @mode == :retired(@best != old @best)

  is_best = if @best is some(best) { @game().purse > best } else { true }
  if is_best { @best = @game().purse }
  @switch_to(:retired(is_best))
}

pub fn App.start_over(edit self) {
  claim @best == old @best and @game().seed == old @game().seed and not @history.has_begun

  self = App.new(@game().seed, @best)
}

pub fn App.handle_goods(edit self) {
  if @game().is_wading() {
    @message = Refusal.in_the_river.message
    return
  }

  // Start at the good that she most likely came to move.
  (pack, stored) = (@game().pack, @game().stored_at(@game().at))
  likeliest = Good.all.first_where(good => pack.count(good) + stored.count(good) > 0)
    else Good.all.first_where(good => good.maker == @game().side)
    else panic("each kingdom makes something")
  @switch_to(:handling(likeliest))
}

pub fn App.select_next(edit self, selected: Good, step: Int) {
  @switch_to(:handling(Good.all[(Int(selected) + step).floor_mod(good_count)]))
}

pub fn App.move_crates(edit self, good: Good, transfer: Transfer, crates: Int) {
  _ = @attempt(:move_crates(good, transfer, crates))
}
