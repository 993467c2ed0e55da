// The state of the interface, and what the player can do to it.
import ./erosion { Flood }
import ./game { Game }
import ./goods { Good, good_count }
import ./grid { Direction }
import ./story

pub type Mode = walking | handling(Good) | making_camp

pub data App {
  game: Game,
  mode: Mode = :walking,
  // The flood whose forecast is drawn over the map.
  forecast: Flood? = none,
  // What came of the last key.
  message: Text = "",
}

pub fn App.new(seed: u32) -> App { App { game: Game.new(seed) } }

pub fn App.switch_to(edit self, mode: Mode) {
  @mode = mode
  @message.clear()
}

pub fn App.walk(edit self, direction: Direction) {
  (side, duty) = (@game.side, @game.market.duty_on(@game.pack))
  @game.walk(direction) catch refusal {
    @message = refusal.message
    return
  }

  @message = if @game.side != side {
    story.crossing(@game.side, duty)
  } else if @game.is_wading() and duty > 0 {
    story.duty_ahead(side.other(), duty)
  } else {
    ""
  }
}

pub fn App.next_forecast(edit self) {
  @forecast = if @forecast is some(flood) { Flood.all.get(Int(flood) + 1) } else { :low }
}

pub fn App.dig(edit self) {
  @message = story.dug
  @game.dig() catch refusal { @message = refusal.message }
}

pub fn App.plant(edit self) {
  @message = story.planted
  @game.plant() catch refusal { @message = refusal.message }
}

pub fn App.wait_for_spring(edit self) {
  flood = @game.coming_flood()
  outcome = @game.outcome(@game.valley.spring(flood))
  @game.pass_winter(flood)
  @mode = :walking
  @forecast = none
  @message = story.spring_news(flood, outcome)
}

pub fn App.handle_goods(edit self) {
  if @game.is_wading() {
    @message = game.Refusal.in_the_river.message
    return
  }

  // Start at the good that she most likely came to move.
  (pack, stored) = (@game.pack, @game.stored_at(@game.at))
  likeliest = Good.all.first_where(good => pack.count(good) + stored.count(good) > 0)
    else Good.all.first_where(good => good.maker == @game.side)
    else panic("each kingdom makes something")
  @switch_to(:handling(likeliest))
}

pub fn App.select_next(edit self, selected: Good, step: Int) {
  @switch_to(:handling(Good.all[(Int(selected) + step).floor_mod(good_count)]))
}

pub type Way = into_pack | out_of_pack

// Moves up to `crates` crates. It's only a refusal if not even one can be moved.
pub fn App.move_crates(edit self, good: Good, way: Way, crates: Int) {
  @message.clear()
  for moved in 0..crates {
    move_crate(edit @game, good, way) catch refusal {
      if moved == 0 { @message = refusal.message }
      return
    }
  }
}

fn move_crate(edit current: Game, good: Good, way: Way) {
  match way {
    :into_pack => if current.is_in_town() { current.buy(good) } else { current.fetch(good) }
    :out_of_pack => if current.is_in_town() { current.sell(good) } else { current.store(good) }
  }
}
