// The sentences that tell the player what has happened.
import ./erosion { Flood }
import ./folder { Obstacle }
import ./game { Outcome }
import ./market { Decree }
import ./river { Kingdom }

pub const dug_too_late = "You dig a ditch, though you'll retire before another flood."
pub const planted = "You plant a willow. Its roots bind this ground and the four cells beside it."

pub const surveying = "Looking takes no time. Sketch ditches and willows to see what they would do."

pub const last_call = "This is your last summer. Only coins count, so sell all that you can."
pub const thaw = "The snow melts in the hills, and the river rises…"
pub const nothing_to_undo = "There's nothing to undo this summer."
pub const resumed = "You take up where you left off."
pub const unsaved = "This game isn't being saved"
pub const new_best = "That's your best in this valley."

pub fn coins(count: Int) -> Text { count.with_noun("coin", "coins") }

pub fn best(purse: Int) -> Text { "Your best here is {coins(purse)}." }

pub fn obstacle(why: Obstacle) -> Text {
  match why {
    :unreadable(seed, _) => "Valley {seed} can't be read from {folder.file_name(seed)}."
    :in_play(seed) => "Valley {seed} is already being played."
  }
}

// `floods` are those that would leave the channel in the cell that she has dug.
pub fn dug(floods: [Flood]) -> Text {
  outlook: Text = if floods.is_empty() {
    "wouldn't settle here"
  } else if floods.size == Flood.all.size {
    "would settle here after any flood"
  } else {
    "would settle here only after a {floods.map(flood => flood.name).join(" or ")} flood"
  }

  "You dig a ditch, which will fill in spring. As things stand, the river {outlook}."
}

pub fn duty_ahead(kingdom: Kingdom, duty: Int) -> Text {
  "{kingdom.title} will want {coins(duty)} in duty if you land there with this pack."
}

pub fn crossing(kingdom: Kingdom, duty: Int) -> Text {
  if duty == 0 {
    return "{kingdom.title}'s customs men search you twice, and find nothing to charge."
  }

  "{kingdom.title}'s customs men count every crate, and charge you {coins(duty)}."
}

pub fn arrival(kingdom: Kingdom, days: Int) -> Text {
  "You reach {kingdom.title}'s market in {days.with_noun("day", "days")}."
}

pub fn too_far(days: Int, days_left: Int) -> Text {
  "Town is {days.with_noun("day", "days")} away, and you have {days_left} left."
}

table flood_news(flood: Flood) -> Str {
  :low   => "A low flood."
  :usual => "A usual flood."
  :high  => "A high flood."
}

pub fn spring_news(flood: Flood, outcome: Outcome) -> Text {
  var news = Text(flood_news(flood))
  if not outcome.moved.is_empty() {
    news.add(" Duty free: {outcome.moved.describe()} changed country!")
  }

  if not outcome.lost.is_empty() { news.add(" The water took {outcome.lost.describe()}.") }
  if outcome.must_swim { news.add(" You swam for town.") }
  news
}

// A few words on an outcome that's still to come.
pub fn prospect(outcome: Outcome) -> Text {
  var parts = List<Text>()
  if not outcome.moved.is_empty() { parts.push("{outcome.moved.total()} over the border") }
  if not outcome.stayed.is_empty() { parts.push("{outcome.stayed.total()} on the same side") }
  if not outcome.lost.is_empty() { parts.push("{outcome.lost.total()} lost") }
  if outcome.must_swim { parts.push("you swim") }
  if parts.is_empty() { "no crates at stake" } else { parts.join(", ") }
}

pub fn proclamation(decree: Decree) -> Text {
  (kingdom, good) = (decree.good.maker.other().title, decree.good.name)
  fuss: Text = match decree.fuss {
    :craze => "craves {good}"
    :crackdown => "finds {good} impertinent"
    :glut => "finds {good} rather last year"
  }

  prices = decree.prices()
  "Next summer, {kingdom} {fuss}: its price is {prices.abroad}, its duty {prices.duty}."
}

// Carrying goods makes about 250 coins, and camping in a loop each winter about 1,500. To do much
// better, she has to leave stores as well.
pub table retirement(purse: Size) -> Str {
  0..=99      => "You retire to a ditch of your own digging."
  100..=499   => "You retire to a rented room, and the customs men send a card."
  500..=1399  => "You retire to a cottage, well back from the bank."
  1400..=2399 => "You retire to a manor, and let the river decide where it's taxed."
  else        => "Both kingdoms borrow from you, and neither dares to search your pack."
}
