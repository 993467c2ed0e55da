// The sentences that tell the player what has happened.
import ./river { Kingdom }

pub fn coins(count: Int) -> Text { count.with_noun("coin", "coins") }

pub fn duty_ahead(kingdom: Kingdom, duty: Int) -> Text {
  "{kingdom.title} will want {coins(duty)} in duty if you land there with this pack."
}

pub fn crossing(kingdom: Kingdom, duty: Int) -> Text {
  if duty == 0 {
    return "{kingdom.title}'s customs men search you twice, and find nothing to charge."
  }

  "{kingdom.title}'s customs men count every crate, and charge you {coins(duty)}."
}
