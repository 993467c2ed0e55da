// One summer's prices, and the crates that are left for sale.
import arrays
import ./goods { Good, Load, good_count }
import ./river { Kingdom }

// The coins for one crate. `home` is its price where it's made, and `abroad` is what the other
// kingdom pays.
pub data Prices { home: u8, abroad: u8, duty: u8 }

// Duty eats nearly all of the profit on a crate that's carried across.
table usual_prices(good: Good) -> Prices {
  :wool or :salt  => Prices { home: 3, abroad: 10, duty: 6 }
  :amber or :silk => Prices { home: 14, abroad: 36, duty: 20 }
}

table crates_made(good: Good) -> Size {
  :wool or :salt  => 40
  :amber or :silk => 12
}

pub data Market { prices: [Prices; good_count], for_sale: Load }

pub fn Market.usual() -> Market {
  Market {
    prices: arrays.filled_by(index => usual_prices(Good.all[index])),
    for_sale: Load { crates: arrays.filled_by(index => crates_made(Good.all[index])) },
  }
}

pub fn Market.prices_of(self, good: Good) -> Prices { @prices[Int(good)] }

// A town pays as much for its own goods as it asks for them.
pub fn Market.price_in(self, good: Good, kingdom: Kingdom) -> Int {
  if good.maker == kingdom { @prices_of(good).home } else { @prices_of(good).abroad }
}

// Both kingdoms charge on every crate that comes in, even one of their own that's coming home.
pub fn Market.duty_on(self, load: Load) -> Int {
  claim result
    == load.count(:wool) * @prices_of(:wool).duty
      + load.count(:amber) * @prices_of(:amber).duty
      + load.count(:salt) * @prices_of(:salt).duty
      + load.count(:silk) * @prices_of(:silk).duty
  claim result >= 0
  claim if load.is_empty() { result == 0 }

  Good.all.sum(good => load.count(good) * @prices_of(good).duty)
}
