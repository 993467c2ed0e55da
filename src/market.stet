// One summer's prices, and the crates that are left for sale.
import random { Rng }
import ./goods { Good, Load, good_count }
import ./river { Kingdom }

// The coins for one crate. `home` is its price where it's made, and `abroad` is what the other
// kingdom pays.
pub data Prices { home: u8, abroad: u8, duty: u8 }

// Duty eats nearly all of the profit on a crate that's carried across.
table usual_prices(good: Good) -> Prices {
  :wool or :salt  => Prices { home: 3, abroad: 10, duty: 6 }
  :amber or :silk => Prices { home: 14, abroad: 36, duty: 20 }
}

table crates_made(good: Good) -> Size {
  :wool or :salt  => 40
  :amber or :silk => 12
}

// Each summer, the kingdom that imports one good makes a fuss about it.
pub type Fuss = craze | crackdown | glut
pub data Decree { fuss: Fuss, good: Good }

pub fn Decree.draw(edit rng: Rng) -> Decree {
  Decree { fuss: Fuss.all[rng.below(Fuss.all.size)], good: Good.all[rng.below(good_count)] }
}

fn Prices.under(self, fuss: Fuss) -> Prices {
  match fuss {
    // The duty rises with the price, so a craze mostly rewards those who don't pay it.
    :craze => Prices { ..self, abroad: @abroad + @abroad / 2, duty: @duty + @abroad / 3 }
    :crackdown => Prices { ..self, duty: @duty * 2 }
    :glut => Prices { ..self, abroad: @abroad - @abroad / 3 }
  }
}

// The prices of the decree's good, in the summer that it applies.
pub fn Decree.prices(self) -> Prices { usual_prices(@good).under(@fuss) }

pub data Market { prices: [Prices; good_count], for_sale: Load }

pub fn Market.usual() -> Market {
  var market = Market { prices: [usual_prices(:wool); good_count], for_sale: Load {} }
  for good in Good.all {
    market.prices[Int(good)] = usual_prices(good)
    market.for_sale.crates[Int(good)] = crates_made(good)
  }

  market
}

pub fn Market.under(decree: Decree) -> Market {
  // Whatever the decree, the stalls are full, and the goods that it doesn't name are left alone.
  claim result.for_sale.crates == [40, 12, 40, 12]
  claim every good: Good {
    result.prices_of(good) == if good == decree.good { decree.prices() } else { usual_prices(good) }
  }

  var market = Market.usual()
  market.prices[Int(decree.good)] = decree.prices()
  market
}

pub fn Market.prices_of(self, good: Good) -> Prices { @prices[Int(good)] }

// A town pays as much for its own goods as it asks for them.
pub fn Market.price_in(self, good: Good, kingdom: Kingdom) -> Int {
  if good.maker == kingdom { @prices_of(good).home } else { @prices_of(good).abroad }
}

// Both kingdoms charge on every crate that comes in, even one of their own that's coming home.
pub fn Market.duty_on(self, load: Load) -> Int {
  claim result
    == load.count(:wool) * @prices_of(:wool).duty
      + load.count(:amber) * @prices_of(:amber).duty
      + load.count(:salt) * @prices_of(:salt).duty
      + load.count(:silk) * @prices_of(:silk).duty

  Good.all.sum(good => load.count(good) * @prices_of(good).duty)
}

test "a decree changes the prices of its own good, and of no other" {
  markets = Fuss.all.map(fuss => Market.under(Decree { fuss, good: :silk }))
  expect markets.map(market => market.prices_of(:silk).abroad) == [54, 36, 24]
  expect markets.map(market => market.prices_of(:silk).duty) == [32, 40, 20]
  expect markets.all(market => market.prices[..3] == Market.usual().prices[..3])
}

test "under any decree, the river pays better than carrying, and never makes a loss" {
  good = each(Good.all)
  prices = Market.under(Decree { fuss: each(Fuss.all), good }).prices_of(good)
  profit = Int(prices.abroad) - prices.home
  expect profit > 0 and profit - prices.duty <= profit / 4
}
