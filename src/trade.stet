// Buying and selling, a crate at a time. Neither takes any time.
part of game

pub fn Game.is_in_town(self) -> Bool { @at == town(@side) }

pub fn Game.buy(edit self, good: Good) {
  claim succeeds
    == old (@is_in_town()
      and good.maker == @side
      and @market.for_sale.count(good) > 0
      and @pack.total() < pack_size
      and @purse >= @market.prices_of(good).home)
  claim if fails { identical(self, old self) }
  claim if succeeds {
    goods.differs_by(old @pack, @pack, good, 1)
      and goods.differs_by(old @market.for_sale, @market.for_sale, good, -1)
      and @purse == old @purse - (old @market).prices_of(good).home
  }

  claim identical(self, Game { ..old self, pack: @pack, purse: @purse, market: @market })

  price = @market.price_in(good, @side)
  if not @is_in_town() { fail Refusal.not_in_town }
  if good.maker != @side { fail Refusal.not_made_here }
  if @market.for_sale.count(good) == 0 { fail Refusal.sold_out }
  if @pack.total() >= pack_size { fail Refusal.pack_is_full }
  if @purse < price { fail Refusal.no_coins }

  @purse -= price
  @market.for_sale.remove_crate(good)
  @pack.add_crate(good)
}

pub fn Game.sell(edit self, good: Good) {
  spec prices = (old @market).prices_of(good)
  spec is_local = good.maker == old @side
  spec restocked = if is_local { 1 } else { 0 }
  claim succeeds == old (@is_in_town() and @pack.count(good) > 0)
  claim if fails { identical(self, old self) }
  claim if succeeds {
    goods.differs_by(old @pack, @pack, good, -1)
      and goods.differs_by(old @market.for_sale, @market.for_sale, good, restocked)
      and @purse == old @purse + if is_local { prices.home } else { prices.abroad }
  }

  claim identical(self, Game { ..old self, pack: @pack, purse: @purse, market: @market })

  if not @is_in_town() { fail Refusal.not_in_town }
  if @pack.count(good) == 0 { fail Refusal.none_in_pack }

  @purse += @market.price_in(good, @side)
  @pack.remove_crate(good)
  if good.maker == @side { @market.for_sale.add_crate(good) }
}
