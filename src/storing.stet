// Leaving crates on the ground, and picking them up again. Neither takes any time.
part of game

pub fn Game.stored_at(self, cell: Cell) -> Load { @stores[cell.index()] }

pub fn Game.store(edit self, good: Good) {
  claim succeeds == old (not @is_wading() and @pack.count(good) > 0)
  claim if fails { identical(self, old self) }
  claim if succeeds { has_stored(old self, self, good, 1) }

  if @is_wading() { fail Refusal.in_the_river }
  if @pack.count(good) == 0 { fail Refusal.none_in_pack }

  @pack.remove_crate(good)
  @stores[@at.index()].add_crate(good)
}

pub fn Game.fetch(edit self, good: Good) {
  claim succeeds == old (@stored_at(@at).count(good) > 0 and @pack.total() < pack_size)
  claim if fails { identical(self, old self) }
  claim if succeeds { has_stored(old self, self, good, -1) }

  if @stored_at(@at).count(good) == 0 { fail Refusal.none_stored }
  if @pack.total() >= pack_size { fail Refusal.pack_is_full }

  @stores[@at.index()].remove_crate(good)
  @pack.add_crate(good)
}

// Whether this many crates have gone from her pack to the ground at her feet, and nothing else has
// changed.
spec fn has_stored(before: Game, after: Game, good: Good, crates: Int) -> Bool {
  goods.differs_by(before.pack, after.pack, good, -crates)
    and goods.differs_by(before.stored_at(before.at), after.stored_at(before.at), good, crates)
    and (every cell: Cell {
      cell == before.at or after.stored_at(cell) == before.stored_at(cell)
    })
    and identical(after, Game { ..before, pack: after.pack, stores: after.stores })
}
