// Plays at random in real valleys, and checks NOTES.md's rules on the border, duty and crates
// against books of its own.
import random
import ./game { Game, town }
import ./goods { Good }
import ./grid { Cell, Direction }
import ./river { Kingdom }
import ./valley { Valley }

// All the dry land that's joined to `start` by sides or corners. The corners let it reach the land
// that the channel shuts in.
fn land_around(valley: Valley, start: Cell) -> Set<Cell> {
  var land = Set.of([start]), waiting: List<Cell> = [start]
  while waiting.pop() is some(cell) {
    for x in max(cell.x - 1, 0)..min(cell.x + 2, grid.width) {
      for y in max(cell.y - 1, 0)..min(cell.y + 2, grid.height) {
        next = Cell { x, y }
        if land.has(next) or valley.river.course.has(next) { continue }
        land.add(next)
        waiting.push(next)
      }
    }
  }

  land
}

fn check_border(valley: Valley) {
  for kingdom in Kingdom.all {
    land = land_around(valley, town(kingdom))
    expect not land.has(town(kingdom.other()))
    expect grid.all_cells()
      .all(cell => land.has(cell) == (valley.river.kingdom_at(cell) == kingdom))
  }
}

test "land that the channel shuts in is in the kingdom that it meets at a corner" {
  var owners = Set<Kingdom?>()
  for seed in 0..30 {
    valley = Game.new(u32(seed)).valley
    check_border(valley)
    for cell in grid.all_cells() {
      if cell.neighbors().all(next => valley.river.covers(next)) {
        owners.add(valley.river.kingdom_at(cell))
      }
    }
  }

  // These valleys have to have such land on both banks.
  expect owners.has(:quibble) and owners.has(:cavil)
}

// Where each crate ought to be, and how many coins she ought to have.
type Books {
  coins: Int,
  pack: List<Good> = [],
  ground: List<(Cell, Good)> = [],
  last_shore: Kingdom,
}

fn Books.check(self, current: Game) {
  expect current.purse == @coins
  for good in Good.all {
    expect current.pack.count(good) == @pack.count(each => each == good)
  }

  expect grid.all_cells().sum(cell => current.stored_at(cell).total()) == @ground.size
  for (cell, good) in @ground {
    expect current.stored_at(cell).count(good) == @ground.count(crate => crate == (cell, good))
  }
}

fn Books.unpack(edit self, good: Good) {
  _ = @pack.remove(@pack.find(good) else panic("she moved a crate that she didn't have"))
}

fn Books.walk(edit self, edit current: Game, direction: Direction) {
  current.walk(direction)
  shore = current.valley.river.kingdom_at(current.at) else return
  if shore != @last_shore {
    @coins -= @pack.sum(good => Int(current.market.prices_of(good).duty))
  }

  @last_shore = shore
}

fn Books.put_down(edit self, edit current: Game, good: Good) {
  if current.is_in_town() {
    current.sell(good)
    prices = current.market.prices_of(good)
    @coins += if good.maker == @last_shore { prices.home } else { prices.abroad }
  } else {
    current.store(good)
    @ground.push((current.at, good))
  }

  @unpack(good)
}

fn Books.pick_up(edit self, edit current: Game, good: Good) {
  if current.is_in_town() {
    current.buy(good)
    @coins -= current.market.prices_of(good).home
  } else {
    current.fetch(good)
    _ = @ground.remove(
      @ground.find((current.at, good)) else panic("she fetched a crate that wasn't there")
    )
  }

  @pack.push(good)
}

fn Books.winter(edit self, edit current: Game) {
  forecast = current.valley.spring(current.coming_flood())
  outcome = current.outcome(forecast)
  crates = @pack.size + @ground.size
  expect outcome.moved.total() + outcome.stayed.total() + outcome.lost.total() == crates

  @ground.retain(((cell, _)) => not forecast.washes(cell))
  if forecast.fate(current.at) is some(kingdom) { @last_shore = kingdom } else { @pack.clear() }
  expect outcome.lost.total() == crates - @pack.size - @ground.size

  current.pass_winter(current.coming_flood())
  expect current.valley.river.course == forecast.after.river.course
}

// She heads for the towns in turn, with detours, so that she often trades and crosses.
fn heading(from: Cell, goal: Cell) -> Direction {
  if from.y != goal.y {
    if from.y < goal.y { :south } else { :north }
  } else {
    if from.x < goal.x { :east } else { :west }
  }
}

test "ten summers of random play keep the border, the crates and the coins right" {
  set_time_limit(120s)
  seed = u32(each(0..12))
  var rng = random.new(seed), current = Game.new(seed), goal = Kingdom.quibble
  var books = Books { coins: game.starting_coins, last_shore: :quibble }
  loop {
    check_border(current.valley)
    for _ in 0..200 {
      if current.at == town(goal) and rng.chance(0.2) { goal = goal.other() }

      good = Good.all[rng.below(4)]
      match rng.below(50) {
        0 => current.dig()
        1 => current.plant()
        2..=4 => books.walk(edit current, Direction.all[rng.below(4)])
        5..=10 => books.put_down(edit current, good)
        11..=29 => books.pick_up(edit current, good)
        else => if current.at != town(goal) {
          books.walk(edit current, heading(current.at, town(goal)))
        }
      } catch _ {}  // A refusal leaves the books as they were, and so it must the game.

      books.check(current)
    }

    if current.is_last_summer() { return }
    books.winter(edit current)
    books.check(current)
  }
}
