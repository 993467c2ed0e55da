// Whole games by two simple players, to check that the river is worth the trouble.
import ./erosion { Flood }
import ./game { Game, town }
import ./goods { Good }
import ./grid { Cell, Direction }
import ./valley { Valley }

const longest_ditch = 5

// The first step toward `goal` from each cell that's joined to it. Unless `may_wade`, that's by
// dry land, and it never crosses the border twice.
fn first_steps_to(valley: Valley, goal: Cell, may_wade: Bool) -> Map<Cell, Direction> {
  var first_steps = Map<Cell, Direction>(), queue = Deque<Cell>()
  queue.push_back(goal)
  while queue.pop_front() is some(cell) {
    for from in cell.neighbors() {
      if from == goal or first_steps.has(from) or (valley.river.covers(from) and not may_wade) {
        continue
      }

      if may_wade and remoteness(valley, from, goal) < remoteness(valley, cell, goal) { continue }
      first_steps[from] = Direction.all.first_where(
        direction => from.toward(direction) == some(cell)
      ) else panic("they touch")
      queue.push_back(from)
    }
  }

  first_steps
}

fn remoteness(valley: Valley, cell: Cell, goal: Cell) -> Int {
  if valley.river.covers(cell) { return 1 }
  if valley.river.kingdom_at(cell) == valley.river.kingdom_at(goal) { 0 } else { 2 }
}

// Returns false if she can't get there.
fn go_to(edit player: Game, goal: Cell, may_wade: Bool = false) -> Bool {
  first_steps = first_steps_to(player.valley, goal, may_wade)
  while player.at != goal {
    player.walk(first_steps.get(player.at) else return false) catch _ { return false }
  }

  true
}

// Sells everything in her own side's town, by dry land if there's a way.
fn sell_up(edit player: Game) {
  home = town(player.side)
  if not go_to(edit player, home) and not go_to(edit player, home, may_wade: true) { return }
  for good in Good.all {
    loop {
      player.sell(good) catch _ { break }
    }
  }
}

// Buys the dearest goods first. If `pays_duty`, she buys only what's worth carrying across, and
// keeps the duty back.
fn fill_pack(edit player: Game, pays_duty: Bool) {
  for good in Good.all.reversed() {
    prices = player.market.prices_of(good)
    while not pays_duty
        or (prices.abroad > prices.home + prices.duty
          and player.purse >= player.market.duty_on(player.pack) + prices.home + prices.duty) {
      player.buy(good) catch _ { break }
    }
  }
}

fn carry_all_summer(edit player: Game) {
  while player.days >= 34 {
    fill_pack(edit player, pays_duty: true)
    _ = go_to(edit player, town(player.side.other()), may_wade: true)
    sell_up(edit player)
  }
}

// No ditch at all, and each short one that joins her bank to itself: east or west for some cells,
// and then north or south. The shortest come first.
fn ditches(player: Game) -> List<List<Cell>> {
  var found: List<List<Cell>> = [[]]
  for start in player.valley.river.course {
    for (across, along) in [
      (Direction.east, Direction.south),
      (:east, :north),
      (:west, :south),
      (:west, :north),
    ] {
      for corner in 0..=longest_ditch + 1 {
        if ditch_from(player, start, across, corner, along) is some(ditch) {
          found.push_unique(ditch)
        }
      }
    }
  }

  found.sorted_by(ditch => ditch.size)
}

fn ditch_from(
  player: Game,
  start: Cell,
  across: Direction,
  corner: Int,
  along: Direction,
) -> List<Cell>? {
  var ditch = List<Cell>(), at = start
  for step in 0..=longest_ditch {
    at = try at.toward(if step < corner { across } else { along })
    kingdom = player.valley.river.kingdom_at(at) else return ditch
    if kingdom != player.side { return none }
    ditch.push(at)
  }

  none
}

// She digs a ditch and camps in its loop, wherever that's likeliest to take her over the border
// with no risk of a swim.
fn camp_in_a_loop(edit player: Game) {
  var best = copy player, best_chances = 0
  for ditch in ditches(player) {
    var trial = copy player
    for cell in ditch {
      if go_to(edit trial, cell) {
        trial.dig() catch _ {}
      }
    }

    springs = Flood.all.map(flood => trial.valley.spring(flood))
    for cell in grid.all_cells() {
      if springs.any(spring => spring.washes(cell)) { continue }
      if trial.valley.river.kingdom_at(cell) != some(player.side) { continue }

      chances = springs.count(spring => spring.fate(cell) != some(player.side))
      if chances <= best_chances { continue }
      var camped = copy trial
      if go_to(edit camped, cell) { (best, best_chances) = (camped, chances) }
    }

    if best_chances == Flood.all.size { break }
  }

  player = best
}

fn final_purse(seed: u32, uses_river: Bool) -> Int {
  var player = Game.new(seed)
  loop {
    sell_up(edit player)
    if not uses_river or player.is_last_summer() { carry_all_summer(edit player) }
    if player.is_last_summer() { return player.purse }

    if uses_river {
      fill_pack(edit player, pays_duty: false)
      camp_in_a_loop(edit player)
    }

    player.pass_winter(player.coming_flood())
  }
}

test "carrying makes a living, and the river makes at least three times as much" {
  set_time_limit(120s)
  seed = u32(each(0..4))
  carried = final_purse(seed, uses_river: false)
  expect carried > game.starting_coins
  expect final_purse(seed, uses_river: true) >= 3 * carried
}
