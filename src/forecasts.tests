// Reads every forecast off the screen in real valleys, and then winters to see if it comes true.
import random { Rng }
import extra/tui { Frame, Style }
import ./app { App, Survey }
import ./erosion { Flood }
import ./fixtures { walk_to }
import ./game { Game }
import ./goods { Good, Load }
import ./grid { Cell, Direction }
import ./landscape
import ./map_view
import ./river { Kingdom }
import ./screens { app_with, frame_after, glyph_at, message_on, press, screen_after }
import ./valley { Cover, Valley }

fn kingdom(current: Game, cell: Cell) -> Kingdom? { current.valley.river.kingdom_at(cell) }

fn wintered(take current: Game, flood: Flood) -> Game {
  current.pass_winter(flood)
  current
}

// A real valley after up to three more springs, with willows and ditches of every age.
fn worked_valley(edit rng: Rng) -> Valley {
  var worked = landscape.new_valley(edit rng)
  for _ in 0..rng.below(4) {
    for cell in grid.all_cells() {
      if rng.chance(0.03) { work(edit worked, cell, :willow(:sapling)) }
      if rng.chance(0.01) { work(edit worked, cell, :ditch) }
    }

    worked = worked.spring(landscape.draw_flood(edit rng)).after
  }

  // Loops are seldom cut off by themselves, so a ditch runs through the western ones.
  for x in 0..grid.width / 2 { work(edit worked, Cell { x, y: grid.height / 2 }, :ditch) }
  worked
}

fn work(edit worked: Valley, cell: Cell, cover: Cover) {
  if worked.river.covers(cell) or worked.plot(cell).soil == :rock { return }
  worked.plots[cell.index()].cover = cover
}

// She heads for a cell that a high flood would change, and may stop short of it.
fn wander(edit current: Game, edit rng: Rng) {
  spring = current.valley.spring(:high)
  changing = grid.all_cells().filter(
    cell => not current.valley.river.covers(cell) and spring.fate(cell) != kingdom(current, cell)
  )
  goal = rng.choice(changing) else return
  while current.at != goal and not rng.chance(0.03) {
    (dx, dy) = ((goal.x - current.at.x).sign(), (goal.y - current.at.y).sign())
    direction = Direction.all.max_by(each => 2 * dx * each.dx + dy * each.dy)
      else panic("there are directions")
    current.walk(direction) catch _ { return }
  }
}

// She has left crates here and there. In some games she keeps enough coins to carry them across.
fn game_at_stake(seed: Int) -> Game {
  var rng = random.new(seed)
  var current = Game.in_valley(worked_valley(edit rng), u32(seed))
  for _ in 0..3 { current.buy(:wool) }
  if rng.chance(0.5) { current.buy(:amber) }
  for good in [Good.wool, :amber, :wool] {
    wander(edit current, edit rng)
    current.store(good) catch _ {}
  }

  current
}

fn style_at(frame: Frame, cell: Cell) -> Style {
  styles = frame.runs()[cell.y + 1].flat_map(run => List.filled(run.text.char_count(), run.style))
  styles[2 * cell.x]
}

test "the map's marks come true, in every cell and for every flood" {
  set_time_limit(120s)
  var stores_seen = Set<(Text, Bool)>()
  for seed in 0..24 {
    before = game_at_stake(seed)
    var app = app_with(before)
    plain = frame_after(edit app, "")
    for flood in Flood.all {
      frame = frame_after(edit app, "f")
      (screen, after, spring) = (frame.text(), wintered(before, flood), before.valley.spring(flood))
      expect screen.contains("{flood.name.upper_ascii()} FLOOD")
      for cell in grid.all_cells() {
        if cell == before.at { continue }

        mark = glyph_at(screen, cell.x, cell.y)
        changes = not spring.washes(cell) and kingdom(after, cell) != kingdom(before, cell)
        if before.stored_at(cell).is_empty() {
          expect (mark == "~~") == after.valley.river.covers(cell)
          expect (mark == "~~" or mark == "::") == spring.washes(cell)
          expect (mark == "$$") == changes
        } else {
          expect mark == if after.stored_at(cell).is_empty() { "!!" } else { "[]" }
          expect (style_at(frame, cell) != style_at(plain, cell)) == (changes or mark == "!!")
          stores_seen.add((mark, changes))
        }
      }
    }
  }

  // These games have to have stores that stay, that change country and that are lost.
  expect stores_seen.size == 3
}

fn crates_on(current: Game, cell: Cell, good: Good) -> Int {
  current.stored_at(cell).count(good)
    + if cell == current.at { current.pack.count(good) } else { 0 }
}

// What has become of her crates, going only by where they were and where they are.
data Stocktake { moved: Load = Load {}, stayed: Load = Load {}, lost: Load = Load {} }

fn take_stock(before: Game, after: Game) -> Stocktake {
  var found = Stocktake {}
  for cell in grid.all_cells() {
    for good in Good.all {
      left = crates_on(after, cell, good)
      for _ in left..crates_on(before, cell, good) { found.lost.add_crate(good) }
      for _ in 0..left {
        if kingdom(after, cell) == kingdom(before, cell) {
          found.stayed.add_crate(good)
        } else {
          found.moved.add_crate(good)
        }
      }
    }
  }

  found
}

test "each line of the camp box comes true, and the news tells what did" {
  set_time_limit(120s)
  var phrases_seen = Set<Text>()
  for seed in 0..24 {
    before = game_at_stake(seed)
    var app = app_with(before)
    frame = frame_after(edit app, "w")
    for flood in Flood.all {
      after = wintered(before, flood)
      found = take_stock(before, after)
      var phrases = List<Text>()
      for (load, words) in [
        (found.moved, "over the border"),
        (found.stayed, "on the same side"),
        (found.lost, "lost"),
      ] {
        if not load.is_empty() { phrases.push("{load.total()} {words}") }
      }

      if after.at != before.at { phrases.push("you swim") }
      line = frame.text().cut_text("│   {flood.name} ").1
        else panic("the box has no line for this flood")
      expect line.cut_text("│").0.trim() == phrases.join(", ")
      is_red = frame.runs().any(
        row => row.any(run => run.style.color == :red and run.text.starts_with("  {flood.name} "))
      )
      expect is_red == (after.at != before.at or not found.lost.is_empty())
      for phrase in phrases { phrases_seen.add(phrase) }
    }

    told = message_on(press(edit app, "y\r"))
    expect app.game() == wintered(before, before.coming_flood())
    Stocktake { moved, lost, .. } = take_stock(before, app.game())
    expect told.starts_with("A {before.coming_flood().name} flood.")
    expect told.contains("Duty free: {moved.describe()} changed") == not moved.is_empty()
    expect told.contains("The water took {lost.describe()}.") == not lost.is_empty()
    expect told.contains("You swam") == (app.game().at != before.at)
  }

  for words in ["border", "same side", "lost", "swim"] {
    expect phrases_seen.any(phrase => phrase.ends_with(words))
  }
}

// The rest of the side panel's line that begins with this word.
fn panel_entry(screen: Str, word: Str) -> Text? {
  for line in screen.lines()[1..=grid.height] {
    panel = line.char_list().last_items(max(line.char_count() - map_view.columns - 1, 0))
    text = panel.map(char => "{char}").join("")
    if text.strip_prefix("{word} ") is some(rest) { return Text(rest.trim()) }
  }

  none
}

fn panel_figure(screen: Str, word: Str) -> Int? {
  entry = try panel_entry(screen, word)
  entry.cut(' ').0.trim_suffix(",").to_int()
}

fn screen_looking_at(current: Game, cell: Cell) -> Text {
  survey = Survey { cursor: cell, sketch: current.valley }
  screen_after(App { ..app_with(current), mode: :surveying(survey) }, "")
}

test "the panel's three fates come true, in every cell" {
  set_time_limit(120s)
  before = game_at_stake(each(0..3))
  futures = Flood.all.map(flood => (flood, before.valley.spring(flood), wintered(before, flood)))
  for cell in grid.all_cells() {
    screen = screen_looking_at(before, cell)
    for (flood, spring, after) in futures {
      words: Text = match (kingdom(before, cell), kingdom(after, cell)) {
        (_, none) => "in the channel"
        (none, _) => "floods, then dries"
        (_, _) if spring.washes(cell) => "washed over"
        (was, some(now)) => if was == now {
          "stays in {now.title}"
        } else {
          "passes to {now.title}"
        }
      }

      expect panel_entry(screen, flood.name) == words
    }
  }
}

test "the panel's figures and the help's rule say which banks go, and how worn the rest will be" {
  set_time_limit(120s)
  var held_by_roots = 0
  for seed in 0..6 {
    before = game_at_stake(seed)
    springs = [(Flood.low, 0), (:usual, 1), (:high, 3)].map(
      ((flood, surge)) => (before.valley.spring(flood), surge)
    )
    for cell in grid.all_cells() {
      plot = before.valley.plot(cell)
      if before.valley.bank_at(cell) is none or plot.soil == :rock { continue }

      screen = screen_looking_at(before, cell)
      figures = ["Soil", "Roots", "Bend", "Wear"].filter_map(word => panel_figure(screen, word))
      [soil, roots, bend, wear] = figures else panic("the panel lacks a figure")
      expect panel_entry(screen, "Wear") == "{wear} of {soil + roots}"
      for (spring, surge) in springs {
        worn = max(wear + bend + surge, 0)
        goes = worn > wear and worn >= soil + roots
        expect spring.washes(cell) == (goes or plot.cover == :ditch)
        if spring.after.bank_at(cell) is some(bank) {
          expect bank.wear == if goes { soil } else { worn }
        }

        if worn > wear and worn >= soil and not goes { held_by_roots += 1 }
      }
    }
  }

  expect held_by_roots > 0
}

test "the bare banks that look crumbling are just those that a usual flood takes" {
  before = game_at_stake(each(0..6))
  var app = app_with(before)
  (screen, spring) = (press(edit app, ""), before.valley.spring(:usual))
  for cell in grid.all_cells() {
    if cell == before.at or not before.stored_at(cell).is_empty() { continue }

    is_bare = not before.valley.river.covers(cell) and before.valley.plot(cell).cover == :grass
    expect (glyph_at(screen, cell.x, cell.y) == "░░") == (is_bare and spring.washes(cell))
  }
}

// Each straight run of up to three dry cells that joins the river to itself, by a shorter way than
// it flows.
fn shortcuts(valley: Valley) -> List<List<Cell>> {
  var found = List<List<Cell>>()
  for from, start in valley.river.course {
    for direction in Direction.all {
      var run = List<Cell>(), at = start
      while run.size <= 3 {
        at = at.toward(direction) else break
        if valley.river.course.find(at) is some(to) {
          if to - from > run.size + 1 { found.push(run) }
          break
        }

        run.push(at)
      }
    }
  }

  found
}

// She stands on the last of these cells, and the others have been dug.
fn about_to_finish(take valley: Valley, ditch: [Cell]) -> Game {
  for cell in ditch[..ditch.size - 1] { work(edit valley, cell, :ditch) }

  var current = Game.in_valley(valley)
  walk_to(edit current, ditch[ditch.size - 1])
  current
}

// The floods in which a player expects the river to take her ditch, going by these words alone.
fn floods_promised_by(words: Str) -> List<Flood> {
  if words.contains("the river wouldn't") { return [] }
  condition = words.cut_text(" only ").1
  Flood.all.filter(flood => condition?.contains(flood.name) else true)
}

test "the river takes a ditch in just the floods that she's told as she digs it" {
  set_time_limit(120s)
  var counts_seen = Set<Int>()
  for seed in 0..8 {
    valley = Game.new(u32(seed)).valley
    for ditch in shortcuts(valley) {
      var app = app_with(about_to_finish(valley, ditch))
      told = message_on(press(edit app, "d"))
      takers =
        Flood.all.filter(flood => kingdom(wintered(app.game(), flood), app.game().at) is none)
      expect told.starts_with("You dig") and told.ends_with(".")
      expect (told, floods_promised_by(told)) == (told, takers)
      counts_seen.add(takers.size)
    }
  }

  // These valleys have to have shortcuts that no flood takes, and that one, two and all three do.
  expect counts_seen.size == 4
}
