import system { FakeDisk, FakeEnv }
import ./game { Game }
import ./records { Progress, Record }

with Env = env_with("RIVER_HOME", "games"), Fs, Disk, FileInfo, FileControl = FakeDisk.new()

fn env_with(name: Str, value: Str) -> FakeEnv {
  var env = FakeEnv.new()
  env.vars[name] = value
  env
}

const file = "games/valley-7.kept"

fn entry_of(take record: Record) -> Entry {
  Entry { record, played: Moment.from_ms(1_800_000_000_000) }
}

fn best_of(best: Size) -> Entry { entry_of(Record { seed: 7, best }) }

// Opens valley 7, saves this entry there and closes it.
fn keep(entry: Entry) {
  var slot = open(7).0
  expect slot.save(entry)
}

test "a valley has nothing until it's saved, and then what was saved last" {
  expect open(7).1 == Entry.unplayed(7)
  keep(best_of(30))
  keep(best_of(100))
  expect open(7).1 == best_of(100) and open(8).1 == Entry.unplayed(8)
}

test "a valley with nothing to keep has no file" {
  keep(entry_of(Record { seed: 7, progress: Progress { summer_start: Game.new(7) } }))
  expect Fs.files.has(file)
  keep(Entry.unplayed(7))
  expect not Fs.files.has(file)
}

test "the folder is in her home folder if RIVER_HOME is unset or empty" {
  Env.vars = Map.of_pairs([("HOME", "ann")])
  if each(false, true) { Env.vars["RIVER_HOME"] = "" }
  keep(best_of(30))
  expect Fs.files.keys().sorted()
    == ["ann/.let-the-river-carry-it/valley-7.kept", "ann/.let-the-river-carry-it/valley-7.lock"]
}

test "with no folder to use, a valley opens and nothing is written" {
  Fs.files["games"] = copy "a list".bytes
  if each(false, true) { Env.vars = Map.of_pairs([("HOME", "")]) }
  var slot = open(7).0
  expect not slot.is_locked() and not slot.save(best_of(30))
  expect Fs.files.keys() == ["games"] and Fs.files["games"] == "a list".bytes
}

test "a valley can't be opened again until it's closed" {
  (first, _) = open(7)
  expect open(7) fails :in_play(7)
  expect open(8).0.is_locked()
  _ = take first
  expect open(7).0.is_locked()
}

test "a file that's damaged or out of reach isn't opened" {
  keep(best_of(30))
  match each(0..3) {
    0 => Fs.files[file].clear()
    1 => Fs.files[file][3] ^= 1
    else => Fs.denied = [file]
  }

  expect open(7) fails :unreadable(7, "games/valley-7.kept")
}

test "a file that's altered while the valley is open isn't written over or removed" {
  var slot = open(7).0
  expect slot.save(best_of(30))
  Fs.files[file][3] ^= 1
  altered = copy Fs.files[file]
  expect not slot.save(each(best_of(100), Entry.unplayed(7)))
  expect Fs.files[file] == altered
}

test "a copy that had no folder doesn't write over what another has kept since" {
  Fs.files["games"] = []
  var late = open(7).0
  io.remove("games")
  keep(best_of(100))
  expect not late.save(best_of(30)) and Entry.from_bytes(Fs.files[file], 7) == best_of(100)
}

test "a folder that's removed during a game is made again, and locked again" {
  var slot = open(7).0
  expect slot.save(best_of(30))
  io.remove_tree("games")
  expect slot.save(best_of(100)) and Fs.files.has(file)
  expect open(7) fails :in_play(7)
}

test "wherever a save fails, the next one succeeds" {
  keep(best_of(30))
  var slot = open(7).0
  Fs.failing_changes = [each(0..8)]
  _ = slot.save(best_of(40))
  Fs.failing_changes = []
  expect slot.save(best_of(50))
}

test "a save that's tried again survives a power cut, even if the file already read right" {
  keep(best_of(30))
  var slot = open(7).0
  Fs.failing_changes = [each(0..8)]
  _ = slot.save(best_of(40))
  Fs.failing_changes = []
  expect slot.save(best_of(40))
  _ = take slot
  Disk.restart(each(0..10))
  expect open(7).1 == best_of(40)
}

test "a power cut during a save leaves the old record or the new" {
  keep(best_of(30))
  var slot = open(7).0
  Disk.power_loss_after = each(0..8)
  is_saved = slot.save(best_of(100))
  _ = take slot
  Disk.restart(each(0..10))
  (_, entry) = open(7)
  expect entry == best_of(100) or (entry == best_of(30) and not is_saved)
}
