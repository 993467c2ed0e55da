// The folder where games are kept. Each valley has one file, so that retiring ends the game and
// sets her best in one write. Beside it is an empty one, which the copy that has the valley open
// locks.
import io
import settings
import ./lobby { Listing, Standing }
import ./records { Entry }

// Why a valley can't be opened.
pub type Obstacle = unreadable(seed: u32, path: Text) | in_play(seed: u32)

// Returns none if there's no folder to use.
fn home() -> Path? {
  (settings.path("RIVER_HOME") else settings.path("HOME/.let-the-river-carry-it")) catch _ { none }
}

pub fn file_name(seed: u32) -> Text { "valley-{seed}.kept" }

fn path_of(folder: Path, seed: u32) -> Path { "{folder}/{file_name(seed)}" }

// Returns none if the valley has no file.
fn read_file(folder: Path, seed: u32) -> List<u8>? {
  io.read(path_of(folder, seed)) catch io.Error { reason: :missing, .. } { none }
}

// What a valley's file should hold. There's no file if there's nothing to keep.
fn file_for(entry: Entry) -> List<u8>? {
  if entry.record.is_empty() { none } else { entry.to_bytes() }
}

// Every valley that has a file. There are none if the folder is missing or can't be used.
pub fn list() -> List<Listing> {
  folder = home() else return []
  names = io.list_names(folder) catch _ { return [] }
  names.filter_map(name => listing_of(folder, try seed_in(name)))
}

// Returns none unless this is the name of a valley's file.
fn seed_in(name: Str) -> u32? {
  seed = try u32.of(try name.trim_prefix("valley-").trim_suffix(".kept").to_int())
  if file_name(seed) == name { seed } else { none }
}

// Returns none if the file has gone.
fn listing_of(folder: Path, seed: u32) -> Listing? {
  found = read_file(folder, seed) catch _ { return unreadable_listing(folder, seed) }
  (entry, current) = records.decode(try found, seed) else return unreadable_listing(folder, seed)
  standing = current.map(each => Standing.of(each))
  Listing { seed, played: entry.played, summary: :kept(standing, entry.record.best) }
}

fn unreadable_listing(folder: Path, seed: u32) -> Listing {
  stat = io.stat(path_of(folder, seed)) catch _ { none }
  Listing { seed, played: stat?.modified.moment() else Moment.epoch(), summary: :unreadable }
}

// A valley that this copy of the program has open. Dropping it lets another copy open the valley.
pub type Slot {
  seed: u32,
  folder: Path?,
  lock: io.Lock? = none,
  // All that this copy may write over, which is what it last read or wrote. There can be two, since
  // a save that fails may still have replaced the file.
  known: List<List<u8>> = [],
  // After such a save the file may read right, and yet not survive a power cut.
  is_in_doubt: Bool = false,
}

// Returns the valley's slot, and what's kept there. If the folder can't be used, the slot isn't
// locked, and each save tries again.
pub fn open(seed: u32) -> (Slot, Entry) {
  var slot = Slot { seed, folder: home() }
  folder = slot.folder else return (slot, Entry.unplayed(seed))
  slot.take_lock(folder) catch e {
    if e.reason is :busy { fail Obstacle.in_play(seed) }
    if not (io.exists(path_of(folder, seed)) catch _ { false }) {
      return (slot, Entry.unplayed(seed))
    }
  }

  unreadable = Obstacle.unreadable(seed, path_of(folder, seed).display())
  found = read_file(folder, seed) catch _ { fail unreadable }
  contents = found else return (slot, Entry.unplayed(seed))
  entry = Entry.from_bytes(contents, seed) else fail unreadable
  slot.known = [contents]
  (slot, entry)
}

pub fn Slot.is_locked(self) -> Bool { @lock is not none }

// A lock on a file that has been removed keeps nobody out, so then it's taken again.
fn Slot.take_lock(edit self, folder: Path) {
  path: Path = "{folder}/valley-{@seed}.lock"
  if @is_locked() and io.exists(path) { return }

  io.make_folders(folder)
  @lock = io.lock(path, 0s)
}

// Returns true once the entry is on the disk, and writes nothing if it's there already. A kill or a
// power cut leaves the old one or the new.
pub fn Slot.save(edit self, entry: Entry) -> Bool {
  require entry.record.seed == @seed

  // It never writes over or removes anything that this copy didn't itself read or write.
  spec known = old @known
  claim before io.save(_, _, _) { last read_file returned was and is_among(was, known) }
  claim before io.remove(_, _) { last read_file returned was and is_among(was, known) }

  // A write that fails is never taken for a success, by this save or by a later one.
  claim if result { not @is_in_doubt }
  claim @is_in_doubt
    or io.save returned _
    or io.remove returned _
    or (not old @is_in_doubt and io.save never called and io.remove never called)

  // Success means that the file was seen to hold this entry, and that no older copy passes for it.
  claim if result { last read_file returned seen and seen == file_for(entry) }
  claim if result {
    every version in @known { file_for(entry) == version }
  }

  folder = @folder else return false
  {
    @take_lock(folder)
    found = read_file(folder, @seed)
    if not @recognizes(found) { return false }

    wanted = file_for(entry)
    if found != wanted or @is_in_doubt { @write(folder, found, wanted) }
    @confirm(folder, wanted)
  } catch _ {
    false
  }
}

// Whether this copy may write over what it found. With no file, there's nothing to lose.
fn Slot.recognizes(self, found: List<u8>?) -> Bool {
  if found is some(contents) { @known.has(contents) } else { true }
}

// Replaces what was found with what's wanted. If this fails, the slot is left in doubt.
fn Slot.write(edit self, folder: Path, found: List<u8>?, wanted: List<u8>?) {
  @is_in_doubt = true
  if wanted is some(contents) {
    // A write that fails may leave either version, and the next save has to recognize both.
    @known = if found is some(previous) { [previous, contents] } else { [contents] }
    io.save(path_of(folder, @seed), contents)
  } else {
    io.remove(path_of(folder, @seed))
  }

  @is_in_doubt = false
}

// Ends a save that has put what's wanted on the disk. Returns true if it's still there.
fn Slot.confirm(edit self, folder: Path, wanted: List<u8>?) -> Bool {
  // If an older version turns up from now on, someone else put it there, so it's left alone.
  @known.retain(version => wanted == version)

  // A sync can take seconds, during which anything may have happened to the file.
  read_file(folder, @seed) == wanted
}

spec fn is_among(found: List<u8>?, known: [List<u8>]) -> Bool {
  if found is some(contents) { known.has(contents) } else { true }
}
