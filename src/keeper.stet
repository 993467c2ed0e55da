// Keeps the open valley's file up to date. Saves are made beside the view, so that no key waits for
// the disk unless it has to.
import tasks
import ./folder { Slot }
import ./records { Entry, Record }

// The pause after each save, which is also how soon one that failed is tried again. A kill mustn't
// cost more than a second's moves.
const save_interval = 200ms

// This is woken whenever the Desk changes.
const changed = tasks.Notify.new()

// This is woken only when `is_failing` changes, so that other saves cause no redrawing.
pub const failing_changed = tasks.Notify.new()

pub shared port Keeper = Desk { switch_to, post, is_due, is_busy, is_failing, start_save, end_save }

pub type Desk {
  // A save takes the slot while it runs, so there's only one at a time.
  slot: Slot? = none,
  // What the open valley's file should hold.
  latest: Entry? = none,
  // Whether that has yet to be saved.
  is_due: Bool = false,
  // Whether the last save failed, or if there has been none, whether the folder couldn't be used.
  is_failing: Bool = false,
}

pub fn Desk.new() -> Desk { Desk {} }

fn Desk.switch_to(edit self, take slot: Slot, take entry: Entry) {
  // Without a lock a save is due at once, since each save tries again to take one.
  is_failing = not slot.is_locked()
  self = Desk { slot, latest: entry, is_due: is_failing, is_failing }
  changed.wake_all()
}

// Says what to keep from now on.
fn Desk.post(edit self, take record: Record) {
  edit entry = @latest else panic("a valley is opened before it's played")
  if entry.record == record { return }

  entry = entry.updated(record, Clock.now())
  @is_due = true
  changed.wake_all()
}

fn Desk.is_due(self) -> Bool { @is_due }

fn Desk.is_busy(self) -> Bool { @latest is not none and @slot is none }

fn Desk.is_failing(self) -> Bool { @is_failing }

fn Desk.start_save(edit self) -> (Slot, Entry)? {
  entry = try @latest
  slot = try @slot.take()
  @is_due = false
  (slot, entry)
}

fn Desk.end_save(edit self, take slot: Slot, is_saved: Bool) {
  was_failing = @is_failing
  @slot = slot
  @is_failing = not is_saved
  if @is_failing { @is_due = true }
  if @is_failing != was_failing { failing_changed.wake_all() }
  changed.wake_all()
}

// Opens a valley, and closes the one that was open. If it fails, that one stays open.
pub fn open(seed: u32) -> Record {
  (slot, entry) = folder.open(seed)

  // This is the last save of the valley that she's leaving, if any. She goes on even if it fails.
  _ = check_file_and_save()
  Keeper.switch_to(slot, entry)
  entry.record
}

// Returns true once all that has been posted is on the disk, or false if it couldn't be saved. It
// looks at the file even if there's nothing new, and carries on after a signal.
pub fn check_file_and_save() -> Bool {
  // The only limit is main's `time_to_stop`. `as_cleanup` would give up sooner.
  tasks.uncanceled(forever, () => {
    if not changed.wait_until(() => not Keeper.is_busy()) { return false }
    var (slot, entry) = Keeper.start_save() else return false
    is_saved = slot.save(entry)
    Keeper.end_save(slot, is_saved)
    is_saved
  })
}

// If no save is due or under way, this trusts the last one, and returns true without a look at the
// file.
pub fn save_if_due() -> Bool {
  if Keeper.is_due() or Keeper.is_busy() { check_file_and_save() } else { true }
}

// Runs until it's canceled.
pub fn keep_saving() {
  while changed.wait_until(() => Keeper.is_due()) {
    _ = check_file_and_save()
    if tasks.sleep(save_interval) is not :woke { return }
  }
}
