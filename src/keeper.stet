// Keeps the open valley's file up to date. Saves are made beside the view, so that no key waits for
// the disk unless it has to.
import tasks
import ./folder { Slot }
import ./records { Entry, Record }

// The pause after each save, which is also how soon one that failed is tried again. A kill mustn't
// cost more than a second's moves.
const save_interval = 200ms

// This is woken whenever the Desk changes.
const changed = tasks.Notify.new()

// This is woken only when `is_failing` changes, so that other saves cause no redrawing.
pub const failing_changed = tasks.Notify.new()

pub shared port Keeper = Desk { switch_to, post, is_due, is_busy, is_failing, start_save, end_save }

pub type Desk {
  // A save takes the slot while it runs, so there's only one at a time.
  slot: Slot? = none,
  // What the open valley's file should hold.
  latest: Entry? = none,
  // Whether that has yet to be saved.
  needs_saving: Bool = false,
  // Whether the last save failed, or if there has been none, whether the folder couldn't be used.
  has_failed: Bool = false,
}

pub fn Desk.new() -> Desk { Desk {} }

fn Desk.switch_to(edit self, take slot: Slot, take entry: Entry) {
  has_failed = not slot.is_locked()
  self = Desk { slot, latest: entry, needs_saving: has_failed, has_failed }
  changed.wake_all()
}

// Says what to keep from now on.
fn Desk.post(edit self, take record: Record) {
  edit entry = @latest else panic("a valley is opened before it's played")
  if entry.record == record { return }

  entry = entry.updated(record, Clock.now())
  @needs_saving = true
  changed.wake_all()
}

fn Desk.is_due(self) -> Bool { @needs_saving }

fn Desk.is_busy(self) -> Bool { @latest is not none and @slot is none }

fn Desk.is_failing(self) -> Bool { @has_failed }

fn Desk.start_save(edit self) -> (Slot, Entry)? {
  entry = try @latest
  slot = try @slot.take()
  @needs_saving = false
  (slot, entry)
}

fn Desk.end_save(edit self, take slot: Slot, is_saved: Bool) {
  @slot = slot
  if @has_failed == is_saved { failing_changed.wake_all() }
  @has_failed = not is_saved
  if not is_saved { @needs_saving = true }
  changed.wake_all()
}

// Opens a valley, and closes the one that was open. If it fails, that one stays open.
pub fn open(seed: u32) -> Record {
  (slot, entry) = folder.open(seed)
  _ = save()
  Keeper.switch_to(slot, entry)
  entry.record
}

// Returns true once all that has been posted is on the disk, or false if it couldn't be saved. It
// looks at the file even if there's nothing new, and carries on after a signal.
pub fn save() -> Bool {
  // The only limit is main's `time_to_stop`. `as_cleanup` would give up sooner.
  tasks.uncanceled(forever, () => {
    if not changed.wait_until(() => not Keeper.is_busy()) { return false }
    var (slot, entry) = Keeper.start_save() else return false
    is_saved = slot.save(entry)
    Keeper.end_save(slot, is_saved)
    is_saved
  })
}

// Like `save`, but if there's nothing new it trusts the last one, and leaves the disk alone.
pub fn save_changes() -> Bool { not (Keeper.is_due() or Keeper.is_busy()) or save() }

// Runs until it's canceled.
pub fn keep_saving() {
  while changed.wait_until(() => Keeper.is_due()) {
    _ = save()
    if tasks.sleep(save_interval) is not :woke { return }
  }
}
