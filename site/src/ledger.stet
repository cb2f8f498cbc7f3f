// Keeps the records, which are the best results and the given-up golds. They're in local storage,
// which can be read at once, and in a backup, which is slower but outlasts a crash.
import storage
import ./backup
import ./menu { Pick }
import ./records { Best, Records }
import ./rosettes { without_gold }
import ./salvage { Reading }

const key = "records"

live saved = storage.slot(key, Records {}, from_text: salvage.records_in)

pub live records = @saved.value

// Takes in whatever another tab has saved without this one hearing.
pub fn read_again() { @saved.read_again() }

pub action record(played: Pick, earned: Best) {
  overlap if running

  // Gold waits for the backup, which may say that it was given up just before a crash.
  if @is_awaiting_backup {
    save(it => it.add(played, Best { ..earned, rosette: without_gold(earned.rosette) }))
    await until not @is_awaiting_backup
  }

  save(it => it.add(played, earned))
  if @was_damaged.value { @was_damaged.set(false) }
}

pub fn give_up_gold(watched: Pick) { save(it => it.give_up_gold(watched)) }

// A save leaves out any entries that were damaged, so the damage is remembered first.
fn save(make_change: pure fn(edit Records)) {
  if holds_damaged_text() { @was_damaged.set(true) }
  @saved.change(make_change)
  @is_damaged = holds_damaged_text()
}

// This is true for a moment after the page opens.
var is_awaiting_backup = true

// Each place takes what it lacks from the other. Neither simply replaces the other, since a result
// may be recorded after a crash and before the backup has been read.
task sync_with_backup {
  restart on @records

  found = await backup.read()
  @is_awaiting_backup = false
  kept = found else return
  restore(kept)
  if kept.is_damaged or kept.records != @records { await backup.write(@records) }
}

fn restore(kept: Reading) {
  if kept.is_damaged { @was_damaged.set(true) }
  @saved.read_again()
  if not @records.has_all_of(kept.records) { save(it => it.merge(kept.records)) }
}

// The menu warns from when damage is found until the next result is recorded.
pub live has_unreadable = @is_damaged or @was_damaged.value

// Whether local storage has damaged text in it now.
var is_damaged = holds_damaged_text()

// Whether local storage or the backup has had damaged text, which a save may since have replaced.
live was_damaged = storage.slot("records.was_damaged", false)

// The slot doesn't report another tab's write if it can read none of it, but this does.
live other_tabs = storage.watch(key, on.outside_change: @is_damaged = holds_damaged_text())

// The slot gives only what it could read, so this looks at the text.
fn holds_damaged_text() -> Bool {
  Storage.get(:local, key) is some(text) and salvage.read(text).is_damaged
}
