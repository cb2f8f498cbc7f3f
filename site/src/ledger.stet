// Where the results and the given-up golds are saved. Local storage can be read at once, and older
// versions of the page use it, but a crash can undo a minute of it. So they're copied to a file
// too.
import json
import storage
import ./menu { Pick }
import ./records { Best, Records }
import ./rosettes { without_gold }
import ./salvage

const key = "records"

live saved = storage.slot(key, Records {}, from_text: salvage.read)

pub live all = @saved.value

pub fn read_again() { @saved.read_again() }

// This reads the same text as a whole, so any damage makes it unreadable.
live whole = storage.slot(key, Records {})

// Any save mends the text, but the player is told of the damage until their next result.
live was_damaged = storage.slot("records.was_damaged", false)

pub live has_unreadable = @whole.is_unreadable or @was_damaged.value

fn save(make_change: pure fn(edit Records)) {
  @whole.read_again()
  if @whole.is_unreadable { @was_damaged.set(true) }
  @saved.change(make_change)
}

// This is false for a moment after the page opens.
var has_read_copy = false

pub action record(played: Pick, earned: Best) {
  overlap if running

  // Gold waits for the copy, which may say that it was given up just before a crash.
  if not @has_read_copy {
    save(it => it.add(played, Best { ..earned, rosette: without_gold(earned.rosette) }))
    await until @has_read_copy
  }

  save(it => it.add(played, earned))
  if @was_damaged.value { @was_damaged.set(false) }
}

pub fn give_up_gold(watched: Pick) { save(it => it.give_up_gold(watched)) }

// Each takes what the other lacks, so what comes back after a crash lowers nothing that has been
// recorded since. A slot in the area :unsent would only bring back a whole value.
task keep_copy {
  restart on @saved.value

  found = await read_copy()
  @has_read_copy = true
  text = found else return
  as_written = json.try_decode<Records>(text)
  if as_written is none { @was_damaged.set(true) }
  kept = salvage.read(text) else Records {}
  @saved.read_again()
  var merged = copy @saved.value
  merged.merge(kept)
  if merged != @saved.value { save(it => it.merge(kept)) }
  if as_written == merged { return }
  _ = await Storage.set_file(key, Files.from_bytes(key, "application/json", json.encode(merged)))
}

// This is none if the browser won't say what's there, and then it mustn't be replaced.
fn read_copy() -> Text? {
  match await Storage.get_file(key) {
    :found(file) => (await Files.read_bytes(file) else []).utf8_lossy()
    :missing => json.encode(Records {})
    :failed(_) => none
  }
}
