// Where the results and the given-up golds are saved. Local storage can be read at once, and older
// versions of the page use it, but a crash can undo a minute of it. So they're copied to a file
// too.
import json
import storage
import ./menu { Pick }
import ./records { Best, Records }
import ./rosettes { without_gold }

const key = "records"

live saved = storage.slot(key, Records {})

pub live all = @saved.value

pub fn read_again() { @saved.read_again() }

// This is false for a moment after the page opens.
var has_read_copy = false

pub action record(played: Pick, earned: Best) {
  overlap if running

  // Gold waits for the copy, which may say that it was given up just before a crash.
  if not @has_read_copy {
    @saved.change(it => it.add(played, Best { ..earned, rosette: without_gold(earned.rosette) }))
    await until @has_read_copy
  }

  @saved.change(it => it.add(played, earned))
}

pub fn give_up_gold(watched: Pick) { @saved.change(it => it.give_up_gold(watched)) }

// Each takes what the other lacks, so what comes back after a crash lowers nothing that has been
// recorded since. A slot in the area :unsent would only bring back a whole value.
task keep_copy {
  restart on @saved.value

  found = await read_copy()
  @has_read_copy = true
  kept = found else return
  @saved.read_again()
  var merged = copy @saved.value
  merged.merge(kept)
  if merged != @saved.value { @saved.change(it => it.merge(kept)) }
  if merged == kept { return }
  _ = await Storage.set_file(key, Files.from_bytes(key, "application/json", json.encode(merged)))
}

// This is none if the browser won't say what's there, and then it mustn't be replaced.
fn read_copy() -> Records? {
  match await Storage.get_file(key) {
    :found(file) => json.try_decode<Records>(await Files.read_text(file) else "") else Records {}
    :missing => Records {}
    :failed(_) => none
  }
}
