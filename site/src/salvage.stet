// Reads saved records, and leaves out just the entries that are damaged.
import json
import ./menu { Pick }
import ./records { Best, Records }

// What could be read of a text, and whether any of it couldn't.
pub data Reading { records: Records = Records {}, is_damaged: Bool = false }

pub fn read(text: Str) -> Reading {
  claim if json.try_decode<Records>(text) is some(whole) { result.records == whole }
  claim result.is_damaged == (json.try_decode<Records>(text) is none)

  match json.try_decode<Records>(text) {
    some(whole) => Reading { records: whole }
    none => Reading { records: entries_in(text), is_damaged: true }
  }
}

// This is for a storage slot. It's none if the text is damaged and no entry can be read, so that
// the slot sets the text aside before it saves over it.
pub fn records_in(text: Str) -> Records? {
  claim if json.try_decode<Records>(text) is some(whole) { result == whole }

  Reading { records, is_damaged } = take read(text)
  if is_damaged and records == Records {} { none } else { records }
}

// The text may no longer be JSON, so each entry is found by its own brackets. A result is written
// as [{pick},{best}], and a given-up gold as a {pick} in the list that's named "given_up".
fn entries_in(text: Str) -> Records {
  (before, after) = text.cut_text("given_up")
  (golds, later) = (after else "").cut_text("bests")
  var found = Records {}
  for entry in innermost(before + (later else ""), '[', ']') {
    if json.try_decode<(Pick, Best)>(entry) is some((pick, best)) { found.raise(pick, best) }
  }

  for entry in innermost(golds, '{', '}') {
    if json.try_decode<Pick>(entry) is some(pick) { _ = found.given_up.add(pick) }
  }

  found
}

// Each stretch from an opening bracket to a closing one, with neither between them.
fn innermost(text: Str, opening: u8, closing: u8) -> List<Text> {
  var stretches = List<Text>(), start: Int? = none
  for at, byte in text.bytes {
    if byte == opening { start = at }
    if byte == closing and start.take() is some(first) { stretches.push(text[first..=at]) }
  }

  stretches
}
