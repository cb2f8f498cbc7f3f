// Reads saved records, and leaves out just the entries that are damaged.
import json
import ./menu { Pick }
import ./records { Best, Records }

// This is none if the text is damaged and no entry can be read.
pub fn read(text: Str) -> Records? {
  claim if json.try_decode<Records>(text) is some(whole) { result == whole }

  json.try_decode<Records>(text) else return entries_in(text)
}

// The text may no longer be JSON, so each entry is found by its own brackets. A result is written
// as [{pick},{best}], and a given-up gold as a {pick} in the list that's named "given_up".
fn entries_in(text: Str) -> Records? {
  (before, after) = text.cut_text("given_up")
  (golds, later) = (after else "").cut_text("bests")
  var found = Records {}
  for entry in innermost(before + (later else ""), '[', ']') {
    if json.try_decode<(Pick, Best)>(entry) is some((pick, best)) { found.raise(pick, best) }
  }

  for entry in innermost(golds, '{', '}') {
    if json.try_decode<Pick>(entry) is some(pick) { _ = found.given_up.add(pick) }
  }

  if found == Records {} { none } else { found }
}

// Each stretch from an opening bracket to a closing one, with neither between them.
fn innermost(text: Str, opening: u8, closing: u8) -> List<Text> {
  var stretches = List<Text>(), start: Int? = none
  for at, byte in text.bytes {
    if byte == opening { start = at }
    if byte == closing and start.take() is some(first) { stretches.push(text[first..=at]) }
  }

  stretches
}
