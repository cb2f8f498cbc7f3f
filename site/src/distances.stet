// How many flips a word is from each of the 46,080 ways to arrange a row, if nothing could burn.
import ./row { Doughnut, Row, Run, all_runs, row_size }

// Each face has a number from 0 to 11. A doughnut's two differ only in their lowest bit.
fn top_face(doughnut: Doughnut) -> u32 {
  u32(doughnut.id * 2 + (if doughnut.top.letter < doughnut.under.letter { 0 } else { 1 }))
}

// An arrangement is the faces that show, at four bits each, with the leftmost in the lowest bits.
fn face_at(arrangement: u32, place: Int) -> u32 { (arrangement >> (4 * place)) & 15 }

fn arrangement_of(row: Row) -> u32 {
  var arrangement: u32 = 0
  for place, doughnut in row.doughnuts { arrangement |= top_face(doughnut) << (4 * place) }
  arrangement
}

fn flip(arrangement: u32, run: Run) -> u32 {
  var flipped = arrangement
  for place in run.first..=run.last {
    face = face_at(arrangement, run.first + run.last - place) ^ 1
    flipped ^= (face_at(arrangement, place) ^ face) << (4 * place)
  }

  flipped
}

pub type Distances { flips: Map<u32, Int> }

// A flip is its own reverse, so this searches outward from the arrangements that show the word.
pub fn Distances.new(row: Row, word: Str) -> Distances {
  var frontier = arrangements_showing(row, word)
  var flips = Map.of(frontier, arrangement => (arrangement, 0))
  var distance = 0
  while not frontier.is_empty() {
    distance += 1
    for arrangement in replace(edit frontier, []) {
      for run in all_runs {
        next = flip(arrangement, run)
        if flips.has(next) { continue }
        flips[next] = distance
        frontier.push(next)
      }
    }
  }

  Distances { flips }
}

// The row has to hold the same doughnuts. It's none if they can't spell the word at all.
pub fn Distances.from(self, row: Row) -> Int? { @flips.get(arrangement_of(row)) }

// The words among these that some arrangement of the row shows.
pub fn spellable(row: Row, words: [Text]) -> List<Text> {
  letters = letters_by_face(row)
  words.filter(word => not matching(word, letters).is_empty())
}

fn letters_by_face(row: Row) -> List<u8> {
  var letters = List.filled(2 * row_size, u8(0))
  for doughnut in row.doughnuts {
    letters[top_face(doughnut)] = doughnut.top.letter
    letters[top_face(doughnut) ^ 1] = doughnut.under.letter
  }

  letters
}

fn arrangements_showing(row: Row, word: Str) -> List<u32> {
  letters = letters_by_face(row)
  var found = List<u32>()
  for first in 0..=row_size - word.size {
    found.append(matching(" ".repeat(first) + word.pad_end(row_size - first), letters))
  }

  found
}

// The arrangements that begin with this pattern, where a space stands for any letter.
fn matching(pattern: Str, letters: [u8]) -> List<u32> {
  var beginnings: List<u32> = [0]
  for place, wanted in pattern.bytes {
    for beginning in replace(edit beginnings, []) {
      for face, letter in letters {
        if (wanted == ' ' or wanted == letter) and not uses(beginning, place, face / 2) {
          beginnings.push(beginning | (u32(face) << (4 * place)))
        }
      }
    }
  }

  beginnings
}

fn uses(arrangement: u32, places: Int, id: Int) -> Bool {
  for place in 0..places {
    if face_at(arrangement, place) / 2 == id { return true }
  }

  false
}
