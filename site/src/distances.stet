// How many flips it takes to show some words from each of the 46,080 ways to arrange a row, if
// nothing could burn.
import ./row { Doughnut, Row, Run, all_runs, most_flips, row_size }

// Each face has a number from 0 to 11. A doughnut's two differ only in their lowest bit.
fn top_face(doughnut: Doughnut) -> u32 {
  u32(doughnut.id * 2 + (if doughnut.top.letter < doughnut.under.letter { 0 } else { 1 }))
}

// An arrangement is the faces that show, at four bits each, with the leftmost in the lowest bits.
fn face_at(arrangement: u32, place: Int) -> u32 { (arrangement >> (4 * place)) & 15 }

fn arrangement_of(row: Row) -> u32 {
  var arrangement: u32 = 0
  for place, doughnut in row.doughnuts { arrangement |= top_face(doughnut) << (4 * place) }
  arrangement
}

fn flip(arrangement: u32, run: Run) -> u32 {
  var flipped = arrangement
  for place in run.first..=run.last {
    face = face_at(arrangement, run.first + run.last - place) ^ 1
    flipped ^= (face_at(arrangement, place) ^ face) << (4 * place)
  }

  flipped
}

// Some of the words that a Distances was made for, with a bit for each, and the lowest for the
// first. There's room for eight, and a batch has four orders at most.
pub type WordSet = u8

// Any distance that's more than a batch could last is given as this.
const too_far: u8 = most_flips + 1

// The arrangements are numbered, and `flips` has a list for each set of words, by those numbers.
pub type Distances { numbers: Map<u32, Int>, shown: List<WordSet>, flips: List<List<u8>> }

pub fn Distances.new(row: Row, words: [Text]) -> Distances {
  (numbers, neighbors) = explore(arrangement_of(row))
  var shown = List.filled(numbers.size, WordSet(0))
  for i, word in words {
    for arrangement in arrangements_showing(row, word) {
      shown[number_in(numbers, arrangement)] |= 1 << i
    }
  }

  // Where one of a set's words shows, what's left is a smaller set, which has been done already.
  var flips: List<List<u8>> = [List.filled(numbers.size, u8(0))]
  for set in 1..(1 << words.size) {
    wanted = WordSet(set)
    known = List.filled_by(numbers.size, number => {
      left = wanted & ~shown[number]
      if left == wanted { too_far } else { flips[left][number] }
    })

    flips.push(spread(known, neighbors))
  }

  Distances { numbers, shown, flips }
}

// Numbers every arrangement, and lists for each in turn the numbers that its flips lead to.
fn explore(start: u32) -> (Map<u32, Int>, List<u16>) {
  var found: List<u32> = [start]
  var numbers = Map.of(found, arrangement => (arrangement, 0))
  var neighbors = List<u16>(), done = 0
  while done < found.size {
    for run in all_runs {
      next = flip(found[done], run)
      number = copy numbers.get_or_insert(next, found.size)
      if number == found.size { found.push(next) }
      neighbors.push(u16(number))
    }

    done += 1
  }

  (numbers, neighbors)
}

// A flip is its own reverse, so this searches outward from the distances that are known.
fn spread(take flips: List<u8>, neighbors: [u16]) -> List<u8> {
  for distance in 0..most_flips {
    for number in 0..flips.size {
      if flips[number] != distance { continue }
      for next in neighbors[number * all_runs.size..(number + 1) * all_runs.size] {
        flips[next] = min(flips[next], u8(distance + 1))
      }
    }
  }

  flips
}

fn number_in(numbers: Map<u32, Int>, arrangement: u32) -> Int {
  numbers.get(arrangement) else panic("flips reach every arrangement of the same doughnuts")
}

// The fewest flips that show each of these words on the way, in any order. It's more than
// `most_flips` if the doughnuts can't spell one of them.
pub fn Distances.from(self, row: Row, wanted: WordSet) -> Int {
  @flips[wanted][number_in(@numbers, arrangement_of(row))]
}

pub fn Distances.shown_by(self, row: Row) -> WordSet {
  @shown[number_in(@numbers, arrangement_of(row))]
}

// The words among these that some arrangement of the row shows.
pub fn spellable(row: Row, words: [Text]) -> List<Text> {
  letters = letters_by_face(row)
  words.filter(word => not matching(word, letters).is_empty())
}

fn letters_by_face(row: Row) -> List<u8> {
  var letters = List.filled(2 * row_size, u8(0))
  for doughnut in row.doughnuts {
    letters[top_face(doughnut)] = doughnut.top.letter
    letters[top_face(doughnut) ^ 1] = doughnut.under.letter
  }

  letters
}

fn arrangements_showing(row: Row, word: Str) -> List<u32> {
  letters = letters_by_face(row)
  var found = List<u32>()
  for first in 0..=row_size - word.size {
    found.append(matching(" ".repeat(first) + word.pad_end(row_size - first), letters))
  }

  found
}

// The arrangements that begin with this pattern, where a space stands for any letter.
fn matching(pattern: Str, letters: [u8]) -> List<u32> {
  var beginnings: List<u32> = [0]
  for place, wanted in pattern.bytes {
    for beginning in replace(edit beginnings, []) {
      for face, letter in letters {
        if (wanted == ' ' or wanted == letter) and not uses(beginning, place, face / 2) {
          beginnings.push(beginning | (u32(face) << (4 * place)))
        }
      }
    }
  }

  beginnings
}

fn uses(arrangement: u32, places: Int, id: Int) -> Bool {
  for place in 0..places {
    if face_at(arrangement, place) / 2 == id { return true }
  }

  false
}
