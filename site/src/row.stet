// The row of doughnuts in the channel, and what a flip does to it.
import json { Json }

pub const row_size = 6

// A face's shade is the number of moves that it has spent in the oil.
pub const golden_shade = 3
pub const burnt_shade = 6

// After this many moves, a doughnut that hasn't burnt is one shade short of it on both faces.
pub const most_flips = 2 * (burnt_shade - 1)

pub type Place = Int where 0 <= it < row_size
pub type Letter = u8 where 'A' <= it <= 'Z'
pub type Shade = Int where 0 <= it <= burnt_shade

pub data Face { letter: Letter, shade: Shade = 0 }

pub fn Face.is_golden(self) -> Bool { golden_shade <= @shade < burnt_shade }

pub fn Face.is_burnt(self) -> Bool { @shade == burnt_shade }

// A doughnut's id is the place where it was dropped in.
pub data Doughnut { key id: Place, top: Face, under: Face }

pub fn Doughnut.turned(self) -> Doughnut { Doughnut { id: @id, top: @under, under: @top } }

pub fn Doughnut.is_burnt(self) -> Bool { @top.is_burnt() or @under.is_burnt() }

pub fn Doughnut.is_golden(self) -> Bool { @top.is_golden() and @under.is_golden() }

// Whether these are the same doughnut with the same two letters, whichever way up it is.
pub spec fn is_same_doughnut(a: Doughnut, b: Doughnut) -> Bool {
  is_upright = a.top.letter == b.top.letter and a.under.letter == b.under.letter
  is_turned = a.top.letter == b.under.letter and a.under.letter == b.top.letter
  a.id == b.id and (is_upright or is_turned)
}

// An unbroken run of places, with both of its ends.
pub data Run { first: Place, last: Place } where first <= last
pub Run is Json

pub fn Run.between(a: Place, b: Place) -> Run { Run { first: min(a, b), last: max(a, b) } }

pub fn Run.has(self, place: Int) -> Bool { @first <= place <= @last }

// Where a flip of this run sends the doughnut at a place.
pub fn Run.mirror(self, place: Place) -> Place {
  if @has(place) { @first + @last - place } else { place }
}

pub const all_runs: List<Run> = list_runs()

fn list_runs() -> List<Run> {
  var runs = List<Run>()
  for first in 0..row_size {
    for last in first..row_size { runs.push(Run { first, last }) }
  }

  runs
}

pub data Row { doughnuts: List<Doughnut> } where doughnuts.size == row_size

// Makes a row of raw doughnuts, from six capitals for the tops and six for the undersides.
pub fn Row.raw(tops: Str, undersides: Str) -> Row {
  require tops.size == row_size and undersides.size == row_size

  doughnuts = List.filled_by(row_size, id => {
    Doughnut { id, top: Face { letter: tops[id] }, under: Face { letter: undersides[id] } }
  })

  Row { doughnuts }
}

// The letters that show, from left to right.
pub fn Row.tops(self) -> Text {
  claim result.bytes == @doughnuts.map(doughnut => doughnut.top.letter)

  var letters = ""
  for doughnut in @doughnuts { letters.push(doughnut.top.letter) }
  letters
}

pub fn Row.shows(self, word: Str) -> Bool {
  claim result == any first in 0..=row_size { @spells_at(word, first) }

  @tops().contains(word)
}

// Whether the word reads left to right along the top from this place, with no gap.
pub spec fn Row.spells_at(self, word: Str, first: Int) -> Bool {
  0 <= first <= row_size - word.size
    and every i in 0..word.size { @doughnuts[first + i].top.letter == word[i] }
}

pub fn Row.is_burnt(self) -> Bool {
  claim result == any it in @doughnuts { max(it.top.shade, it.under.shade) >= 6 }

  @doughnuts.any(doughnut => doughnut.is_burnt())
}

pub fn Row.is_golden(self) -> Bool {
  claim result == every it in @doughnuts { 3 <= it.top.shade <= 5 and 3 <= it.under.shade <= 5 }

  @doughnuts.all(doughnut => doughnut.is_golden())
}

// Turns a run over, which reverses its order and brings up its hidden faces.
fn Row.turned(self, run: Run) -> Row {
  doughnuts = List.filled_by(row_size, place => {
    if run.has(place) { @doughnuts[run.mirror(place)].turned() } else { @doughnuts[place] }
  })

  Row { doughnuts }
}

fn Row.browned(self) -> Row {
  doughnuts = @doughnuts.map(doughnut => {
    under = Face { ..doughnut.under, shade: min(doughnut.under.shade + 1, burnt_shade) }
    Doughnut { ..doughnut, under }
  })

  Row { doughnuts }
}

// One move. The run is turned over, and then every face that's in the oil browns by one shade.
pub fn Row.flipped(self, run: Run) -> Row {
  // In the run, the order is reversed, the hidden faces come up as they were, and the others brown.
  claim every place in run.first..=run.last {
    before = @doughnuts[run.first + run.last - place]
    after = result.doughnuts[place]
    after.id == before.id and after.top == before.under and is_browned(before.top, after.under)
  }

  // Outside it, nothing moves, and only the undersides brown.
  claim every place in 0..row_size {
    before = @doughnuts[place]
    after = result.doughnuts[place]
    if place < run.first or place > run.last {
      after.id == before.id and after.top == before.top and is_browned(before.under, after.under)
    }
  }

  @turned(run).browned()
}

// The same letter, one shade darker, unless it was burnt already.
spec fn is_browned(before: Face, after: Face) -> Bool {
  after.letter == before.letter
    and after.shade == (if before.shade == burnt_shade { burnt_shade } else { before.shade + 1 })
}

pub proof fn repeating_a_flip_restores_the_row(row: Row, run: Run) {
  claim every place in 0..row_size {
    before = row.doughnuts[place]
    after = row.flipped(run).flipped(run).doughnuts[place]
    after.id == before.id
      and after.top.letter == before.top.letter
      and after.under.letter == before.under.letter
  }
}

// The row after each of these flips in turn.
pub fn Row.after(self, runs: [Run]) -> Row {
  last = runs.last() else return copy self
  @after(runs[..runs.size - 1]).flipped(last)
}
