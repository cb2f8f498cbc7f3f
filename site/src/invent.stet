// Invents a batch backward: first a recipe that cooks evenly, and then letters that make it spell.
//
// Saved games and results name a batch only by its number, date or seed. So changing a constant, a
// choice or the order of the random draws here can give every saved game a different puzzle.
// `Batch.verified` checks only that a batch can be won, and dealt.tests that it hasn't changed.
import random { Rng }
import ./batch { Batch }
import ./game { cooked_by_chef }
import ./row { Row, Run, all_runs, row_size }
import ./words

const recipe_flips = 8

const side_list: Str = embed "words/sides.txt"
pub const side_words: List<Text> = words.split(side_list)

// Faces that no order needs get one of these, so that other words turn up by chance.
const spare_letters = "AAEEEIOODLNPRRSSTT"

// Proving that a word takes more flips than this would be too slow to do while the page waits.
const deepest_check = 3

// The recipe shows the featured word at flip number `depth`.
pub data Brief { featured: Text, depth: Int, side_count: Int }

// The same brief and seed always give the same batch.
pub fn batch(brief: Brief, seed: Int) -> Batch {
  var rng = random.new(seed)
  loop {
    if attempt(brief, edit rng) is some(found) { return with_best_ending(found) }
  }
}

// The last flip is usually there only to even out the browning, so the chef picks the best one.
fn with_best_ending(batch: Batch) -> Batch {
  opening = batch.recipe[..recipe_flips - 1]
  choices = all_runs.filter_map(last => {
    Batch.verified(batch.start, batch.featured, batch.sides, opening + [last])
  })

  choices.max_by(takings_as_dealt) else panic("the batch's own last flip is one of the choices")
}

// Dealing goes by just the words that there were when batches were first dealt. If it noticed the
// added ones, each new word could change a batch that players have saved.
fn counts_in_dealing(word: Str) -> Bool { not words.added.has(word) }

// An added word mustn't make another last flip the best, so this leaves out what it sells for.
fn takings_as_dealt(batch: Batch) -> Int {
  cooked = cooked_by_chef(batch)
  counted = cooked.sales.filter(sale => counts_in_dealing(sale.word))
  counted.sum(sale => sale.cents) + cooked.tip_cents()
}

fn attempt(brief: Brief, edit rng: Rng) -> Batch? {
  recipe = even_recipe(edit rng)
  var stamps = Stamps {}
  stamps.write(faces_after(recipe[..brief.depth]), brief.featured)

  var orders: List<Text> = [brief.featured]
  for flips in 1..=min(brief.depth + brief.side_count, recipe_flips) {
    if flips == brief.depth or orders.size > brief.side_count { continue }
    if stamps.add_word(faces_after(recipe[..flips]), orders, edit rng) is some(side) {
      orders.push(side)
    }
  }

  if orders.size <= brief.side_count { return none }
  start = stamps.finish(edit rng)
  if not is_good_start(start, brief) { return none }
  Batch.verified(start, brief.featured, orders[1..], recipe)
}

// Until they have letters, the twelve faces go by these names.
const top_names = "ABCDEF"
const under_names = "GHIJKL"
const blanks = Row.raw(top_names, under_names)

// The names of the faces that show after these flips.
fn faces_after(flips: [Run]) -> Text { blanks.after(flips).tops() }

fn even_recipe(edit rng: Rng) -> List<Run> {
  loop {
    recipe = rng.sample(all_runs, recipe_flips)
    if blanks.after(recipe).is_golden() { return recipe }
  }
}

// The letters that have been chosen so far, by the name of the face.
type Stamps { letters: Map<u8, u8> = Map() }

fn Stamps.write(edit self, faces: Str, word: Str) {
  for i, letter in word.bytes { @letters[faces[i]] = letter }
}

fn Stamps.allows(self, faces: Str, word: Str) -> Bool {
  for i, letter in word.bytes {
    if @letters.get(faces[i]) is some(other) and other != letter { return false }
  }

  true
}

// Stamps the longest side order that fits somewhere along these faces, given the letters they have.
fn Stamps.add_word(edit self, faces: Str, orders: [Text], edit rng: Rng) -> Text? {
  var fits = List<(Text, Int)>()
  for word in side_words {
    if orders[0].contains(word) or orders[1..].any(side => are_alike(side, word)) { continue }
    for first in 0..=row_size - word.size {
      if @allows(faces[first..], word) { fits.push((word, first)) }
    }
  }

  longest = try fits.map(fit => fit.0.size).max()
  (word, first) = try rng.choice(fits.filter(fit => fit.0.size == longest))
  @write(faces[first..], word)
  word
}

// Side orders with two letters running in common, such as SIP and TIP, make a dull ticket.
fn are_alike(a: Str, b: Str) -> Bool {
  for i in 1..a.size {
    if b.contains(a[i - 1..=i]) { return true }
  }

  false
}

fn Stamps.finish(self, edit rng: Rng) -> Row {
  Row.raw(@spell(top_names, edit rng), @spell(under_names, edit rng))
}

fn Stamps.spell(self, faces: Str, edit rng: Rng) -> Text {
  var letters = ""
  for face in faces.bytes {
    letters.push(@letters.get(face) else spare_letters[rng.below(spare_letters.size)])
  }

  letters
}

// No word is given away at the start, no doughnut has the same letter on both faces, and the
// featured word isn't too near. An added word may show, since refusing that start would deal the
// seed another batch.
fn is_good_start(start: Row, brief: Brief) -> Bool {
  not words.found_in(start.tops()).any(word => counts_in_dealing(word))
    and start.doughnuts.all(doughnut => doughnut.top.letter != doughnut.under.letter)
    and not is_within(start, brief.featured, min(brief.depth - 1, deepest_check))
}

fn is_within(row: Row, word: Str, flips: Int) -> Bool {
  row.shows(word)
    or (flips > 0 and all_runs.any(run => is_within(row.flipped(run), word, flips - 1)))
}
