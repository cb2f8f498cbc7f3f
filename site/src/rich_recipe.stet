// Looks for a three-star recipe with high takings. There are far too many to try, so after each
// flip it goes on with only the most promising. Nothing here has to be right for the rules to hold,
// since `Master` cooks what it finds.
//
// It counts work and not time, so that every machine finds the same recipe. Recorded rosettes were
// judged by those recipes, so tuning anything here would move the marks under them.
import ./batch { Batch }
import ./distances { Distances, WordSet }
import ./prices
import ./row { Row, Run, all_runs, most_flips }
import ./words

const drafts_kept = 1000

// What a draft is marked down by, for each flip that its unsold orders still need, and for each
// shade between a doughnut's faces. These did best on the numbered batches.
const cents_per_flip_owed = 40
const cents_per_uneven_shade = 3

// The beginning of a recipe. Its cents leave out what orders add, and the words that show as the
// batch opens, since every three-star recipe earns those.
data Draft {
  row: Row,
  flips: List<Run> = [],
  sold: List<Text> = [],
  cents: Int = 0,
  unsold_orders: WordSet,
}

// `words_in` remembers what each row of letters spells, since the same ones come up again and
// again.
type Kitchen { distances: Distances, words_in: Map<Text, List<Text>> = Map() }

pub fn search(batch: Batch) -> List<Run>? {
  orders = batch.orders()
  opening_words = words.found_in(batch.start.tops())
  var kitchen = Kitchen { distances: Distances(batch.start, orders) }
  var drafts: List<Draft> = [
    Draft { row: batch.start, sold: opening_words, unsold_orders: WordSet((1 << orders.size) - 1) },
  ]

  var best: List<Run>? = none, best_cents = 0
  for _ in 0..most_flips {
    var longer = List<(Int, Draft)>()
    for draft in drafts {
      for run in all_runs {
        next = kitchen.extended(draft, run) else continue
        if next.unsold_orders == 0 and next.row.is_golden() and next.with_tips() > best_cents {
          best = next.flips
          best_cents = next.with_tips()
        }

        longer.push((kitchen.promise_of(next), next))
      }
    }

    drafts = most_promising(longer)
  }

  best
}

// The draft after one more flip and its sales, or none if that burns something or leaves too few
// flips for the orders.
fn Kitchen.extended(edit self, draft: Draft, run: Run) -> Draft? {
  row = draft.row.flipped(run)
  if row.is_burnt() { return none }
  unsold_orders = draft.unsold_orders & ~@distances.shown_by(row)
  if draft.flips.size + 1 + @distances.from(row, unsold_orders) > most_flips { return none }

  var next = Draft { ..draft, row, unsold_orders }
  next.flips.push(run)
  tops = row.tops()
  if not @words_in.has(tops) { @words_in[tops] = words.found_in(tops) }
  for word in @words_in.get(tops) else panic("it has just been added") {
    if next.sold.has(word) { continue }

    // The few words that show twice may sell for a little more than this.
    first = tops.find_bytes(word) else panic("the word was found in these letters")
    next.cents += prices.for_word(row.doughnuts[first..first + word.size], :passing)
    next.sold.push(word)
  }

  next
}

fn Draft.with_tips(self) -> Int {
  @cents + @row.doughnuts.sum(doughnut => prices.finish_of(doughnut).cents)
}

fn Kitchen.promise_of(self, draft: Draft) -> Int {
  owed = @distances.from(draft.row, draft.unsold_orders)
  uneven = draft.row.doughnuts.sum(it => (it.top.shade - it.under.shade).abs())
  draft.cents - owed * cents_per_flip_owed - uneven * cents_per_uneven_shade
}

// Drafts with the same row and the same orders left have much the same future, so one will do.
fn most_promising(take ranked: List<(Int, Draft)>) -> List<Draft> {
  ranked.sort_by(it => -it.0)
  var kept = List<Draft>(), seen = Set<(Row, WordSet)>()
  for (_, draft) in take ranked {
    if kept.size == drafts_kept { break }
    if seen.add((draft.row, draft.unsold_orders)) { kept.push(draft) }
  }

  kept
}
