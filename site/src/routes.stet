// Finds flips that show some words, and perhaps fry every face golden, without burning anything.
import ./distances { Distances, WordSet }
import ./row { Doughnut, Row, Run, all_runs, golden_shade, most_flips }

// Each word has to show at some point, in any order.
pub data Target { words: List<Text>, is_golden: Bool = false }

// Of all the routes that reach the whole target, this is one that shows its first word soonest. If
// it has no words, it's one of the shortest.
pub fn to(row: Row, target: Target) -> List<Run>? {
  claim if result is some(route) { is_safe(row, route) }

  distances = Distances(row, target.words)
  wanted = WordSet((1 << target.words.size) - 1)

  // These are kept by the words that are left. The deadline only gets tighter, so they stay dead.
  var dead_ends = List.filled(Int(wanted) + 1, Set<Row>())
  var best: List<Run>? = none
  for deadline in reverse flips_made(row)..=most_flips {
    invariant if best is some(route) { is_safe(row, route) }

    best = search(row, wanted, Search { target, distances, deadline }, edit dead_ends) else break
  }

  best
}

// Whether nothing is burnt now, or after any of these flips.
pub spec fn is_safe(row: Row, route: [Run]) -> Bool {
  not row.is_burnt() and (route.is_empty() or is_safe(row.flipped(route[0]), route[1..]))
}

// The first word, or else the browning, is due by the batch's flip number `deadline`.
data Search { target: read Target, distances: read Distances, deadline: Int }

const first_word: WordSet = 1

// Whether the target is out of reach in time, even if nothing could burn on the way.
fn Search.is_too_late(self, row: Row, wanted: WordSet) -> Bool {
  made = flips_made(row)
  if @target.words.is_empty() {
    return row.doughnuts.any(it => made + shades_short(it) > @deadline)
  }

  made + @distances.from(row, wanted) > most_flips
    or (wanted & first_word != 0 and made + @distances.from(row, first_word) > @deadline)
}

// Each flip browns one face of every doughnut.
fn flips_made(row: Row) -> Int { row.doughnuts[0].top.shade + row.doughnuts[0].under.shade }

fn shades_short(doughnut: Doughnut) -> Int {
  max(golden_shade - doughnut.top.shade, 0) + max(golden_shade - doughnut.under.shade, 0)
}

// `wanted` has the words that haven't shown before this row.
fn search(row: Row, wanted: WordSet, rules: Search, edit dead_ends: [Set<Row>]) -> List<Run>? {
  claim if result is some(route) { is_safe(row, route) }

  if row.is_burnt() or rules.is_too_late(row, wanted) { return none }
  left = wanted & ~rules.distances.shown_by(row)
  if left == 0 and (row.is_golden() or not rules.target.is_golden) { return List<Run>() }
  if dead_ends[left].has(row) { return none }
  for run in all_runs {
    if search(row.flipped(run), left, rules, edit dead_ends) is some(rest) { return [run] + rest }
  }

  dead_ends[left].add(row)
  none
}
