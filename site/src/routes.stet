// Finds the fewest flips that reach a word, or a golden batch, without burning anything.
import ./distances { Distances }
import ./row { Doughnut, Row, Run, all_runs, golden_shade, most_flips }

pub fn to_word(row: Row, word: Str) -> List<Run>? {
  claim if result is some(route) { is_safe(row, route) }

  distances = Distances(row, word)
  if distances.from(row) is none { return none }
  shortest(row, it => distances.from(it) else panic("flips reach every arrangement"))
}

pub fn to_golden(row: Row) -> List<Run>? {
  claim if result is some(route) { is_safe(row, route) }

  shortest(row, it => it.doughnuts.map(shades_short).max() else 0)
}

// Whether nothing is burnt now, or after any of these flips.
pub spec fn is_safe(row: Row, route: [Run]) -> Bool {
  not row.is_burnt() and (route.is_empty() or is_safe(row.flipped(route[0]), route[1..]))
}

// Each flip browns only one face of a doughnut, so it needs at least this many.
fn shades_short(doughnut: Doughnut) -> Int {
  max(golden_shade - doughnut.top.shade, 0) + max(golden_shade - doughnut.under.shade, 0)
}

// `least_flips` mustn't overestimate how far a row is from the goal, and is 0 only at the goal.
fn shortest(row: Row, least_flips: fn(Row) -> Int) -> List<Run>? {
  for limit in 0..=most_flips {
    var dead_ends = Set<Row>()
    if search(row, limit, least_flips, edit dead_ends) is some(route) { return route }
  }

  none
}

// A row's shades tell how many flips have been made, so a dead end always has the same limit.
fn search(
  row: Row,
  limit: Int,
  least_flips: fn(Row) -> Int,
  edit dead_ends: Set<Row>,
) -> List<Run>? {
  claim if result is some(route) { is_safe(row, route) }

  if row.is_burnt() { return none }
  needed = least_flips(row)
  if needed == 0 { return List<Run>() }
  if needed > limit or dead_ends.has(row) { return none }
  for run in all_runs {
    if search(row.flipped(run), limit - 1, least_flips, edit dead_ends) is some(rest) {
      return [run] + rest
    }
  }

  dead_ends.add(row)
  none
}
