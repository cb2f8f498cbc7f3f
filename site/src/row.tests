fn undersides(row: Row) -> Text { row.doughnuts.map(it => "{Char(it.under.letter)}").join("") }

fn shades(row: Row) -> List<(Int, Int)> {
  row.doughnuts.map(it => (Int(it.top.shade), Int(it.under.shade)))
}

const sample = Row.raw("ABCDEF", "UVWXYZ")
const whole_row = Run { first: 0, last: 5 }

test "a flip reverses its run and shows the hidden faces" {
  row = sample.flipped(Run.between(3, 1))
  expect row.tops() == "AXWVEF"
  expect undersides(row) == "UDCBYZ"
}

test "the faces that are in the oil after a flip are the ones that brown" {
  once = sample.flipped(Run.between(0, 0))
  expect shades(once) == [(0, 1), (0, 1), (0, 1), (0, 1), (0, 1), (0, 1)]
  twice = once.flipped(Run.between(4, 5))
  expect shades(twice) == [(0, 2), (0, 2), (0, 2), (0, 2), (1, 1), (1, 1)]
}

test "a word has to read left to right along the top, with no gap" {
  row = Row.raw("XJAMXS", "DOUGHY")
  expect row.shows("JAM")
  expect not row.shows("MAJ") and not row.shows("JAMS") and not row.shows("DOUGH")
}

test "a face burns on its sixth move in the oil" {
  first = Run.between(0, 0)
  expect not sample.after(List.filled(5, first)).is_burnt()
  expect sample.after(List.filled(6, first)).is_burnt()
}

test "six flips of the whole row make it golden, and an eleventh burns it" {
  expect not sample.after(List.filled(5, whole_row)).doughnuts.any(it => it.is_golden())
  expect sample.after(List.filled(6, whole_row)).doughnuts.all(it => it.is_golden())
  expect sample.after(List.filled(10, whole_row)).doughnuts.all(it => it.is_golden())
  expect sample.after(List.filled(11, whole_row)).is_burnt()
}

expect all_runs.size == 21 and Set.of(all_runs).size == 21
