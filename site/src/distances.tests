import ./samples { run, start }

// The sample's doughnuts are G/V, A/Z, M/A, Q/L, E/J and D/X.
test "a word can use each doughnut once, by either face" {
  expect spellable(start, ["GLAZED", "LAMA", "LAVA", "MAZE", "MAMA", "AXED", "GAVE", "JAM", "JET"])
    == ["GLAZED", "LAVA", "JAM"]
}

test "every arrangement has a distance" {
  distances = Distances(start, "GLAZED")
  expect distances.flips.size == 46_080
  expect distances.from(start) == 1 and distances.from(start.flipped(run(2, 4))) == 0
}

test "a flip of the packed faces matches a flip of the row" (runs: List<Run>, last: Run) {
  row = start.after(runs)
  expect flip(arrangement_of(row), last) == arrangement_of(row.flipped(last))
}
