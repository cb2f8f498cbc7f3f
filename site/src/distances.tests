import ./samples { run, start }

// The sample's doughnuts are G/V, A/Z, M/A, Q/L, E/J and D/X.
test "a word can use each doughnut once, by either face" {
  expect spellable(start, ["GLAZED", "LAMA", "LAVA", "MAZE", "MAMA", "AXED", "GAVE", "JAM", "JET"])
    == ["GLAZED", "LAVA", "JAM"]
}

test "every arrangement has a distance" {
  distances = Distances(start, ["GLAZED"])
  expect distances.flips[1].size == 46_080 and not distances.flips[1].has(too_far)
  expect distances.from(start, 1) == 1 and distances.from(start.flipped(run(2, 4)), 1) == 0
}

// GLAZED shows LAZE too, and JAM is one flip beyond it. AXED can't be spelled.
test "several words are as far away as the best order to make them in" {
  distances = Distances(start, ["JAM", "GLAZED", "LAZE", "AXED"])
  expect distances.from(start, 0b0000) == 0 and distances.from(start, 0b0110) == 1
  expect distances.from(start, 0b0111) == 2 and distances.from(start, 0b1010) > most_flips
  expect distances.shown_by(start.flipped(run(2, 4))) == 0b0110
}

test "a flip of the packed faces matches a flip of the row" (runs: List<Run>, last: Run) {
  row = start.after(runs)
  expect flip(arrangement_of(row), last) == arrangement_of(row.flipped(last))
}
