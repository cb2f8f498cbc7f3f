import ./samples { glazed, recipe, run, start }

expect glazed().orders() == ["GLAZED", "JAM"]

test "a recipe has to make every word on order" {
  expect Batch.verified(start, "GLAZES", ["JAM"], recipe(5)) is none
  expect Batch.verified(start, "GLAZED", ["JAM", "TEA"], recipe(5)) is none
}

test "an order has to be a built-in word" {
  expect Batch.verified(start, "XJAMQV", [], recipe(5)) is none
  expect Batch.verified(start, "GLAZED", ["XJA"], recipe(5)) is none
}

test "a recipe may not leave the batch underdone or burn it" {
  expect Batch.verified(start, "GLAZED", [], recipe(4)) is none
  expect Batch.verified(start, "GLAZED", [], recipe(9)) is not none
  expect Batch.verified(start, "GLAZED", [], recipe(10)) is none
}

test "a batch starts raw" {
  warmed = start.after([run(1, 6), run(1, 6)])
  expect Batch.verified(warmed, "GLAZED", [], recipe(5)) is none
}

// No order here needs the letter that's replaced, so only the double can be why it's refused.
test "no doughnut may have the same letter on both faces" {
  place = each(0..row_size)
  jam = Row.raw("JAMJAM", "UVWXYZ")
  whole_flips = List.filled(6, run(1, 6))
  expect Batch.verified(jam, "JAM", [], whole_flips) is not none

  var doubled = copy jam
  doubled.doughnuts[place].under.letter = jam.doughnuts[place].top.letter
  expect Batch.verified(doubled, "JAM", [], whole_flips) is none
}
