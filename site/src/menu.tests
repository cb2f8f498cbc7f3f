import ./game { cooked_by_chef }

fn expect_three_stars(pick: Pick) {
  batch = pick.batch()
  expect cooked_by_chef(batch).stars() == 3
  expect words.found_in(batch.start.tops()).all(word => words.added.has(word))
}

test "the chef earns three stars on every numbered batch" {
  for number in 1..=batch_count {
    expect_three_stars(:numbered(number))
    expect Pick.numbered(number).batch().featured == featured_word(number)
  }
}

test "the specials go through every featured word before one comes again" {
  set_time_limit(120s)
  first = Date.of(2027, 1, 1) else panic("that's a date")
  picks = List.filled_by(featured_words.size, days => {
    Pick.daily(first.plus_days(days) else panic("that's soon"))
  })

  expect Set.of(picks.map(pick => pick.batch().featured)).size == featured_words.size
  for pick in picks { expect_three_stars(pick) }
}

test "any day has a special, even on a clock that's far out" {
  date = Date.of(each(1, 1969, 1970, 9999), 12, 31) else panic("that's a date")
  expect_three_stars(:daily(date))
}

test "any seed makes a batch" (seed: u32) {
  set_time_limit(120s)
  expect_three_stars(:surprise(seed))
}

test "every word that can be ordered is built in" {
  expect featured_words.all(word => word.size == 6 and words.is_built_in(word))
  expect invent.side_words.filter(word => not words.is_built_in(word)) == []
}

test "no added word can be ordered" {
  orders = featured_words + numbered.map(it => it.0) + invent.side_words
  expect orders.filter(word => words.added.has(word)) == []
}

expect Shift.all.flat_map(shift => shift.numbers()) == List.filled_by(batch_count, i => i + 1)
