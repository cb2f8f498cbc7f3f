import sim
import ./menu { Pick, Shift }
import ./samples { run, start }

// The fewest flips that reach a goal unburnt, found by trying everything up to a limit.
fn plain_distance(row: Row, limit: Int, is_goal: fn(Row) -> Bool) -> Int? {
  var rows = Set.of([row])
  for flips in 0..=limit {
    var next = Set<Row>()
    for each_row in rows {
      if each_row.is_burnt() { continue }
      if is_goal(each_row) { return flips }
      if flips == limit { continue }
      for each_run in all_runs { next.add(each_row.flipped(each_run)) }
    }

    rows = next
  }

  none
}

// Makes this many flips that burn nothing, as far as that can be done.
fn wander(from: Row, choices: [u8], flips: Int) -> Row {
  var row = copy from
  for i in 0..flips {
    safe = all_runs.filter(it => not row.flipped(it).is_burnt())
    if safe.is_empty() { break }
    row = row.flipped(safe[(choices.get(i) else u8(i * 7)) % safe.size])
  }

  row
}

fn expect_shortest(row: Row, route: List<Run>?, limit: Int, is_goal: fn(Row) -> Bool) {
  if route is some(runs) {
    expect is_goal(row.after(runs)) and not row.after(runs).is_burnt()
  }

  size = if route is some(runs) and runs.size <= limit { some(Int(runs.size)) } else { none }
  expect size == plain_distance(row, limit, is_goal)
}

type Flips = Int where 0 <= it <= 10

// From seven flips on, the plain search covers every flip that's left.
test "a route is safe, and as short as a plain search finds" (choices: [u8], flips: Flips) {
  set_time_limit(120s)
  row = wander(start, choices, flips)
  word = sim.one_of(["GLAZED", "JAM", "MAZE"])
  expect_shortest(row, to_word(row, word), 3, it => it.shows(word))
  expect_shortest(row, to_golden(row), 3, it => it.is_golden())
}

// Unlike the sample, these often have one letter on several doughnuts, as in COFFEE.
test "so is a route to any order of a real batch" (seed: u32, choices: [u8], flips: Flips) {
  set_time_limit(120s)
  batch = Pick.surprise(seed).batch()
  row = wander(batch.start, choices, flips)
  word = sim.one_of(batch.orders())
  expect_shortest(row, to_word(row, word), 3, it => it.shows(word))
}

test "a route goes the long way round when the short one would burn something" {
  expect to_word(start, "GLAZED") == [run(2, 4)]

  // The last doughnut has had five moves on one side, so it has to be turned first.
  hot = start.after(List.filled(4, run(1, 5)) + [run(1, 1)])
  expect hot.flipped(run(2, 4)).shows("LAZE") and hot.flipped(run(2, 4)).is_burnt()
  expect to_word(hot, "LAZE") == [run(6, 6), run(2, 4)]
}

test "there's no route to a word whose letters share a doughnut, or from a burnt row" {
  expect to_word(start, "LAM") is not none and to_word(start, "EXAM") is not none
  expect to_word(start, "GET") is none and to_word(start, "GEEZ") is none
  expect to_word(start, "AXED") is none
  expect to_word(start.after(List.filled(6, run(1, 1))), "GAM") is none
}

test "each shift's featured words are as far away as the menu says" {
  for shift in Shift.all {
    for number in shift.numbers() {
      batch = Pick.numbered(number).batch()
      flips = to_word(batch.start, batch.featured)?.size else panic("every batch has a way")
      match shift {
        :early => expect 1 <= flips <= 2
        :lunch => expect flips == 3 and batch.sides.size == 2
        :night => expect flips >= 4
      }
    }
  }
}
