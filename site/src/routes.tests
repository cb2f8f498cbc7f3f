import sim
import ./menu { Pick, Shift }
import ./samples { run, start }

fn to_word(row: Row, word: Str) -> List<Run>? { to(row, Target { words: [word] }) }

fn to_golden(row: Row) -> List<Run>? { to(row, Target { words: [], is_golden: true }) }

// The fewest flips that reach a goal unburnt, found by trying everything up to a limit.
fn plain_distance(row: Row, limit: Int, is_goal: fn(Row) -> Bool) -> Int? {
  var rows = Set.of([row])
  for flips in 0..=limit {
    var next = Set<Row>()
    for each_row in rows {
      if each_row.is_burnt() { continue }
      if is_goal(each_row) { return flips }
      if flips == limit { continue }
      for each_run in all_runs { next.add(each_row.flipped(each_run)) }
    }

    rows = next
  }

  none
}

// Makes this many flips that burn nothing, as far as that can be done.
fn wander(from: Row, choices: [u8], flips: Int) -> Row {
  var row = copy from
  for i in 0..flips {
    safe = all_runs.filter(it => not row.flipped(it).is_burnt())
    if safe.is_empty() { break }
    row = row.flipped(safe[(choices.get(i) else u8(i * 7)) % safe.size])
  }

  row
}

fn expect_shortest(row: Row, route: List<Run>?, limit: Int, is_goal: fn(Row) -> Bool) {
  if route is some(runs) {
    expect is_goal(row.after(runs)) and not row.after(runs).is_burnt()
  }

  size = if route is some(runs) and runs.size <= limit { some(Int(runs.size)) } else { none }
  expect size == plain_distance(row, limit, is_goal)
}

type Flips = Int where 0 <= it <= 10

// From seven flips on, the plain search covers every flip that's left.
test "a route is safe, and as short as a plain search finds" (choices: [u8], flips: Flips) {
  set_time_limit(120s)
  row = wander(start, choices, flips)
  word = sim.one_of(["GLAZED", "JAM", "MAZE"])
  expect_shortest(row, to_word(row, word), 3, it => it.shows(word))
  expect_shortest(row, to_golden(row), 3, it => it.is_golden())
}

// Unlike the sample, these often have one letter on several doughnuts, as in COFFEE.
test "a route to any order of a real batch is safe, and the shortest" (
  seed: u32,
  choices: [u8],
  flips: Flips,
) {
  set_time_limit(120s)
  batch = Pick.surprise(seed).batch()
  row = wander(batch.start, choices, flips)
  word = sim.one_of(batch.orders())
  expect_shortest(row, to_word(row, word), 3, it => it.shows(word))
}

// The first flip that can show a word, if the other has to show too, and every face end up golden.
fn plain_soonest(row: Row, word: Str, other: Str, has_other: Bool) -> Int? {
  is_met = has_other or row.shows(other)
  if row.is_burnt() { return none }
  if row.shows(word) {
    return if can_finish(row, other, is_met) { some(0) } else { none }
  }

  all_runs
    .filter_map(it => plain_soonest(row.flipped(it), word, other, is_met))
    .min()
    .map(it => it + 1)
}

fn can_finish(row: Row, other: Str, has_other: Bool) -> Bool {
  is_met = has_other or row.shows(other)
  not row.is_burnt()
    and ((is_met and row.is_golden())
      or all_runs.any(it => can_finish(row.flipped(it), other, is_met)))
}

test "a route to several goals meets them all, and the first as soon as it can be" (choices: [u8]) {
  set_time_limit(120s)
  row = wander(start, choices, 6)
  (word, other) = sim.one_of([("JAM", "ZED"), ("LAM", "GAM"), ("MAZE", "ALE")])
  found = to(row, Target { words: [word, other], is_golden: true })
  soonest = plain_soonest(row, word, other, false)
  expect (found is none) == (soonest is none)
  route = found else return
  rows = List.filled_by(route.size + 1, flips => row.after(route[..flips]))
  expect rows.find_where(it => it.shows(word)).map(it => Int(it)) == soonest
  expect rows.any(it => it.shows(other)) and row.after(route).is_golden()
}

test "a route goes the long way round when the short one would burn something" {
  expect to_word(start, "GLAZED") == [run(2, 4)]

  // The last doughnut has had five moves on one side, so it has to be turned first.
  hot = start.after(List.filled(4, run(1, 5)) + [run(1, 1)])
  expect hot.flipped(run(2, 4)).shows("LAZE") and hot.flipped(run(2, 4)).is_burnt()
  expect to_word(hot, "LAZE") == [run(6, 6), run(2, 4)]
}

test "there's no route to a word whose letters share a doughnut, or from a burnt row" {
  expect to_word(start, "LAM") is not none and to_word(start, "EXAM") is not none
  expect to_word(start, "GET") is none and to_word(start, "GEEZ") is none
  expect to_word(start, "AXED") is none
  expect to_word(start.after(List.filled(6, run(1, 1))), "GAM") is none
}

test "each shift's featured words are as far away as the menu says" {
  for shift in Shift.all {
    for number in shift.numbers() {
      batch = Pick.numbered(number).batch()
      flips = to_word(batch.start, batch.featured)?.size else panic("every batch has a way")
      match shift {
        :early => expect 1 <= flips <= 2
        :lunch => expect flips == 3 and batch.sides.size == 2
        :night => expect flips >= 4
      }
    }
  }
}
