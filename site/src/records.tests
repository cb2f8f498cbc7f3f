type Entries = List<(Batch, Stars, Cents, Rosette?)> where it.size <= 3
type Batch = Int where 1 <= it <= 2
type Cents = Int where 0 <= it <= 1

fn records_of(entries: Entries, given_up: Batch?) -> Records {
  var made = Records {}
  for (number, stars, cents, rosette) in entries {
    made.bests[:numbered(number)] = Best { stars, cents, rosette }
  }

  if given_up is some(number) { _ = made.given_up.add(:numbered(number)) }
  made
}

test "one copy of the records has all of another just when merging would change nothing" (
  ours: (Entries, Batch?),
  theirs: (Entries, Batch?),
) {
  (first, second) = (records_of(ours.0, ours.1), records_of(theirs.0, theirs.1))
  var merged = copy first
  merged.merge(second)
  expect first.has_all_of(second) == (merged == first)
  expect merged.has_all_of(first) and merged.has_all_of(second)
}
