const bests = `"bests":[[{"numbered":2},{"stars":3,"cents":940,"rosette":"gold"}],`
  + `[{"daily":"2027-07-29"},{"stars":2,"cents":300}]]`

const golds = `"given_up":[{"numbered":18},{"surprise":8}]`

fn whole() -> Records {
  json.try_decode<Records>("\{{bests},{golds}}") else panic("it's sound")
}

fn entry_count(text: Str) -> Int {
  records_in(text).map(it => it.bests.size + it.given_up.size) else 0
}

test "a reading says whether anything was lost" {
  expect read("\{{bests},{golds}}") == Reading { records: whole() }
  expect read("\{{bests},{golds}") == Reading { records: whole(), is_damaged: true }
  expect read("\{}") == Reading {} and read("") == Reading { is_damaged: true }
}

test "a text that's cut short gives just the entries that it has in full" {
  text = "\{{bests},{golds}}"
  ends = [`"gold"}]`, "300}]", "18}", ":8}"].map(it => {
    (text.find_bytes(it) else panic("it's there")) + it.size
  })

  for size in 0..text.size {
    expect entry_count(text[..size]) == ends.count(end => end <= size)
    var merged = whole()
    merged.merge(records_in(text[..size]) else continue)
    expect merged == whole()
  }
}

test "a saved list that's no longer a list doesn't cost the other, in either order" {
  expect records_in("\{{golds},\"bests\":7}") == Records { given_up: whole().given_up }
  expect records_in("\{\"given_up\":7,{bests}}") == Records { bests: whole().bests }
}

test "a damaged result isn't taken for a given-up gold, nor two of those for a result" {
  expect records_in("\{{golds},\"bests\":[[\{\"numbered\":4},\{\"stars\":4}]]}")
    == Records { given_up: whole().given_up }
}

test "a batch that's listed twice keeps the better of each" {
  twice =
    `{"bests":[[{"numbered":1},{"stars":3,"cents":5}],[{"numbered":1},{"stars":1,"cents":9}]]}`
  expect records_in(twice)?.best(:numbered(1)) == Best { stars: 3, cents: 9 }
}

test "a saved list is still found when its name has lost a quote" {
  expect records_in("?\"given_up{bests}")?.bests == whole().bests
  expect records_in("\{{bests},{golds[1..]}}") == whole()
}

test "no text makes salvage panic, or hides the entries after it" (noise: Text) {
  // The noise may hold entries of its own.
  found = records_in("?{noise}{bests}") else Records {}
  var merged = copy found
  merged.merge(Records { bests: whole().bests })
  expect merged == found
}
