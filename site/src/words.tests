import ./row { row_size }

test "every word is in capitals, fits the row, and is listed once" {
  expect all.list.size == 5855 and Set.of(all.list).size == all.list.size
  for word in all.list {
    expect shortest_word <= word.size <= row_size
    expect word.bytes.all(letter => letter is 'A'..='Z')
    expect is_built_in(word)
  }
}

test "the added words are the 32 that were asked for" {
  short = "ABS ADS MEH NAH PHO RAD SEC SIM"
  long = """
    ALMOST AMBLED BETTER BLASTS BLAZED BOASTS BOLTED FAMILY GAMBLE GLOBES GRADES LANDED
    LESSON LISTED MODELS MORALS NAILED NATION NUMBER PASTED RENTED REPORT TESTED TRADED
    """

  expect added == split("{short} {long}") and added.all(word => is_built_in(word))
}

test "a text that isn't listed isn't a built-in word" {
  expect not is_built_in(each("", "A", "AT", "SOT", "GLAZ", "GLAZEDX", "glazed", "ZZZ"))
}

expect found_in("PLATES") == ["PLATES", "PLATE", "LATE", "ATE"]
expect found_in("XQZJAM") == ["JAM"]
expect found_in("TEATEA") == ["TEAT", "TEA", "EAT", "ATE"]
expect found_in("MAJXQZ").is_empty()
