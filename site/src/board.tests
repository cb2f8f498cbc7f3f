import test_tabs { css, open_blank_tab, open_tab }
import ./playing { chef_flips, choices, cook_first_batch, flip, open_shop, read_menu, tops }

with test_tabs

test "a batch is opened from the menu, and is still open after a reload" {
  tab = open_tab("/")
  tab.click("Menu")
  expect choices(tab).size == 18 and choices(tab)[6] == "GOLDEN ☆ ☆ ☆ Batch 7"
  tab.click("Batch 7")
  tab.reload()
  expect tops(tab) == "SDLERN" and tab.texts(css(".ticket strong")) == ["GOLDEN", "SALE", "FERN"]
  tab.click("Menu")
  expect tab.texts(css("[aria-current=true] b")) == ["GOLDEN"]
}

test "choosing the batch that's already open doesn't start it over" {
  tab = open_tab("/")
  flip(tab, 1, 4)
  tab.click("Menu")
  tab.click("Batch 1")
  expect tops(tab) == "GLAZED"
}

test "the best result is kept, and a worse one doesn't replace it" {
  tab = open_tab("/")
  expect tab.texts(css(".marks div")) == ["The chef takes $4.75"]
  cook_first_batch(tab)
  tab.click("Serve")
  tab.click("Try again")
  flip(tab, 1, 4)
  tab.click("Serve")
  tab.reload()
  expect tab.texts(css(".marks div")) == ["The chef takes $4.75", "Your best $4.75"]
  tab.click("Menu")
  expect choices(tab)[..2] == ["GLAZED ★ ★ ★ Best $4.75", "SUGARY ☆ ☆ ☆ Batch 2"]
  expect tab.texts(css(".tally")) == ["3 of 54 stars"]
}

test "a batch with no stars sets no record" {
  tab = open_tab("/")
  for _ in 0..6 { flip(tab, 1, 6) }
  tab.click("Serve")
  tab.click("Try again")
  cook_first_batch(tab, flips: 1)
  for _ in 0..5 { flip(tab, 1, 5) }
  tab.click("Serve")
  expect tab.stored(:local, "records") is none
}

// The page's clock starts at 09:00 UTC on March 1, when it's still February in Honolulu.
test "the special goes by the player's own date, and is the same for everyone on that date" {
  first = open_tab("/")
  second = open_tab("/", browser: "other")
  for tab in [first, second] {
    tab.click("Menu")
    tab.click("Special for 2027-03-01")
  }

  expect tops(first) == tops(second) and tops(first) != "BSRTED"
  far = open_blank_tab(browser: "far")
  far.set_time_zone("Pacific/Honolulu")
  far.visit("/")
  far.click("Menu")
  far.click("Special for 2027-02-28")
  expect tops(far) != tops(first)
}

test "each surprise is a new batch" {
  tab = open_tab("/")
  var seen = Set<Text>()
  for _ in 0..3 {
    tab.click("Menu")
    tab.click("Surprise me")
    seen.add(tops(tab))
  }

  expect seen.size == 3 and tab.is_visible("Surprise batch")
}

test "the last batch leads on to a surprise" {
  tab = open_tab("/")
  tab.click("Menu")
  tab.click("Batch 18")
  for (first, last) in chef_flips(:numbered(18))[..5] { flip(tab, first, last) }
  tab.click("Serve")
  tab.click("Next batch")
  expect tab.is_visible("Surprise batch")
}

test "a surprise can't be come back to, so it sets no record" {
  tab = open_shop(pick: `{"surprise":8}`, has_sound: true)
  for (first, last) in chef_flips(:surprise(8))[..3] { flip(tab, first, last) }
  tab.click("Serve")
  expect tab.is_visible("Next batch") and tab.stored(:local, "records") is none
}

test "results that were saved on an earlier visit stay with their own batches" {
  bests = [
    `[{"numbered":18},{"stars":2,"cents":300}]`,
    `[{"daily":"2027-02-28"},{"stars":3,"cents":999}]`,
    `[{"daily":"2027-03-01"},{"stars":1,"cents":120}]`,
  ]

  tab = open_shop(records: "\{\"bests\":[{bests.join(",")}]}", has_sound: true)
  tab.click("Menu")
  expect choices(tab)[16..] == ["BAKERY ☆ ☆ ☆ Batch 17", "DEVOUR ★ ★ ☆ Best $3.00"]
  expect tab.texts(css(".specials .choice"))[0] == "Today's special ★ ☆ ☆ Best $1.20"

  // CRUNCH shows on the third flip of this day's recipe.
  tab.click("Special for 2027-03-01")
  for (first, last) in [(1, 1), (2, 5), (1, 3)] { flip(tab, first, last) }
  tab.click("Serve")
  tab.reload()
  tab.click("Menu")
  expect tab.texts(css(".specials .choice"))[0] == "Today's special ★ ☆ ☆ Best $1.60"
  expect tab.texts(css(".tally")) == ["2 of 54 stars"]
}

test "the menu names each rosette, to a screen reader too, and counts only the numbered batches" {
  bests = [
    `[{"numbered":1},{"stars":3,"cents":940,"rosette":"gold"}]`,
    `[{"numbered":2},{"stars":3,"cents":700,"rosette":"silver"}]`,
    `[{"numbered":3},{"stars":3,"cents":800,"rosette":"silver"}]`,
    `[{"numbered":18},{"stars":3,"cents":440,"rosette":"bronze"}]`,
    `[{"daily":"2027-03-01"},{"stars":3,"cents":999,"rosette":"gold"}]`,
  ]

  tab = open_shop(records: "\{\"bests\":[{bests.join(",")}]}")
  expect read_menu(tab).tally == "12 of 54 stars, 1 gold, 2 silver, 1 bronze"
  tab.click("Menu")
  expect choices(tab)[1] == "SUGARY ★ ★ ★ Best $7.00 Silver"
  expect tab.texts(css(".specials .choice"))[0] == "Today's special ★ ★ ★ Best $9.99 Gold"
  expect tab.attribute("Batch 18", "aria-description")
    == "DEVOUR, 3 of 3 stars, best $4.40, bronze rosette"
}
