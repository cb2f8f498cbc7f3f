// The rosettes that serving and leaving record, and how the menu shows them.
import test_tabs { css, wait }
import ./playing {
  choices, choose, cook, expect_menu, first_master, first_recipe, flip, open_shop, read_menu,
  rosette_marks, tops,
}

with test_tabs

test "leaving wins bronze with the words that still show, and a worse game doesn't lower it" {
  tab = open_shop()
  cook(tab, first_recipe)
  flip(tab, 3, 5)
  expect tops(tab) == "MARTOB"
  choose(tab, "Batch 2")
  expect_menu(tab, "3 of 54 stars, 0 gold, 0 silver, 1 bronze", ["GLAZED ★ ★ ★ Best $5.25 Bronze"])
  kept = read_menu(tab)
  tab.reload()
  expect read_menu(tab) == kept
  choose(tab, "Batch 1")
  cook(tab, first_recipe)
  tab.click("Serve")
  tab.click("Close")
  expect read_menu(tab) == kept
}

test "one game's stars and another's takings don't make a rosette" {
  tab = open_shop()
  cook(tab, [(1, 4)])
  flip(tab, 4, 5)
  cook(tab, [(1, 6), (2, 3), (5, 5), (1, 6)])
  tab.click("Serve")
  tab.click("Try again")
  expect_menu(tab, "2 of 54 stars, 0 gold, 0 silver, 0 bronze", ["GLAZED ★ ★ ☆ Best $6.35"])
  cook(tab, first_recipe)
  tab.click("Serve")
  tab.click("Close")
  expect_menu(tab, "3 of 54 stars, 0 gold, 0 silver, 0 bronze", ["GLAZED ★ ★ ★ Best $6.35"])
}

test "a result from before there were rosettes has none, until a game wins its own" {
  tab = open_shop(records: `{"bests":[[{"numbered":1},{"stars":3,"cents":990}]]}`)
  wait(2s)
  expect_menu(tab, "3 of 54 stars, 0 gold, 0 silver, 0 bronze", ["GLAZED ★ ★ ★ Best $9.90"])
  cook(tab, first_recipe)
  tab.click("Start over")
  expect_menu(tab, "3 of 54 stars, 0 gold, 0 silver, 0 bronze", ["GLAZED ★ ★ ★ Best $9.90"])
  cook(tab, first_recipe + [(3, 5)])
  tab.click("Start over")
  expect_menu(tab, "3 of 54 stars, 0 gold, 0 silver, 1 bronze", ["GLAZED ★ ★ ★ Best $9.90 Bronze"])
}

test "a game wins the same whether it's served or left, even before the master is found" {
  set_time_limit(120s)
  tab = open_shop()
  cook(tab, first_master[..9])
  flip(tab, 3, 6)
  tab.reload()
  if each(true, false) { wait(2s) } else { expect rosette_marks(tab)[2] == "Gold …" }
  match each("Serve", "Start over", "Batch 2") {
    "Batch 2" => choose(tab, "Batch 2")
    button => tab.click(button)
  }

  tab.reload()
  expect_menu(tab, "3 of 54 stars, 1 gold, 0 silver, 0 bronze", ["GLAZED ★ ★ ★ Best $10.00 Gold"])
}

test "a better rosette that this tab hasn't heard of isn't lowered" {
  tab = open_shop()
  cook(tab, first_recipe + [(3, 5)])
  theirs = `{"bests":[[{"numbered":1},{"stars":3,"cents":800,"rosette":"silver"}]]}`
  tab.store(:local, "records", theirs, is_heard: false)
  tab.click("Start over")
  expect_menu(tab, "3 of 54 stars, 0 gold, 1 silver, 0 bronze", ["GLAZED ★ ★ ★ Best $8.00 Silver"])
}

test "the menu names each rosette, to a screen reader too, and counts only the numbered batches" {
  bests = [
    `[{"numbered":1},{"stars":3,"cents":940,"rosette":"gold"}]`,
    `[{"numbered":2},{"stars":3,"cents":700,"rosette":"silver"}]`,
    `[{"numbered":3},{"stars":3,"cents":800,"rosette":"silver"}]`,
    `[{"numbered":18},{"stars":3,"cents":440,"rosette":"bronze"}]`,
    `[{"daily":"2027-03-01"},{"stars":3,"cents":999,"rosette":"gold"}]`,
  ]

  tab = open_shop(records: "\{\"bests\":[{bests.join(",")}]}")
  expect read_menu(tab).tally == "12 of 54 stars, 1 gold, 2 silver, 1 bronze"
  tab.click("Menu")
  expect choices(tab)[1] == "SUGARY ★ ★ ★ Best $7.00 Silver"
  expect tab.texts(css(".specials .choice"))[0] == "Today's special ★ ★ ★ Best $9.99 Gold"
  expect tab.attribute("Batch 18", "aria-description")
    == "DEVOUR, 3 of 3 stars, best $4.40, bronze rosette"
}
