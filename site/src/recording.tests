// The rosettes that serving and leaving record.
import test_tabs { wait }
import ./playing {
  choose, cook, expect_menu, first_master, first_recipe, flip, open_shop, read_menu, rosette_marks,
  tops,
}

with test_tabs

test "leaving wins bronze with the words that still show, and a worse game doesn't lower it" {
  tab = open_shop()
  cook(tab, first_recipe)
  flip(tab, 3, 5)
  expect tops(tab) == "MARTOB"
  choose(tab, "Batch 2")
  expect_menu(tab, "3 of 54 stars, 0 gold, 0 silver, 1 bronze", ["GLAZED ★ ★ ★ Best $5.25 Bronze"])
  kept = read_menu(tab)
  tab.reload()
  expect read_menu(tab) == kept
  choose(tab, "Batch 1")
  cook(tab, first_recipe)
  tab.click("Serve")
  tab.click("Close")
  expect read_menu(tab) == kept
}

test "one game's stars and another's takings don't make a rosette" {
  tab = open_shop()
  cook(tab, [(1, 4)])
  flip(tab, 4, 5)
  cook(tab, [(1, 6), (2, 3), (5, 5), (1, 6)])
  tab.click("Serve")
  tab.click("Try again")
  expect_menu(tab, "2 of 54 stars, 0 gold, 0 silver, 0 bronze", ["GLAZED ★ ★ ☆ Best $6.35"])
  cook(tab, first_recipe)
  tab.click("Serve")
  tab.click("Close")
  expect_menu(tab, "3 of 54 stars, 0 gold, 0 silver, 0 bronze", ["GLAZED ★ ★ ★ Best $6.35"])
}

test "a game wins the same whether it's served or left, even before the master is found" {
  set_time_limit(120s)
  tab = open_shop()
  cook(tab, first_master[..9])
  flip(tab, 3, 6)
  tab.reload()
  if each(true, false) { wait(2s) } else { expect rosette_marks(tab)[2] == "Gold …" }
  match each("Serve", "Start over", "Batch 2") {
    "Batch 2" => choose(tab, "Batch 2")
    button => tab.click(button)
  }

  tab.reload()
  expect_menu(tab, "3 of 54 stars, 1 gold, 0 silver, 0 bronze", ["GLAZED ★ ★ ★ Best $10.00 Gold"])
}

test "a better rosette that this tab hasn't heard of isn't lowered" {
  tab = open_shop()
  cook(tab, first_recipe + [(3, 5)])
  theirs = `{"bests":[[{"numbered":1},{"stars":3,"cents":800,"rosette":"silver"}]]}`
  tab.store(:local, "records", theirs, is_heard: false)
  tab.click("Start over")
  expect_menu(tab, "3 of 54 stars, 0 gold, 1 silver, 0 bronze", ["GLAZED ★ ★ ★ Best $8.00 Silver"])
}
