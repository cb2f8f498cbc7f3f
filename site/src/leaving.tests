// What's recorded when the open game is replaced without being served.
import json
import test_tabs { BrowserTab, css, wait }
import time
import ./menu { Pick }
import ./playing {
  chef_flips, choose, cook, cook_first_batch, expect_menu, first_master, first_recipe, flip,
  open_shop, read_menu, till, tops, word_tags,
}

with test_tabs

test "choosing another batch keeps the stars, and shows no receipt" {
  tab = open_shop()
  for (first, last) in first_recipe {
    flip(tab, first, last)
    tab.press("s")
  }

  choose(tab, "Batch 2")
  expect tops(tab) == "SESPEY" and tab.count(css("dialog")) == 0
  expect_menu(tab, "3 of 54 stars, 0 gold, 0 silver, 0 bronze", [
    "GLAZED ★ ★ ★ Best $4.75",
    "SUGARY ☆ ☆ ☆ Batch 2",
  ])
  kept = read_menu(tab)
  tab.reload()
  expect read_menu(tab) == kept
}

test "Start over and Surprise me keep the stars, and words that still show count as sold" {
  tab = open_shop()
  flip(tab, 1, 4)
  tab.click("Start over")
  expect tops(tab) == "BSRTED" and till(tab) == ["Tips for even frying 0¢", "Total 0¢"]
  expect tab.count(css("dialog")) == 0 and read_menu(tab).batches[0] == "GLAZED ★ ☆ ☆ Best $2.15"
  flip(tab, 1, 4)
  tab.click("Sell all")
  flip(tab, 4, 5)
  choose(tab, "Surprise me")
  expect tab.is_visible("Surprise batch") and tab.count(css("dialog")) == 0
  expect read_menu(tab).batches[0] == "GLAZED ★ ★ ☆ Best $2.90"
}

test "a game that was undone or burnt has no stars, and records nothing" {
  tab = open_shop()
  cook_first_batch(tab, flips: 1)
  tab.click("Undo")
  choose(tab, "Batch 2")
  expect_menu(tab, "0 of 54 stars, 0 gold, 0 silver, 0 bronze", [
    "GLAZED ☆ ☆ ☆ Batch 1",
    "SUGARY ☆ ☆ ☆ Batch 2",
  ])
  unplayed = read_menu(tab)
  choose(tab, "Batch 1")
  cook_first_batch(tab, flips: 1)
  for _ in 0..5 { flip(tab, 6, 6) }
  expect tab.is_visible("Burnt on flip 6")
  tab.click("Start over")
  expect read_menu(tab) == unplayed and tab.stored(:local, "records") is none
}

test "a reload and choosing the batch that's already open record nothing" {
  tab = open_shop()
  cook_first_batch(tab, flips: 2)
  tab.reload()
  choose(tab, "Batch 1")
  expect tops(tab) == "GLAMBD" and tab.stored(:local, "records") is none
}

// Follows the chef's recipe to three stars, and leaves for batch 1 without serving.
fn win_and_leave(pick: Pick) -> BrowserTab {
  tab = open_shop(pick: json.encode(pick))
  for (first, last) in chef_flips(pick) {
    tab.press("s")
    flip(tab, first, last)
  }

  expect tab.count(css(".goals .met")) == 3
  choose(tab, "Batch 1")
  tab
}

test "leaving a surprise records nothing" {
  expect win_and_leave(:surprise(8)).stored(:local, "records") is none
}

test "leaving an earlier day's special records it under that date" {
  tab = win_and_leave(:daily(time.Date.parse("2027-01-20") else panic("that's a date")))
  expect tab.stored(:local, "records")
    == `{"bests":[[{"daily":"2027-01-20"},{"stars":3,"cents":545}]],"given_up":[]}`
}

test "while the chef's recipe is on show, it's the player's own game that's recorded" {
  (flips, expected) = each((0, "GLAZED ☆ ☆ ☆ Batch 1"), (1, "GLAZED ★ ☆ ☆ Best $2.15"))
  tab = open_shop()
  cook_first_batch(tab, flips: flips)
  tab.click("Watch the chef")
  for _ in 0..8 { tab.click("Next flip") }
  choose(tab, "Batch 2")
  expect read_menu(tab).batches[0] == expected
}

test "leaving never lowers a best result, even one that this tab hasn't heard of" {
  tab = open_shop()
  cook_first_batch(tab, flips: 2)
  theirs = [`[{"numbered":1},{"stars":1,"cents":400}]`, `[{"numbered":2},{"stars":3,"cents":500}]`]
  tab.store(:local, "records", "\{\"bests\":[{theirs.join(",")}]}", is_heard: each(true, false))
  tab.click("Start over")
  expect_menu(tab, "5 of 54 stars, 0 gold, 0 silver, 0 bronze", [
    "GLAZED ★ ★ ☆ Best $4.00",
    "SUGARY ★ ★ ★ Best $5.00",
  ])
  kept = read_menu(tab)
  flip(tab, 1, 4)
  tab.click("Start over")
  tab.reload()
  expect read_menu(tab) == kept
}

test "another tab sees a left game's result, and doesn't record it against the next batch" {
  first = open_shop()
  second = open_shop()
  flip(first, 1, 4)
  wait(1s)
  choose(second, "Batch 2")
  wait(1s)
  expect tops(first) == "SESPEY"
  expect_menu(first, "1 of 54 stars, 0 gold, 0 silver, 0 bronze", [
    "GLAZED ★ ☆ ☆ Best $2.15",
    "SUGARY ☆ ☆ ☆ Batch 2",
  ])
}

test "the stars last for this visit when nothing can be saved" {
  tab = open_shop()
  tab.set_storage_full(true)
  flip(tab, 1, 4)
  choose(tab, "Batch 2")
  expect tops(tab) == "SESPEY" and read_menu(tab).batches[0] == "GLAZED ★ ☆ ☆ Best $2.15"
}

test "an added word that still shows counts as sold when the game is served or left" {
  tab = open_shop()
  cook(tab, first_master[..3])
  flip(tab, 3, 6)
  expect word_tags(tab)[0] == "GLOBES 60¢"
  if each(false, true) {
    tab.click("Serve")
    tab.click("Next batch")
  } else {
    choose(tab, "Batch 2")
  }

  expect read_menu(tab).batches[0] == "GLAZED ★ ★ ☆ Best $5.00"
}
