// Watch the master, and the gold that it costs.
import json
import test_tabs { BrowserTab, css, wait }
import ./menu { Pick }
import ./playing {
  award, choose, cook, expect_menu, first_master, flip, goals, is_watching_master, master_flips,
  open_shop, read_menu, status, till, tops, watch_master,
}

with test_tabs

const agree = "Watch, and give up gold"
const decline = "Keep trying"
const given_up = "Gold was given up to watch the master."

fn is_asking(tab: BrowserTab) -> Bool { tab.count(css("dialog.confirm")) == 1 }

fn has_given_up(tab: BrowserTab) -> Bool { tab.texts(css(".till .given-up")) == [given_up] }

fn serve(tab: BrowserTab) -> List<Text> {
  tab.click("Serve")
  said = award(tab)
  tab.click("Close")
  said
}

test "declining to watch the master changes nothing, and the question keeps keys from the batch" {
  tab = open_shop()
  flip(tab, 1, 4)
  session = tab.stored(:local, "session")
  tab.click("Watch the master")
  for key in ["s", "u", "1", "1"] { tab.press(key) }
  expect is_asking(tab)
  if each(true, false) { tab.click(decline) } else { tab.press("escape") }
  expect not is_asking(tab) and not is_watching_master(tab) and not has_given_up(tab)
  expect tab.stored(:local, "session") == session and tab.stored(:local, "records") is none
}

test "the question says what watching the master costs, or that the gold is already given up" {
  tab = open_shop()
  tab.click("Watch the master")
  expect tab.texts(css("dialog p"))
    == ["Watching gives up this batch's gold for good. Its games will then win silver at most."]
  tab.click(agree)
  tab.click("Return to my batch")
  tab.click("Watch the master")
  expect tab.texts(css("dialog p"))
    == ["You've already given up this batch's gold, so its games win silver at most."]
}

test "agreeing shows the master's recipe, records the player's game, and keeps it open" {
  tab = open_shop()
  flip(tab, 1, 4)
  tab.click("Watch the master")
  tab.click(decline)
  expect read_menu(tab).batches[0] == "GLAZED ☆ ☆ ☆ Batch 1"
  watch_master(tab)
  for i, (first, last) in first_master {
    named = if first == last { "{first}" } else { "{first} to {last}" }
    expect status(tab) == "Move {i + 1} of 10: the master flips {named}."
    tab.click("Next flip")
  }

  expect status(tab) == "That's three stars and $10.00, with nothing burnt."
  expect till(tab).last() == "Total $10.00" and goals(tab).all(goal => goal.starts_with("★"))
  tab.click("Return to my batch")
  expect tops(tab) == "GLAZED" and tab.is_visible("1 flip, of 10 at most")
  expect till(tab).last() == "Total 0¢"
  expect_menu(tab, "1 of 54 stars, 0 gold, 0 silver, 0 bronze", ["GLAZED ★ ☆ ☆ Best $2.15"])
}

test "a batch whose gold is given up wins silver at most, after Undo, a reload and Start over too" {
  set_time_limit(120s)
  tab = open_shop()
  cook(tab, [(1, 4), (4, 5)])
  watch_master(tab)
  tab.click("Return to my batch")
  tab.click("Undo")
  tab.reload()
  tab.click("Start over")
  expect has_given_up(tab)
  cook(tab, first_master)
  expect serve(tab) == ["Silver rosette", given_up]
  expect_menu(tab, "3 of 54 stars, 0 gold, 1 silver, 0 bronze", ["GLAZED ★ ★ ★ Best $10.00 Silver"])

  // Gold's takings haven't won gold, so it asks again.
  watch_master(tab)
  tab.click("Return to my batch")
  choose(tab, "Batch 2")
  expect not has_given_up(tab)
  cook(tab, master_flips(:numbered(2)))
  expect serve(tab) == ["Gold rosette"]
}

test "Watch the master asks nothing once this game has won gold, or a recorded one has" {
  set_time_limit(120s)
  tab = open_shop()
  cook(tab, first_master[..9])
  flip(tab, 3, 6)
  tab.click("Watch the master")
  expect is_watching_master(tab) and not has_given_up(tab)
  expect_menu(tab, "3 of 54 stars, 1 gold, 0 silver, 0 bronze", ["GLAZED ★ ★ ★ Best $10.00 Gold"])
  tab.click("Return to my batch")
  expect serve(tab) == ["Gold rosette"]
  tab.click("Start over")
  tab.click("Watch the master")
  expect is_watching_master(tab) and not has_given_up(tab)
}

test "a surprise's gold can be given up, though no result is recorded for it" {
  set_time_limit(120s)
  tab = open_shop(pick: json.encode(Pick.surprise(8)))
  watch_master(tab)
  tab.click("Return to my batch")
  tab.reload()
  cook(tab, master_flips(:surprise(8)))
  expect has_given_up(tab) and serve(tab) == ["Silver rosette", given_up]
  expect tab.stored(:local, "records") == `{"bests":[],"given_up":[{"surprise":8}]}`
  choose(tab, "Surprise me")
  expect not has_given_up(tab)
}

test "the chef and the hints don't cost the gold" {
  tab = open_shop()
  tab.click("Hint")
  tab.click("Watch the chef")
  tab.click("Return to my batch")
  cook(tab, first_master)
  expect serve(tab) == ["Gold rosette"]
}

test "a gold that's given up in one tab is given up in another" {
  set_time_limit(120s)
  (first, second) = (open_shop(), open_shop())
  watch_master(first)
  first.click("Return to my batch")
  wait(1s)
  expect has_given_up(second) and not is_watching_master(second)
  cook(second, first_master)
  expect serve(second) == ["Silver rosette", given_up]
}

test "a given-up gold can't be won in a tab that never heard it was given up" {
  set_time_limit(120s)
  pick = each(Pick.numbered(1), Pick.surprise(8))
  tab = open_shop(pick: json.encode(pick))
  cook(tab, master_flips(pick))
  tab.store(:local, "records", "\{\"given_up\":[{json.encode(pick)}]}", is_heard: false)
  expect serve(tab) == ["Silver rosette", given_up]
  expect read_menu(tab).tally.contains(", 0 gold,")
}

test "a gold that another tab has won is never given up" {
  tab = open_shop()
  is_won_first = each(true, false)
  if not is_won_first { tab.click("Watch the master") }
  theirs = `{"bests":[[{"numbered":1},{"stars":3,"cents":940,"rosette":"gold"}]]}`
  tab.store(:local, "records", theirs, is_heard: false)
  tab.click(if is_won_first { "Watch the master" } else { agree })
  expect is_watching_master(tab) and not has_given_up(tab)
}

const two_flips = `{"steps":[{"flip":{"first":0,"last":3}},{"flip":{"first":3,"last":4}}]}`

test "Watch the master only catches up if its tab missed a flip, before the question or after" {
  set_time_limit(120s)
  tab = open_shop()
  flip(tab, 1, 4)
  is_missed_first = each(true, false)
  if not is_missed_first { tab.click("Watch the master") }
  tab.store(:local, "session", two_flips, is_heard: false)
  tab.click(if is_missed_first { "Watch the master" } else { agree })
  expect tops(tab) == "GLAMBD" and tab.is_visible("2 flips, of 10 at most")
  expect not is_asking(tab)
    and not is_watching_master(tab)
    and tab.stored(:local, "records") is none
  cook(tab, [(4, 5)])
  tab.click("Start over")
  cook(tab, first_master)
  expect serve(tab) == ["Gold rosette"]
}

test "the question about giving up gold goes when another tab changes the game" {
  tab = open_shop()
  flip(tab, 1, 4)
  tab.click("Watch the master")
  expect is_asking(tab)
  tab.store(:local, "session", each(two_flips, `{"pick":{"numbered":2}}`))
  expect not is_asking(tab)
    and not is_watching_master(tab)
    and tab.stored(:local, "records") is none
}

test "opening another batch during the master's recipe doesn't show that batch's for free" {
  tab = open_shop()
  watch_master(tab)
  tab.click("Next flip")
  choose(tab, "Batch 2")
  expect tops(tab) == "SESPEY" and not is_watching_master(tab) and not has_given_up(tab)
}

test "gold stays given up for this visit when nothing can be saved" {
  tab = open_shop()
  tab.set_storage_full(true)
  flip(tab, 1, 4)
  watch_master(tab)
  tab.click("Return to my batch")
  expect tops(tab) == "GLAZED"
  tab.click("Start over")
  cook(tab, first_master)
  expect serve(tab) == ["Silver rosette", given_up]
}
