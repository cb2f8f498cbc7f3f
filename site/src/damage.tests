// Saved results that can't all be read.
import json
import test_tabs { BrowserTab, css }
import ./playing {
  Menu, choose, cook, damage_warning, expect_menu, first_master, open_shop, read_menu, watch_master,
}
import ./records { Best, Records }
import ./rosettes { Rosette }

with test_tabs

fn serve_rich_game(tab: BrowserTab) {
  cook(tab, first_master)
  tab.click("Serve")
  tab.reload()
}

const impossible = `[{"numbered":4},{"stars":4,"cents":500}],`

const one_damaged = `{"bests":[[{"numbered":2},{"stars":3,"cents":940,"rosette":"gold"}],`
  + impossible
  + `[{"numbered":5},{"stars":2,"cents":300}]],"given_up":[{"numbered":1}]}`

test "one impossible result is ignored, and the rest outlast the next save" {
  tab = open_shop(records: one_damaged)
  expect_menu(tab, "5 of 54 stars, 1 gold, 0 silver, 0 bronze", warns: true)
  expect read_menu(tab).batches[3] == "BATTER ☆ ☆ ☆ Batch 4"
  serve_rich_game(tab)
  expect_menu(tab, "8 of 54 stars, 1 gold, 1 silver, 0 bronze")
}

test "the batch whose result was damaged records its next as usual" {
  tab = open_shop(records: one_damaged)
  choose(tab, "Batch 4")
  cook(tab, [(3, 3), (2, 5)])
  tab.click("Serve")
  tab.reload()
  expect read_menu(tab).batches[3] == "BATTER ★ ★ ☆ Best $2.15"
}

test "the menu has no warning when every result can be read, or nothing is saved" {
  expect_menu(open_shop(), "0 of 54 stars, 0 gold, 0 silver, 0 bronze")
  tab = open_shop(records: one_damaged.replace(impossible, ""))
  expect_menu(tab, "5 of 54 stars, 1 gold, 0 silver, 0 bronze")
}

test "if no saved result can be read, the page warns, starts afresh and keeps the old text" {
  text = each(`{"bes`, `{"bests":[[{"numbered":4},{"stars":4}]]}`)
  tab = open_shop(records: text)
  expect_menu(tab, "0 of 54 stars, 0 gold, 0 silver, 0 bronze", warns: true)
  serve_rich_game(tab)
  expect_menu(tab, "3 of 54 stars, 1 gold, 0 silver, 0 bronze")
  expect tab.stored(:local, "records.unread") == text
}

test "the damage warning outlasts a reload, and giving up a gold, which isn't a result" {
  tab = open_shop(records: each(one_damaged, `{"bes`))
  choose(tab, "Batch 3")
  watch_master(tab)
  expect read_menu(tab).warns
  tab.reload()
  expect read_menu(tab).warns and tab.count(css(".till .given-up")) == 1
}

test "an open menu warns as soon as the saved text is damaged, and stops if it's put right" {
  sound = one_damaged.replace(impossible, "")
  tab = open_shop(records: sound)
  tab.click("Menu")
  tab.store(:local, "records", each(one_damaged, `{"bes`))
  expect tab.is_visible(damage_warning)
  tab.store(:local, "records", sound)
  expect not tab.is_visible(damage_warning)
}

test "the damage warning outlasts a result that couldn't be saved over the damaged text" {
  tab = open_shop(records: one_damaged)
  tab.set_storage_full(true)
  cook(tab, first_master[..1])
  tab.click("Start over")
  expect_menu(tab, "6 of 54 stars, 1 gold, 0 silver, 0 bronze", warns: true)
}

// The last three leave a text that isn't JSON.
type Fault = no_such_batch | wrong_value | wrong_shape | null | stray_byte | lost_start | lost_end

fn damaged(entry: Str, fault: Fault) -> Text {
  match fault {
    :no_such_batch => entry.replace(`"numbered":`, `"numbered":10`)
    :wrong_value => entry.replace(`"stars":`, `"stars":1`).replace(`"numbered":1`, `"daily":1`)
    :wrong_shape => `"{}"`
    :null => "null"
    :stray_byte => entry.replace("}", "?}")
    :lost_start => entry[3..]
    :lost_end => entry[..entry.size - 3]
  }
}

data Result { stars: Earned, cents: u16, rosette: Rosette?, fault: Fault? }
type Earned = Int where 1 <= it <= 3
type Results = List<Result> where it.size <= 6
type GivenUp = List<Fault?> where it.size <= 4

// The results are for batches 2 and up, and the given-up golds for batches 10 and up.
test "whichever saved entries are damaged, and however, just those are ignored" (
  results: Results,
  given_up: GivenUp,
  is_cut_short: Bool,
) {
  set_time_limit(120s)
  var sound = Records {}, bests = List<Text>(), golds = List<Text>()
  for i, Result { stars, cents, rosette, fault } in results {
    best = Best { stars, cents, rosette }
    entry = "[\{\"numbered\":{i + 2}},{json.encode(best)}]"
    bests.push(fault.map(it => damaged(entry, it)) else entry)
    if fault is none { sound.bests[:numbered(i + 2)] = best }
  }

  for i, fault in given_up {
    entry = "\{\"numbered\":{i + 10}}"
    golds.push(fault.map(it => damaged(entry, it)) else entry)
    if fault is none { _ = sound.given_up.add(:numbered(i + 10)) }
  }

  // What's cut short was batch 18, and mustn't be taken for batch 1.
  if is_cut_short { golds.push(`{"numbered":1`) }
  ending = if is_cut_short { "" } else { "]}" }
  tab = open_shop(
    records: "\{\"bests\":[{bests.join(",")}],\"given_up\":[{golds.join(",")}{ending}"
  )

  Menu { tally, warns, .. } = read_menu(tab)
  expect tally.starts_with("{sound.bests.values().sum(it => it.stars)} of 54 stars")
  expect warns == (sound.bests.size < bests.size or sound.given_up.size < golds.size)

  cook(tab, first_master[..1])
  tab.click("Start over")
  sound.bests[:numbered(1)] = Best { stars: 1, cents: 215 }
  expect json.try_decode<Records>(tab.stored(:local, "records") else "") == sound
}

test "a result that's damaged in one of its two places is taken from the other, with a warning" {
  sound = one_damaged.replace(`"stars":4`, `"stars":1`)
  tab = open_shop(records: sound)
  if each(true, false) {
    tab.store(:local, "records", each(one_damaged, `{"bes`))
  } else {
    tab.store_file("records", each(one_damaged, `{"bes`).bytes)
  }

  tab.reload()
  expect_menu(tab, "6 of 54 stars, 1 gold, 0 silver, 0 bronze", warns: true)
  cook(tab, first_master[..1])
  tab.click("Start over")
  tab.reload()
  expect_menu(tab, "7 of 54 stars, 1 gold, 0 silver, 0 bronze")
}

test "after a crash, a damaged entry in the backup costs no other entry" {
  tab = open_shop()
  tab.store_file("records", one_damaged.bytes)
  tab.reload()
  expect_menu(tab, "5 of 54 stars, 1 gold, 0 silver, 0 bronze", warns: true)
  expect tab.count(css(".till .given-up")) == 1
}
