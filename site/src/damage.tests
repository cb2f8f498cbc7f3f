// Saved results that can't all be read.
import test_tabs { BrowserTab, css, open_blank_tab }
import ./playing { choices, choose, cook, first_master, open_muted }

with test_tabs

const warning = "Some saved results couldn't be read."

fn open_with_records(text: Str) -> BrowserTab {
  tab = open_blank_tab()
  tab.store(:local, "muted", "true")
  tab.store(:local, "records", text)
  tab.visit("/")
  tab
}

// The menu's count of stars and rosettes, and whether it warns.
fn summary(tab: BrowserTab) -> (Text, Bool) {
  tab.click("Menu")
  tally = tab.texts(css(".tally, .rosette-tally li")).join(", ")
  warns = tab.has_text(css("dialog"), warning)
  tab.click("Close")
  (tally, warns)
}

fn serve_rich_game(tab: BrowserTab) {
  cook(tab, first_master)
  tab.click("Serve")
  tab.reload()
}

const impossible = `[{"numbered":4},{"stars":4,"cents":500}],`

const one_damaged = `{"bests":[[{"numbered":2},{"stars":3,"cents":940,"rosette":"gold"}],`
  + impossible
  + `[{"numbered":5},{"stars":2,"cents":300}]],"given_up":[{"numbered":1}]}`

test "one impossible result is ignored, and the rest outlast the next save" {
  tab = open_with_records(one_damaged)
  expect summary(tab) == ("5 of 54 stars, 1 gold, 0 silver, 0 bronze", true)
  tab.click("Menu")
  expect choices(tab)[3] == "BATTER ☆ ☆ ☆ Batch 4"
  tab.click("Close")
  serve_rich_game(tab)
  expect summary(tab) == ("8 of 54 stars, 1 gold, 1 silver, 0 bronze", false)
}

test "the batch whose result was damaged records its next as usual" {
  tab = open_with_records(one_damaged)
  choose(tab, "Batch 4")
  cook(tab, [(3, 3), (2, 5)])
  tab.click("Serve")
  tab.reload()
  tab.click("Menu")
  expect choices(tab)[3] == "BATTER ★ ★ ☆ Best $2.15"
}

test "there's no warning when all can be read, or nothing is saved" {
  expect summary(open_muted()) == ("0 of 54 stars, 0 gold, 0 silver, 0 bronze", false)
  tab = open_with_records(one_damaged.replace(impossible, ""))
  expect summary(tab) == ("5 of 54 stars, 1 gold, 0 silver, 0 bronze", false)
}

test "if nothing can be read, the page warns, starts afresh and keeps the old text" {
  text = each(`{"bes`, `{"bests":[[{"numbered":4},{"stars":4}]]}`)
  tab = open_with_records(text)
  expect summary(tab) == ("0 of 54 stars, 0 gold, 0 silver, 0 bronze", true)
  serve_rich_game(tab)
  expect summary(tab) == ("3 of 54 stars, 1 gold, 0 silver, 0 bronze", false)
  expect tab.stored(:local, "records.unread") == text
}

test "the warning outlasts a reload, and giving up a gold, which isn't a result" {
  tab = open_with_records(each(one_damaged, `{"bes`))
  choose(tab, "Batch 3")
  tab.click("Watch the master")
  tab.click("Watch, and give up gold")
  expect summary(tab).1
  tab.reload()
  expect summary(tab).1 and tab.count(css(".till .given-up")) == 1
}
