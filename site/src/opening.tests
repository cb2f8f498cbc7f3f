// Batches that open with a word showing.
import test_tabs { css, wait }
import ./playing {
  award, cook, goals, open_shop, rosette_marks, status, till, tops, watch_master, word_tags,
}

with test_tabs

// This surprise opens as SIMSTR.
const simstr = `{"surprise":100046022}`

const simstr_master: List<(Int, Int)> = [
  (3, 6), (3, 5), (1, 1), (6, 6), (1, 5), (2, 2), (2, 3), (1, 5), (2, 6), (3, 4),
]

test "an opening word doesn't hold the master back" {
  (pick, marks) = each(
    (simstr, "Bronze $6.10, Silver $7.20, Gold $8.30"),
    (`{"surprise":100367243}`, "Bronze $7.30, Silver $7.95, Gold $8.65"),
    (`{"daily":"2027-07-29"}`, "Bronze $4.65, Silver $5.40, Gold $6.15"),
  )

  tab = open_shop(pick: pick)
  wait(2s)
  expect rosette_marks(tab).join(", ") == marks
}

test "both recipes name the opening words before their first flip, and have sold them" {
  set_time_limit(120s)
  (pick, named, sales) = each((simstr, "SIM", 1), (`{"daily":"2030-04-23"}`, "RAD and ADS", 2))

  tab = open_shop(pick: pick)
  if each(true, false) { tab.click("Watch the chef") } else { watch_master(tab) }
  opening = status(tab)
  expect opening.starts_with("Sell {named} first, and then sell all after each flip. Move 1 of ")
  expect tab.count(css(".sales div")) == sales
  tab.click("Next flip")
  expect status(tab).starts_with("Move 2 of ")
  tab.click("Back")
  expect status(tab) == opening
}

test "on a batch that opens with a word, the master shows the flips that take gold's takings" {
  tab = open_shop(pick: simstr)
  watch_master(tab)
  expect tab.texts(css(".marks div")) == ["The chef takes $6.05"]
  for (first, last) in simstr_master {
    named = if first == last { "{first}" } else { "{first} to {last}" }
    expect status(tab).ends_with("the master flips {named}.")
    tab.click("Next flip")
  }

  expect status(tab) == "That's three stars and $8.30, with nothing burnt."
}

test "the master's flips win gold with the opening sale, and fall short without it" {
  set_time_limit(120s)
  tab = open_shop(pick: simstr)
  expect tops(tab) == "SIMSTR"
  sells_first = each(true, false)
  if sells_first { tab.click("Sell SIM") }
  cook(tab, simstr_master)
  tab.click("Serve")
  expect award(tab)
    == if sells_first { ["Gold rosette"] } else { ["Silver rosette", "Gold needs 10¢ more."] }
  tab.click("Close")
  expect goals(tab).all(goal => goal.starts_with("★"))
  expect till(tab).last() == if sells_first { "Total $8.30" } else { "Total $8.20" }
}

// This special opens as SGOABS.
test "the master's recipe takes just gold's takings, once an opening word is sold" {
  set_time_limit(120s)
  tab = open_shop(pick: `{"daily":"2029-12-05"}`)
  expect word_tags(tab) == ["Sell ABS 10¢"] and tab.is_disabled("Start over")
  tab.click("Sell ABS")
  cook(tab, [(1, 5), (2, 4), (2, 2), (5, 6), (3, 4), (1, 2), (3, 4), (3, 3), (4, 6)])
  tab.click("Serve")
  expect award(tab) == ["Gold rosette"]
  tab.click("Close")
  expect till(tab).last() == "Total $9.95" and rosette_marks(tab)[2] == "Gold $9.95"
  tab.click("Watch the master")
  expect till(tab)[0] == "ABS 10¢"
  expect status(tab)
    == "Sell ABS first, and then sell all after each flip. Move 1 of 9: the master flips 1 to 5."
}
