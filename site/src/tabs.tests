// Two tabs share one game, and a tab that's behind only catches up.
import test_tabs { BrowserTab, css, open_tab, role, wait }
import ./playing { flip, gauges, open_shop, read_menu, status, till, tops }

with test_tabs

test "two tabs cook the same batch" {
  first = open_tab("/")
  second = open_tab("/")
  second.click("Doughnut 6")
  flip(first, 1, 4)
  wait(1s)
  expect tops(second) == "GLAZED" and status(second) == "GLAZED is up! Sell it."
  first.click("Sell GLAZED")
  wait(1s)
  second.click("Sell all")
  wait(1s)
  expect till(first) == till(second) and till(first).last() == "Total $2.15"
}

// This tab hasn't heard of the other's flip, so its own is never made.
test "one Undo takes back a burn, even if two tabs flipped at the same moment" {
  tab = open_tab("/")
  for _ in 0..5 { flip(tab, 1, 5) }
  before = (tops(tab), gauges(tab))
  theirs = List.filled(6, `{"flip":{"first":0,"last":4}}`)
  tab.store(:local, "session", "\{\"steps\":[{theirs.join(",")}]}", is_heard: false)
  flip(tab, 6, 6)
  expect status(tab) == "You've burnt doughnut 6! Undo that flip, or start over."
  tab.click("Undo")
  expect (tops(tab), gauges(tab)) == before
}

test "Undo in a tab that's behind doesn't take back a flip of another batch" {
  tab = open_tab("/")
  flip(tab, 1, 4)
  theirs = `{"pick":{"numbered":2},"steps":[{"flip":{"first":1,"last":4}},{"sell":"SUGARY"}]}`
  tab.store(:local, "session", theirs, is_heard: false)
  tab.click("Undo")
  tab.reload()
  expect tops(tab) == "SUGARY" and till(tab).last() == "Total $1.50"
}

test "a tab that's behind catches up in place of serving, and then plays on" {
  tab = open_tab("/")
  flip(tab, 1, 4)
  if each(false, true) { tab.click("Sell all") }
  tab.store(:local, "session", `{"pick":{"numbered":2},"steps":[]}`, is_heard: false)
  tab.click("Serve")
  expect tops(tab) == "SESPEY" and tab.count(css("dialog")) == 0
  expect tab.stored(:local, "records") is none
  flip(tab, 2, 5)
  expect tops(tab) == "SUGARY"
}

// The other tab has pressed Undo and flipped 2 to 3, so both games are one step long.
test "a tab that's behind only catches up with a different game of the same length" {
  behind = open_shop()
  flip(behind, 1, 4)
  behind.store(:local, "session", `{"steps":[{"flip":{"first":1,"last":2}}]}`, is_heard: false)
  other = open_tab("/")
  expect tops(behind) == "GLAZED" and tops(other) == "BLATED"
  if each(true, false) { flip(behind, 5, 6) } else { behind.click("Start over") }
  wait(1s)
  for tab in [behind, other] {
    expect tops(tab) == "BLATED" and tab.is_visible("1 flip, of 10 at most")
  }

  expect read_menu(behind).batches[0] == "GLAZED ☆ ☆ ☆ Batch 1"
  expect behind.stored(:local, "records") is none
}

test "no button changes a game that its tab hasn't shown, or records the one that it has" {
  set_time_limit(5m)
  first_click = each("", "Doughnut 1", "Menu", "Serve")
  theirs = each(
    `{"pick":{"numbered":2},"steps":[{"flip":{"first":0,"last":3}}]}`,
    `{"pick":{"numbered":1},"steps":[{"flip":{"first":0,"last":3}},{"flip":{"first":3,"last":4}}]}`,
    `{"pick":{"numbered":1},"steps":[]}`,
    `{"pick":{"numbered":1},"steps":[{"flip":{"first":1,"last":2}}]}`,
    `{"pick":{"numbered":1},"steps":[{"flip":{"first":0,"last":3}},{"sell":"ZED"}]}`,
  )

  tab = open_shop()
  go_back_to_glazed(tab, first_click)
  within = if first_click is "Menu" | "Serve" { "dialog" } else { "main" }
  buttons = "{within} button:enabled"
  labels = tab.texts(css(buttons))
  records = tab.stored(:local, "records")
  expect labels.size >= 4
  for label in labels {
    tab.store(:local, "session", theirs, is_heard: false)
    tab.click(css(buttons, text: label))
    expect (label, tab.stored(:local, "session")) == (label, some(Text(theirs)))
    expect (label, tab.stored(:local, "records")) == (label, records)
    go_back_to_glazed(tab, first_click)
  }
}

// Closes whatever is open, goes to batch 1 after its first flip, and then clicks a button, if any.
fn go_back_to_glazed(tab: BrowserTab, then_click: Str) {
  if tab.count(role(:button, "Return to my batch")) > 0 { tab.click("Return to my batch") }
  tab.press("escape")
  tab.store(:local, "session", `{"steps":[{"flip":{"first":0,"last":3}}]}`)
  expect tops(tab) == "GLAZED"
  if not then_click.is_empty() { tab.click(then_click) }
}

test "a receipt closes when another tab changes its batch" {
  first = open_tab("/")
  second = open_tab("/")
  flip(first, 1, 4)
  first.click("Serve")
  wait(1s)
  expect first.count(css("dialog")) == 1
  second.click("Start over")
  wait(1s)
  expect first.count(css("dialog")) == 0
}
