import test_tabs { BrowserTab, css, open_tab, role, wait }
import ./playing { flip, gauges, open_shop, read_menu, status, till, tops }

with test_tabs

test "two tabs cook the same batch" {
  first = open_tab("/")
  second = open_tab("/")
  second.click("Doughnut 6")
  flip(first, 1, 4)
  wait(1s)
  expect tops(second) == "GLAZED" and status(second) == "GLAZED is up! Sell it."
  first.click("Sell GLAZED")
  wait(1s)
  second.click("Sell all")
  wait(1s)
  expect till(first) == till(second) and till(first).last() == "Total $2.15"
}

// This tab hasn't heard of the other's flip, so its own is never made.
test "one Undo takes back a burn, even if two tabs flipped at the same moment" {
  tab = open_tab("/")
  for _ in 0..5 { flip(tab, 1, 5) }
  before = (tops(tab), gauges(tab))
  theirs = List.filled(6, `{"flip":{"first":0,"last":4}}`)
  tab.store(:local, "session", "\{\"steps\":[{theirs.join(",")}]}", is_heard: false)
  flip(tab, 6, 6)
  expect status(tab) == "You've burnt doughnut 6! Undo that flip, or start over."
  tab.click("Undo")
  expect (tops(tab), gauges(tab)) == before
}

test "Undo in a tab that's behind doesn't take back a flip of another batch" {
  tab = open_tab("/")
  flip(tab, 1, 4)
  theirs = `{"pick":{"numbered":2},"steps":[{"flip":{"first":1,"last":4}},{"sell":"SUGARY"}]}`
  tab.store(:local, "session", theirs, is_heard: false)
  tab.click("Undo")
  tab.reload()
  expect tops(tab) == "SUGARY" and till(tab).last() == "Total $1.50"
}

test "a tab that's behind catches up in place of serving, and then plays on" {
  tab = open_tab("/")
  flip(tab, 1, 4)
  if each(false, true) { tab.click("Sell all") }
  tab.store(:local, "session", `{"pick":{"numbered":2},"steps":[]}`, is_heard: false)
  tab.click("Serve")
  expect tops(tab) == "SESPEY" and tab.count(css("dialog")) == 0
  expect tab.stored(:local, "records") is none
  flip(tab, 2, 5)
  expect tops(tab) == "SUGARY"
}

// The other tab has pressed Undo and flipped 2 to 3, so both games are one step long.
test "a tab that's behind only catches up with a different game of the same length" {
  behind = open_shop()
  flip(behind, 1, 4)
  behind.store(:local, "session", `{"steps":[{"flip":{"first":1,"last":2}}]}`, is_heard: false)
  other = open_tab("/")
  expect tops(behind) == "GLAZED" and tops(other) == "BLATED"
  if each(true, false) { flip(behind, 5, 6) } else { behind.click("Start over") }
  wait(1s)
  for tab in [behind, other] {
    expect tops(tab) == "BLATED" and tab.is_visible("1 flip, of 10 at most")
  }

  expect read_menu(behind).batches[0] == "GLAZED ☆ ☆ ☆ Batch 1"
  expect behind.stored(:local, "records") is none
}

test "no button changes a game that its tab hasn't shown, or records the one that it has" {
  set_time_limit(5m)
  first_click = each("", "Doughnut 1", "Menu", "Serve")
  theirs = each(
    `{"pick":{"numbered":2},"steps":[{"flip":{"first":0,"last":3}}]}`,
    `{"pick":{"numbered":1},"steps":[{"flip":{"first":0,"last":3}},{"flip":{"first":3,"last":4}}]}`,
    `{"pick":{"numbered":1},"steps":[]}`,
    `{"pick":{"numbered":1},"steps":[{"flip":{"first":1,"last":2}}]}`,
    `{"pick":{"numbered":1},"steps":[{"flip":{"first":0,"last":3}},{"sell":"ZED"}]}`,
  )

  tab = open_shop()
  go_back_to_glazed(tab, first_click)
  within = if first_click is "Menu" | "Serve" { "dialog" } else { "main" }
  buttons = "{within} button:enabled"
  labels = tab.texts(css(buttons))
  records = tab.stored(:local, "records")
  expect labels.size >= 4
  for label in labels {
    tab.store(:local, "session", theirs, is_heard: false)
    tab.click(css(buttons, text: label))
    expect (label, tab.stored(:local, "session")) == (label, some(Text(theirs)))
    expect (label, tab.stored(:local, "records")) == (label, records)
    go_back_to_glazed(tab, first_click)
  }
}

// Closes whatever is open, goes to batch 1 after its first flip, and then clicks a button, if any.
fn go_back_to_glazed(tab: BrowserTab, then_click: Str) {
  if tab.count(role(:button, "Return to my batch")) > 0 { tab.click("Return to my batch") }
  tab.press("escape")
  tab.store(:local, "session", `{"steps":[{"flip":{"first":0,"last":3}}]}`)
  expect tops(tab) == "GLAZED"
  if not then_click.is_empty() { tab.click(then_click) }
}

test "a receipt closes when another tab changes its batch" {
  first = open_tab("/")
  second = open_tab("/")
  flip(first, 1, 4)
  first.click("Serve")
  wait(1s)
  expect first.count(css("dialog")) == 1
  second.click("Start over")
  wait(1s)
  expect first.count(css("dialog")) == 0
}

test "a saved game that can't be read gives way to the first batch" {
  saved = each("nonsense", `{"pick":{"numbered":19}}`, `{"steps":[{"flip":{"first":4,"last":1}}]}`)
  tab = open_shop(session: saved, has_sound: true)
  flip(tab, 1, 4)
  expect tops(tab) == "GLAZED"
}

test "a saved game can't sell what the rules wouldn't" {
  steps =
    `[{"sell":"LAMB"},{"flip":{"first":0,"last":3}},{"sell":"ZED"},{"sell":"ZED"},{"sell":"GLA"}]`
  tab = open_shop(session: "\{\"steps\":{steps}}")
  expect till(tab) == ["ZED 10¢", "Tips for even frying 0¢", "Total 10¢"]
}

// When these were saved, YET sold for 10¢.
test "a saved game's sale is priced at its better run, and a saved best stays as it was" {
  flips = [(2, 4), (3, 5), (4, 4), (2, 5)].map(((first, last)) => {
    "\{\"flip\":\{\"first\":{first},\"last\":{last}}}"
  })

  steps = (flips + [`{"sell":"YET"}`]).join(",")
  tab = open_shop(
    session: "\{\"pick\":\{\"daily\":\"2027-01-20\"},\"steps\":[{steps}]}",
    records: `{"bests":[[{"daily":"2027-01-20"},{"stars":1,"cents":160}]]}`,
  )

  expect till(tab) == ["YET 15¢", "Tips for even frying 0¢", "Total 15¢"]
  expect tab.texts(css(".marks div")) == ["The chef takes $5.45", "Your best $1.60"]
}

test "the game goes on when nothing can be saved" {
  tab = open_tab("/")
  tab.set_storage_full(true)
  flip(tab, 1, 4)
  flip(tab, 4, 5)
  expect tops(tab) == "GLAMBD" and gauges(tab) == "0/2 0/2 0/2 1/1 1/1 0/2"
  tab.click("Undo")
  tab.click("Serve")
  expect tab.texts(css("dialog h2")) == ["Order filled"]
  tab.click("Next batch")
  flip(tab, 2, 5)
  expect tops(tab) == "SUGARY"
}

// A button's label replaces its text, so a screen reader is told only that and its description.
fn expect_prices_spoken(tab: BrowserTab, buttons: Str) {
  var prices = 0
  for text in tab.texts(css(buttons)) {
    button = css(buttons, text: text)
    spoken = "{tab.name_of(button)} {tab.attribute(button, "aria-description") else ""}"
    for word in text.words() {
      if not word.starts_with("$") and not word.ends_with("¢") { continue }
      expect spoken.words().list().has(word)
      prices += 1
    }
  }

  expect prices > 0
}

test "every price that a button shows is told to a screen reader too" {
  tab = open_tab("/")
  flip(tab, 1, 4)
  expect_prices_spoken(tab, "main button")
  tab.click("Serve")
  tab.click("Close")
  tab.click("Menu")
  expect_prices_spoken(tab, "dialog button")
}

test "the busiest batch and each dialog fit a small phone" {
  tab = open_tab("/")
  tab.resize(340, 700)
  tab.click("Menu")
  expect not tab.overflows_horizontally(css("dialog"))
  tab.click("Batch 18")
  flip(tab, 1, 1)
  wait(1s)
  expect not tab.overflows_horizontally(css("html"))
  for button in ["Words", "How to play", "Serve"] {
    tab.click(button)
    wait(1s)
    expect not tab.overflows_horizontally(css("dialog"))
    tab.click("Close")
  }
}

test "the controls are in the window on a small laptop" {
  tab = open_tab("/")
  tab.resize(1366, 660)
  tab.click("Menu")
  tab.click("Batch 18")
  expect not tab.overflows_horizontally(css(".kitchen"))
  controls = tab.bounding_box(css(".controls"))
  expect controls.y + controls.height <= 660.0
}

test "random steps don't break the page" {
  set_time_limit(120s)
  open_tab("/").run_random_steps(80)
}
