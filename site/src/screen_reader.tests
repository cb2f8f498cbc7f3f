// What a screen reader is told of prices.
import test_tabs { BrowserTab, css, open_tab }
import ./playing { flip }

with test_tabs

test "a screen reader is told a tag's price" {
  tab = open_tab("/")
  flip(tab, 1, 4)
  expect tab.attribute("Sell GLAZED", "aria-description") == "$1.50"
}

// A button's label replaces its text, so a screen reader is told only that and its description.
fn expect_prices_spoken(tab: BrowserTab, buttons: Str) {
  var prices = 0
  for text in tab.texts(css(buttons)) {
    button = css(buttons, text: text)
    spoken = "{tab.name_of(button)} {tab.attribute(button, "aria-description") else ""}"
    for word in text.words() {
      if not word.starts_with("$") and not word.ends_with("¢") { continue }
      expect spoken.words().list().has(word)
      prices += 1
    }
  }

  expect prices > 0
}

test "every price that a button shows is told to a screen reader too" {
  tab = open_tab("/")
  flip(tab, 1, 4)
  expect_prices_spoken(tab, "main button")
  tab.click("Serve")
  tab.click("Close")
  tab.click("Menu")
  expect_prices_spoken(tab, "dialog button")
}
