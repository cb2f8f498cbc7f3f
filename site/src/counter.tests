import test_tabs { BrowserTab, css, open_tab, wait }
import ./playing { flip, goals, till, tops }

with test_tabs

fn tags(tab: BrowserTab) -> List<Text> { tab.texts(css(".tag")) }

test "a new batch has its orders up and nothing in the till" {
  tab = open_tab("/")
  expect tab.texts(css(".ticket")) == ["Featured +$1.00 GLAZED", "Side +25¢ LAMB"]
  expect tags(tab) == [] and till(tab) == ["Tips for even frying 0¢", "Total 0¢"]
  expect goals(tab)
    == ["☆ Sell GLAZED", "☆ Sell the side orders (0/1)", "☆ Fry every face golden (0/12)"]
}

test "each word that shows can be sold once, at the price on its tag" {
  tab = open_tab("/")
  flip(tab, 1, 4)
  wait(1s)
  expect tags(tab) == ["Sell all $2.15", "GLAZED $1.50", "GLAZE 35¢", "LAZE 20¢", "ZED 10¢"]
  expect tab.texts(css(".bracket text")) == ["GLAZED · $1.50"]
  tab.click("Sell LAZE")
  tab.click("Sell GLAZED")
  expect tags(tab) == ["Sell all 45¢", "GLAZE 35¢", "ZED 10¢"] and tops(tab) == "GLAZED"
  expect till(tab) == ["LAZE 20¢", "GLAZED $1.50", "Tips for even frying 0¢", "Total $1.70"]
  expect tab.texts(css(".ticket.sold strong")) == ["GLAZED"] and goals(tab)[0] == "★ Sell GLAZED"

  flip(tab, 4, 5)
  expect tags(tab) == ["Sell all 75¢", "GLAM 20¢", "LAMB 45¢", "LAM 10¢"]
  tab.click("Sell all")
  expect tags(tab) == [] and goals(tab)[1] == "★ Sell the side orders (1/1)"
  flip(tab, 4, 5)
  expect tags(tab) == ["Sell all 45¢", "GLAZE 35¢", "ZED 10¢"]
}

test "golden letters raise a word's price, and even frying earns tips" {
  tab = open_tab("/")
  flip(tab, 1, 4)
  for _ in 0..4 { flip(tab, 1, 6) }
  expect goals(tab)[2] == "☆ Fry every face golden (6/12)"
  expect tags(tab)[1] == "GLAZED $1.50"
  for _ in 0..2 { flip(tab, 1, 6) }
  expect goals(tab)[2] == "★ Fry every face golden (12/12)"
  tab.click("Sell GLAZED")
  expect till(tab) == ["GLAZED $1.80", "Tips for even frying $1.20", "Total $3.00"]
}
