import test_tabs { BrowserTab, css, open_tab, wait }
import ./playing { choose, flip, gauges, goals, open_shop, status, till, tops, word_tags }

with test_tabs

fn sell_buttons(tab: BrowserTab) -> List<Text> { tab.texts(css(".tag")) }

test "a new batch has its orders up and nothing in the till" {
  tab = open_tab("/")
  expect tab.texts(css(".ticket")) == ["Featured +$1.00 GLAZED", "Side +25¢ LAMB"]
  expect sell_buttons(tab) == [] and till(tab) == ["Tips for even frying 0¢", "Total 0¢"]
  expect goals(tab)
    == ["☆ Sell GLAZED", "☆ Sell the side orders (0/1)", "☆ Fry every face golden (0/12)"]
}

test "each word that shows can be sold once, at the price on its tag" {
  tab = open_tab("/")
  flip(tab, 1, 4)
  wait(1s)
  expect sell_buttons(tab) == ["Sell all $2.15", "GLAZED $1.50", "GLAZE 35¢", "LAZE 20¢", "ZED 10¢"]
  expect tab.texts(css(".bracket text")) == ["GLAZED · $1.50"]
  expect tab.texts(css(".ticket.ready strong")) == ["GLAZED"]
  tab.click("Sell LAZE")
  tab.click("Sell GLAZED")
  expect sell_buttons(tab) == ["Sell all 45¢", "GLAZE 35¢", "ZED 10¢"] and tops(tab) == "GLAZED"
  expect till(tab) == ["LAZE 20¢", "GLAZED $1.50", "Tips for even frying 0¢", "Total $1.70"]
  expect tab.texts(css(".ticket.sold strong")) == ["GLAZED"] and goals(tab)[0] == "★ Sell GLAZED"

  flip(tab, 4, 5)
  expect sell_buttons(tab) == ["Sell all 75¢", "GLAM 20¢", "LAMB 45¢", "LAM 10¢"]

  // The bracket spans LAMB, on doughnuts 2 to 5, which go from 144 to 720.
  wait(1s)
  expect tab.attribute(css(".bracket path"), "d") == "M160 78q0-14 14-14H690q14 0 14 14"
  expect tab.texts(css(".ticket.ready strong")) == ["LAMB"]
  tab.click("Sell all")
  expect sell_buttons(tab) == [] and goals(tab)[1] == "★ Sell the side orders (1/1)"
  flip(tab, 4, 5)
  expect sell_buttons(tab) == ["Sell all 45¢", "GLAZE 35¢", "ZED 10¢"]
}

test "golden letters raise a word's price, and even frying earns tips" {
  tab = open_tab("/")
  flip(tab, 1, 4)
  for _ in 0..4 { flip(tab, 1, 6) }
  expect goals(tab)[2] == "☆ Fry every face golden (6/12)"
  expect sell_buttons(tab)[1] == "GLAZED $1.50"
  for _ in 0..2 { flip(tab, 1, 6) }
  expect goals(tab)[2] == "★ Fry every face golden (12/12)"
  tab.click("Sell GLAZED")
  expect till(tab) == ["GLAZED $1.80", "Tips for even frying $1.20", "Total $3.00"]
}

test "a word that shows twice has one tag, at the run that pays more" {
  tab = open_shop(pick: `{"daily":"2027-01-20"}`)
  for (first, last) in [(3, 5), (4, 6), (5, 5), (3, 6)] { flip(tab, first, last) }
  expect tops(tab) == "YETYET" and sell_buttons(tab) == ["Sell YET 15¢"]

  // The bracket spans doughnuts 4 to 6, which go from 432 to 864.
  wait(1s)
  expect tab.attribute(css(".bracket path"), "d") == "M448 78q0-14 14-14H834q14 0 14 14"
  tab.click("Sell YET")
  expect sell_buttons(tab) == []
    and till(tab) == ["YET 15¢", "Tips for even frying 0¢", "Total 15¢"]
}

test "a repeated word's better run leaves the other words' tags, and their order, alone" {
  tab = open_shop(pick: `{"daily":"2027-02-07"}`)
  for (first, last) in [(5, 5), (3, 6), (2, 4), (1, 5)] { flip(tab, first, last) }
  expect tops(tab) == "TARTAR"
  expect sell_buttons(tab) == ["Sell all 45¢", "TART 20¢", "TAR 15¢", "ART 10¢"]
}

test "Undo takes back the last flip, its browning, and what was sold after it" {
  tab = open_tab("/")
  expect tab.is_disabled("Undo") and tab.is_disabled("Start over")
  flip(tab, 1, 4)
  expect status(tab) == "GLAZED is up! Sell it."
  tab.click("Sell GLAZED")
  flip(tab, 4, 5)
  tab.click("Sell LAMB")
  tab.click("Undo")
  expect tops(tab) == "GLAZED" and gauges(tab) == "0/1 0/1 0/1 0/1 0/1 0/1"
  expect till(tab) == ["GLAZED $1.50", "Tips for even frying 0¢", "Total $1.50"]
  tab.click("Undo")
  expect tops(tab) == "BSRTED" and till(tab).last() == "Total 0¢" and tab.is_disabled("Undo")
}

test "a burn can be undone" {
  tab = open_tab("/")
  for _ in 0..5 { flip(tab, 1, 5) }
  expect status(tab) == "Careful! The next flip has to turn doughnut 6."
  flip(tab, 1, 5)
  expect status(tab) == "You've burnt doughnut 6! Undo that flip, or start over."
  tab.click("Undo")
  flip(tab, 6, 6)
  expect gauges(tab) == "2/4 2/4 2/4 2/4 2/4 5/1"
}

test "a half-chosen run is dropped by Cancel, and by starting over" {
  tab = open_tab("/")
  tab.click("Doughnut 6")
  expect status(tab) == "Pick the other end, or this one again to flip it alone."
  tab.click("Cancel")
  flip(tab, 1, 4)
  expect tops(tab) == "GLAZED"
  tab.click("Doughnut 6")
  tab.click("Start over")
  expect tops(tab) == "BSRTED" and gauges(tab) == "0/0 0/0 0/0 0/0 0/0 0/0"
  flip(tab, 1, 4)
  expect tops(tab) == "GLAZED"
}

test "an added word sells once, until Undo takes the sale back" {
  tab = open_shop(pick: `{"numbered":3}`)
  flip(tab, 4, 5)
  flip(tab, 1, 4)
  expect tops(tab) == "TTTADS" and word_tags(tab) == ["TAD 10¢", "ADS 10¢"]
  tab.click("Sell ADS")
  flip(tab, 1, 1)
  expect tops(tab) == "NTTADS" and word_tags(tab) == ["Sell TAD 10¢"]
  for _ in 0..2 { tab.click("Undo") }
  flip(tab, 1, 4)
  expect word_tags(tab) == ["TAD 10¢", "ADS 10¢"]
}

test "the added word ALMOST has a tag, and SOT, which isn't built in, has none" {
  tab = open_shop(pick: `{"numbered":14}`)
  for (first, last) in [(1, 2), (3, 6), (1, 3), (1, 4), (4, 5)] { flip(tab, first, last) }
  expect word_tags(tab) == ["ALMOST 55¢", "MOST 25¢"]
  choose(tab, "Batch 1")
  flip(tab, 3, 6)
  flip(tab, 4, 5)
  expect tops(tab) == "BSOTEL" and word_tags(tab) == []
}
