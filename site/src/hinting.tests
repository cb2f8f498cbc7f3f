// How a hint is shown, and when it goes.
import test_tabs { css, open_tab }
import ./playing { choose, flip, open_shop, status, tops }

with test_tabs

test "a hint shows its flip without making it, and goes when the row changes" {
  tab = open_tab("/")
  tab.click("Doughnut 6")
  tab.click("Hint")
  expect status(tab) == "GLAZED is 1 flip away. Flip 1 to 4."
  expect tab.texts(css(".preview .moved")) == ["G", "L", "A", "Z"] and tops(tab) == "BSRTED"
  flip(tab, 1, 4)
  expect status(tab) == "GLAZED is up! Sell it." and tab.count(css(".preview")) == 0
  tab.click("Hint")
  expect status(tab) == "Sell GLAZED before you flip."
}

test "a hint doesn't carry over to another game with as many flips" {
  tab = open_shop()
  flip(tab, 1, 4)
  tab.click("Sell all")
  tab.click("Hint")
  expect status(tab) == "LAMB is 1 flip away. Flip 4 to 5."
  tab.click("Undo")
  flip(tab, 2, 3)
  expect status(tab) == "Work toward GLAZED, and keep both sides browning."
  tab.click("Start over")
  tab.click("Hint")
  expect status(tab) == "GLAZED is 1 flip away. Flip 1 to 4."
  choose(tab, "Batch 2")
  expect status(tab) == "Drag across a run, or pick its two ends. Fry SUGARY!"
  expect tab.count(css(".preview")) == 0
}

test "a hint goes when a word is sold" {
  tab = open_shop()
  flip(tab, 1, 4)
  tab.click("Hint")
  expect status(tab) == "Sell GLAZED before you flip."
  tab.click("Sell GLAZED")
  expect status(tab) == "Work toward LAMB, and keep both sides browning."
}

test "a hint goes after the side orders when the batch can no longer be all golden" {
  tab = open_shop()
  choose(tab, "Batch 6")
  for (first, last) in [(4, 5), (5, 5), (6, 6), (2, 3), (5, 5), (1, 5)] {
    flip(tab, first, last)
    tab.press("s")
  }

  expect tops(tab) == "ETOFSE" and tab.texts(css(".goals .met")) == ["★ Sell COFFEE"]
  tab.click("Hint")
  expect status(tab) == "TINS is 1 flip away. Flip 3 to 4."
  flip(tab, 3, 4)
  tab.click("Sell TINS")
  tab.click("Serve")
  expect tab.name_of(css(".verdict .stars")) == "2 of 3 stars"
}
