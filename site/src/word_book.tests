import test_tabs { css, open_tab }
import ./playing { flip }

with test_tabs

// Batch 1's doughnuts are B/Z, S/A, R/L, T/G, E/M and D/O.
test "the book lists what the doughnuts can spell, and ticks what's been sold" {
  tab = open_tab("/")
  flip(tab, 1, 4)
  tab.click("Sell LAZE")
  tab.click("Words")
  listed = tab.texts(css("dialog li"))
  expect tab.texts(css("dialog mark")) == ["LAZE ✓"]
  expect listed[..2] == ["GLAZED", "GRAZED"]
  expect listed.has("BREAD") and listed.has("LAMB") and listed.has("TOM")
  expect not listed.has("LAMBS") and not listed.has("MEAT") and not listed.has("DOG")
  expect tab.has_text(css("dialog p"), "can spell {listed.size} of the 5,823 built-in words")
}
