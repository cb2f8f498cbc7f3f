// What How to play says.
import test_tabs { css }
import ./playing { open_shop }

with test_tabs

test "How to play says that leaving a batch keeps its stars" {
  tab = open_shop()
  tab.click("How to play")
  expect tab.has_text(css("dialog"), "Leaving a batch keeps its stars")
}

test "How to play explains the rosettes, and what watching costs" {
  tab = open_shop()
  tab.click("How to play")
  expect tab.texts(css("dialog .rosettes li")) == [
    "Bronze: more than the chef's.",
    "Silver: at least halfway from the chef's to the master baker's.",
    "Gold: at least the master's.",
  ]
  expect tab.has_text(css("dialog"), "Watching the master gives up that batch's gold")
}
