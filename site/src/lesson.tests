import test_tabs { css, open_tab, wait }
import ./playing { first_recipe, flip, gauges, goals, status, till, tops }

with test_tabs

test "the chef's recipe makes every order without burning, a flip at a time" {
  tab = open_tab("/")
  tab.click("Watch the chef")
  expect status(tab) == "Move 1 of 8: the chef flips 1 to 4." and tab.is_disabled("Back")
  expect tab.texts(css(".preview .moved")) == ["G", "L", "A", "Z"]
  for i, (first, last) in first_recipe {
    expect status(tab) == "Move {i + 1} of 8: the chef flips {first} to {last}."
    tab.click("Next flip")
  }

  expect status(tab) == "That's three stars and $4.75, with nothing burnt."
  expect gauges(tab) == "4/4 4/4 3/5 4/4 4/4 4/4" and till(tab).last() == "Total $4.75"
  expect goals(tab).all(goal => goal.starts_with("★")) and tab.is_disabled("Next flip")
  for _ in 0..7 { tab.click("Back") }
  expect tops(tab) == "GLAZED"
}

test "watching the chef leaves the player's own batch and records alone" {
  tab = open_tab("/")
  flip(tab, 6, 6)
  tab.click("Doughnut 2")
  tab.click("Watch the chef")
  expect tops(tab) == "BSRTED" and tab.is_disabled("Doughnut 1")
  tab.click("Next flip")
  for _ in 0..2 { tab.click(css(".channel")) }
  tab.click("Return to my batch")
  wait(1s)
  expect tops(tab) == "BSRTEO" and till(tab).last() == "Total 0¢"
  expect tab.count(css(".preview")) == 0 and tab.stored(:local, "records") is none
}

test "opening another batch ends the lesson" {
  tab = open_tab("/")
  tab.click("Watch the chef")
  tab.click("Next flip")
  tab.click("Menu")
  tab.click("Batch 2")
  expect tops(tab) == "SESPEY" and tab.is_enabled("Doughnut 1")
}
