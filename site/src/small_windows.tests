// The shop and its dialogs on a phone, and on a small laptop.
import test_tabs { css, open_tab, wait }
import ./playing { cook, first_master, flip, open_shop }

with test_tabs

test "the busiest batch and each dialog fit a small phone" {
  tab = open_tab("/")
  tab.resize(340, 700)
  tab.click("Menu")
  expect not tab.overflows_horizontally(css("dialog"))
  tab.click("Batch 18")
  flip(tab, 1, 1)
  wait(1s)
  expect not tab.overflows_horizontally(css("html"))
  for button in ["Words", "How to play", "Serve"] {
    tab.click(button)
    wait(1s)
    expect not tab.overflows_horizontally(css("dialog"))
    tab.click("Close")
  }
}

test "the question, the master's recipe and the rosettes fit a small phone" {
  set_time_limit(120s)
  tab = open_shop()
  tab.resize(340, 700)
  tab.click("Watch the master")
  question = tab.bounding_box(css("dialog"))
  expect question.x >= 0.0 and question.x + question.width <= 340.0
  expect not tab.overflows_horizontally(css("dialog"))
  tab.click("Watch, and give up gold")
  expect not tab.overflows_horizontally(css("html"))
  tab.click("Return to my batch")
  cook(tab, first_master)
  for button in ["Serve", "Menu"] {
    tab.click(button)
    wait(1s)
    expect tab.has_text(css("dialog"), "Silver") and not tab.overflows_horizontally(css("dialog"))
    tab.click("Close")
  }
}

test "the controls are in the window on a small laptop" {
  tab = open_tab("/")
  tab.resize(1366, 660)
  tab.click("Menu")
  tab.click("Batch 18")
  expect not tab.overflows_horizontally(css(".kitchen"))
  controls = tab.bounding_box(css(".controls"))
  expect controls.y + controls.height <= 660.0
}
