import test_tabs { css, open_tab, wait }
import ./playing { flip, gauges, tops, undersides }

with test_tabs

test "a flip reverses the run, shows its hidden faces, and browns what's in the oil" {
  tab = open_tab("/")
  expect tops(tab) == "BSRTED" and undersides(tab) == "ZALGMO"
  expect gauges(tab) == "0/0 0/0 0/0 0/0 0/0 0/0"
  flip(tab, 1, 4)
  expect tops(tab) == "GLAZED" and undersides(tab) == "TRSBMO"
  flip(tab, 5, 4)
  expect tops(tab) == "GLAMBD" and undersides(tab) == "TRSEZO"
  expect gauges(tab) == "0/2 0/2 0/2 1/1 1/1 0/2"
  expect tab.attribute("Doughnut 1", "aria-description")
    == "G at shade 0 on top, and T at shade 2 in the oil"
  expect tab.count(css(".channel .under .shade-2")) == 0
  wait(1s)
  expect tab.count(css(".channel .under .shade-2")) == 4
  expect tab.count(css(".channel .top .shade-1")) == 2
}

test "repeating a flip restores the order and the faces, but not the browning" {
  tab = open_tab("/")
  flip(tab, 2, 5)
  flip(tab, 2, 5)
  expect tops(tab) == "BSRTED" and undersides(tab) == "ZALGMO"
  expect gauges(tab) == "0/2 1/1 1/1 1/1 1/1 0/2"
}

test "the cooking stops when a face burns" {
  tab = open_tab("/")
  for _ in 0..5 { flip(tab, 1, 5) }
  expect tab.is_enabled("Doughnut 1") and tab.count(css(".cracks")) == 0
  flip(tab, 1, 5)
  wait(1s)
  expect tab.is_disabled("Doughnut 1") and tab.count(css(".cracks")) == 1
}

test "the batch is still in the oil after a reload" {
  tab = open_tab("/")
  flip(tab, 1, 4)
  tab.reload()
  expect tops(tab) == "GLAZED" and gauges(tab) == "0/1 0/1 0/1 0/1 0/1 0/1"
}

test "a flip that's made while another is in the air isn't lost" {
  tab = open_tab("/")
  flip(tab, 1, 4)
  wait(200ms)
  expect tab.count(css(".in-air")) == 4
  flip(tab, 4, 5)
  expect tab.count(css(".in-air")) == 2
  wait(1s)
  expect tab.count(css(".in-air")) == 0 and tops(tab) == "GLAMBD"
}

test "with reduced motion, a flip lands at once, with its undersides browned" {
  tab = open_tab("/")
  tab.set_reduced_motion(true)
  flip(tab, 1, 4)
  expect tab.count(css(".in-air")) == 0 and tops(tab) == "GLAZED"
  expect tab.count(css(".channel .under .shade-1")) == 6
}

test "a newcomer is shown the first drag, until it's made" {
  tab = open_tab("/")
  expect tab.texts(css(".nudge text")) == ["Drag across these 4"]
  flip(tab, 1, 4)
  expect tab.count(css(".nudge")) == 0
  tab.click("Serve")
  tab.click("Try again")
  expect tab.count(css(".nudge")) == 0
}

test "the till counts the flips, and smoke rises from just the doughnut that burnt" {
  tab = open_tab("/")
  flip(tab, 1, 5)
  expect tab.texts(css(".flips")) == ["1 flip, of 10 at most"]
  for _ in 0..5 { flip(tab, 1, 5) }
  wait(1s)
  expect tab.texts(css(".flips")) == ["Burnt on flip 6"]
  expect tab.count(css(".smoke")) == 6 and tab.count(css(`.smoke[cx="737"]`)) == 1
}
