import test_tabs { BrowserTab, css, open_tab }
import ./playing { flip, status, tops }

with test_tabs

const channel = ".channel"

fn x_of(number: Int) -> F64 { F64(number) * 144.0 - 72.0 }

fn point(tab: BrowserTab, number: Int, y: F64 = 150.0) {
  tab.point_at(css(channel), x_of(number), y)
}

fn press_on(tab: BrowserTab, number: Int) {
  point(tab, number)
  tab.pointer_down()
}

fn preview(tab: BrowserTab) -> Text { tab.texts(css(".preview text")).join("") }

test "a drag shows what it would do, and flips when it's let go" {
  tab = open_tab("/")
  press_on(tab, 4)
  point(tab, 2)
  expect preview(tab) == "BGLAED"
  expect tab.attribute(css(".blade"), "x") == "156"
    and tab.attribute(css(".blade"), "width") == "408"
  point(tab, 1)
  expect preview(tab) == "GLAZED" and tops(tab) == "BSRTED"
  tab.pointer_up()
  expect tops(tab) == "GLAZED" and preview(tab) == ""
}

test "two clicks choose the two ends, and two on one doughnut flip it alone" {
  tab = open_tab("/")
  for number in [1, 4, 5, 5] {
    press_on(tab, number)
    tab.pointer_up()
  }

  expect tops(tab) == "GLAZMD"
}

test "a drag flips the run that it crosses, whichever end was chosen before it" {
  set_time_limit(120s)
  (from, to, flipped) = each((1, 4, "GLAZED"), (5, 3, "BSMGLD"), (2, 3, "BLATED"))
  tab = open_tab("/")
  tab.set_reduced_motion(true)
  for chosen in 1..=6 {
    for is_by_key in [false, true] {
      if is_by_key {
        tab.press("{chosen}")
      } else {
        press_on(tab, chosen)
        tab.pointer_up()
      }

      press_on(tab, from)
      point(tab, to)
      expect preview(tab) == flipped
      tab.pointer_up()
      expect (chosen, tops(tab)) == (chosen, Text(flipped))
      tab.press("u")
    }
  }
}

test "a drag that comes back to its start flips nothing, and chooses that end afresh" {
  tab = open_tab("/")
  tab.click("Doughnut 6")
  press_on(tab, 1)
  point(tab, 2)
  point(tab, 1)
  tab.pointer_up()
  expect tops(tab) == "BSRTED" and tab.is_visible("0 flips, of 10 at most")
  expect status(tab) == "Pick the other end, or this one again to flip it alone."
  tab.click("Doughnut 4")
  expect tops(tab) == "GLAZED" and tab.is_visible("1 flip, of 10 at most")
}

test "a drag that runs off the side takes in the last doughnut" {
  tab = open_tab("/")
  press_on(tab, 5)
  point(tab, 7)
  tab.pointer_up()
  expect tops(tab) == "BSRTOM"
}

test "letting go far below the channel calls the flip off" {
  tab = open_tab("/")
  press_on(tab, 1)
  point(tab, 4, y: 480.0)
  tab.pointer_up()
  expect tops(tab) == "BSRTED" and preview(tab) == ""
}

test "a touch that's interrupted flips nothing, and the next one starts afresh" {
  tab = open_tab("/")
  tab.finger_down(css(channel), x_of(2), 150.0)
  tab.finger_move(css(channel), x_of(6), 150.0)
  tab.cancel_touch()
  expect tops(tab) == "BSRTED"
  flip(tab, 1, 4)
  expect tops(tab) == "GLAZED"
}

test "a second finger doesn't disturb the first" {
  tab = open_tab("/")
  tab.finger_down(css(channel), x_of(1), 150.0)
  tab.finger_move(css(channel), x_of(4), 150.0)
  tab.finger_down(css(channel), x_of(6), 150.0, finger: 2)
  tab.finger_move(css(channel), x_of(5), 150.0, finger: 2)
  tab.finger_up(finger: 2)
  expect tops(tab) == "BSRTED"
  tab.finger_up()
  expect tops(tab) == "GLAZED"
}

test "the preview warns of a flip that would burn something" {
  tab = open_tab("/")
  for _ in 0..5 { flip(tab, 1, 5) }
  tab.click("Doughnut 1")
  tab.hover("Doughnut 5")
  expect tab.count(css(".preview.burns")) == 1
  tab.hover("Doughnut 6")
  expect tab.count(css(".preview")) == 1 and tab.count(css(".preview.burns")) == 0
}

test "the advice says whether a drag would burn something, or else what it would make" {
  tab = open_tab("/")
  for _ in 0..5 { flip(tab, 1, 5) }
  press_on(tab, 1)
  point(tab, 5)
  expect status(tab) == "Flipping 1 to 5 would burn something."
  point(tab, 6)
  expect status(tab) == "Flipping 1 to 6 makes OBSRTE."
}
