import test_tabs { BrowserTab, css, wait }
import ./menu { Pick }
import ./playing { chef_flips, cook, open_shop }

with test_tabs

fn expect_on_screen(tab: BrowserTab, width: F64) {
  for box in tab.bounding_boxes(css(".ticket, .stamp")) {
    expect box.x >= 0.0 and box.x + box.width <= width
  }

  expect not tab.overflows_horizontally(css("html"))
}

test "four tickets fit a phone that's 320 pixels wide, before and after they're sold" {
  set_time_limit(120s)
  number = each(16, 17, 18)
  tab = open_shop(pick: "\{\"numbered\":{number}}")
  tab.resize(320, 640)
  expect tab.texts(css(".ticket strong")) == Pick.numbered(number).batch().orders()
  expect_on_screen(tab, 320.0)
  cook(tab, chef_flips(:numbered(number)))
  wait(1s)
  expect tab.count(css(".stamp")) == 4
  expect_on_screen(tab, 320.0)
}
