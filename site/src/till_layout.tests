// What the till keeps in sight as the sales pile up.
import test_tabs { BoundingBox, BrowserTab, css, wait }
import ./playing { cook, first_master, goals, open_shop, rosette_marks, till, watch_master }

with test_tabs

// The browser places things to a fraction of a pixel, and scrolls by whole ones.
fn is_inside(inner: BoundingBox, outer: BoundingBox) -> Bool {
  inner.x >= outer.x
    and inner.x + inner.width <= outer.x + outer.width
    and inner.y > outer.y - 1.0
    and inner.y + inner.height < outer.y + outer.height + 1.0
}

fn expect_figures_in_sight(tab: BrowserTab, width: Int, height: Int) {
  window = BoundingBox { x: 0.0, y: 0.0, width: F64(width), height: F64(height) }
  figures = tab.bounding_boxes(css(".till .total, .till .rosettes div"))
  expect tab.bounding_box(css(".awning")).y == 0.0
  expect figures.size == 4 and figures.all(figure => is_inside(figure, window))
}

// The sales that aren't scrolled out of their list.
fn readable(tab: BrowserTab) -> List<Text> {
  list = tab.bounding_box(css(".sales"))
  lines = tab.texts(css(".sales div"))
  var shown = List<Text>()
  for i, box in tab.bounding_boxes(css(".sales div")) {
    if is_inside(box, list) { shown.push(lines[i]) }
  }

  shown
}

fn after_a_rich_game(width: Int, height: Int) -> BrowserTab {
  tab = open_shop()
  tab.resize(width, height)
  cook(tab, first_master)
  wait(2s)
  tab
}

test "a rich game leaves the total, the rosettes and the newest sale in sight" {
  set_time_limit(120s)
  tab = after_a_rich_game(1280, 800)
  expect goals(tab).all(goal => goal.starts_with("★")) and till(tab).last() == "Total $10.00"
  expect rosette_marks(tab) == ["Bronze $4.80", "Silver $7.40", "Gold $10.00"]
  for (width, height) in [(1280, 800), (1280, 1400), (2560, 800), (1920, 1080), (1366, 660)] {
    tab.resize(width, height)
    expect_figures_in_sight(tab, width, height)
    expect readable(tab).last() == "ROT 25¢"
  }
}

test "every sale can be read by keyboard" {
  set_time_limit(120s)
  tab = after_a_rich_game(1280, 800)
  tab.focus("Serve")
  tab.press("tab")
  expect tab.is_focused(css(".sales")) and tab.name_of(css(".sales")) == "Words sold"
  var seen = Set.of(readable(tab))
  expect seen.size < 22
  for _ in 0..10 {
    tab.press("up")
    wait(1s)
    for line in readable(tab) { _ = seen.add(line) }
  }

  expect seen.size == 22 and readable(tab).first() == "GLAZED $1.50"
  expect_figures_in_sight(tab, 1280, 800)
}

test "the fullest till keeps the total and the rosettes in sight, during the master's recipe" {
  set_time_limit(120s)
  special = `{"daily":"2027-01-12"}`
  best = "[{special},\{\"stars\":1,\"cents\":150}]"
  tab = open_shop(pick: special, records: "\{\"bests\":[{best}],\"given_up\":[{special}]}")
  tab.resize(1280, 800)
  watch_master(tab)
  for _ in 0..10 { tab.click("Next flip") }
  wait(1s)
  expect tab.count(css(".sales div")) == 27 and tab.count(css(".marks div, .given-up")) == 3
  expect_figures_in_sight(tab, 1280, 800)
}

test "a phone lists every sale in full, upright or on its side" {
  set_time_limit(120s)
  (width, height) = each((390, 800), (932, 430))
  expect readable(after_a_rich_game(width, height)).size == 22
}
