// Steps and readings that the page tests share.
//
// Batch 1 starts as BSRTED, and its recipe begins with 1 to 4 for GLAZED.
import test_tabs { BrowserTab, css }

pub fn flip(tab: BrowserTab, first: Int, last: Int) {
  tab.click("Doughnut {first}")
  tab.click("Doughnut {last}")
}

pub fn tops(tab: BrowserTab) -> Text { tab.texts(css(".channel .top .letter")).join("") }

pub fn undersides(tab: BrowserTab) -> Text { tab.texts(css(".channel .under .letter")).join("") }

// How many pips are lit above and below each doughnut, as in "0/1 1/0 …".
pub fn gauges(tab: BrowserTab) -> Text {
  pips = List.filled_by(6, place => {
    doughnut = ".doughnuts > :nth-child({place + 1})"
    above = tab.count(css("{doughnut} .top-gauge .lit"))
    below = tab.count(css("{doughnut} .under-gauge .lit"))
    "{above}/{below}"
  })

  pips.join(" ")
}
