// Steps and readings that the page tests share.
import test_tabs { BrowserTab, css, open_blank_tab }
import ./master { Master }
import ./menu { Pick }
import ./samples { ends }

// Opens the page with these saved, each as the page would write it. A `pick` is short for a session
// with no steps. With the sound off, a test doesn't need Chromium, and is much quicker.
pub fn open_shop(
  pick: Str? = none,
  session: Str? = none,
  records: Str? = none,
  has_sound: Bool = false,
) -> BrowserTab {
  tab = open_blank_tab()
  if not has_sound { tab.store(:local, "muted", "true") }
  if pick is some(text) { tab.store(:local, "session", "\{\"pick\":{text}}") }
  if session is some(text) { tab.store(:local, "session", text) }
  if records is some(text) { tab.store(:local, "records", text) }
  tab.visit("/")
  tab
}

pub fn flip(tab: BrowserTab, first: Int, last: Int) {
  tab.click("Doughnut {first}")
  tab.click("Doughnut {last}")
}

pub fn tops(tab: BrowserTab) -> Text { tab.texts(css(".channel .top .letter")).join("") }

pub fn undersides(tab: BrowserTab) -> Text { tab.texts(css(".channel .under .letter")).join("") }

// How many pips are lit above and below each doughnut, as in "0/1 1/0 …".
pub fn gauges(tab: BrowserTab) -> Text {
  pips = List.filled_by(6, place => {
    doughnut = ".doughnuts > :nth-child({place + 1})"
    above = tab.count(css("{doughnut} .top-gauge .lit"))
    below = tab.count(css("{doughnut} .under-gauge .lit"))
    "{above}/{below}"
  })

  pips.join(" ")
}

// Batch 1's recipe. It shows GLAZED after the first flip, and LAMB after the second.
pub const first_recipe: List<(Int, Int)> = [
  (1, 4), (4, 5), (1, 6), (2, 3), (3, 4), (1, 3), (4, 6), (1, 2),
]

// The master's recipe for batch 1, which takes $10.00.
pub const first_master: List<(Int, Int)> = [
  (1, 4), (4, 5), (5, 5), (3, 6), (1, 5), (4, 4), (1, 4), (6, 6), (5, 6), (3, 6),
]

pub fn chef_flips(pick: Pick) -> List<(Int, Int)> { pick.batch().recipe.map(ends) }

pub fn master_flips(pick: Pick) -> List<(Int, Int)> { Master(pick.batch()).recipe.map(ends) }

// Makes these flips, and sells all after each.
pub fn cook(tab: BrowserTab, flips: [(Int, Int)]) {
  for (first, last) in flips {
    flip(tab, first, last)
    tab.press("s")
  }
}

pub fn is_watching_master(tab: BrowserTab) -> Bool {
  tab.texts(css(".till h2")) == ["The master's recipe"]
}

// Starts the master's recipe, and agrees to give up gold. Once gold is won, there's no question.
pub fn watch_master(tab: BrowserTab, has_gold: Bool = false) {
  tab.click("Watch the master")
  if not has_gold { tab.click("Watch, and give up gold") }
  expect is_watching_master(tab)
}

pub const damage_warning = "Some saved results couldn't be read."

// Each numbered batch's line, the count of stars and rosettes, and whether there's a warning.
pub data Menu { batches: List<Text>, tally: Text, warns: Bool }

// Opens the menu, reads it and closes it.
pub fn read_menu(tab: BrowserTab) -> Menu {
  tab.click("Menu")
  menu = Menu {
    batches: choices(tab),
    tally: tab.texts(css(".tally, .rosette-tally li")).join(", "),
    warns: tab.has_text(css("dialog"), damage_warning),
  }

  tab.click("Close")
  menu
}

// `batches` has the lines that the menu begins with.
pub fn expect_menu(tab: BrowserTab, tally: Str, batches: [Text] = [], warns: Bool = false) {
  menu = read_menu(tab)
  expect menu.batches[..batches.size] == batches
  expect menu.tally == tally and menu.warns == warns
}

// Each word's tag, without Sell all.
pub fn word_tags(tab: BrowserTab) -> List<Text> { tab.texts(css(".tag:not(.all)")) }

pub fn till(tab: BrowserTab) -> List<Text> { tab.texts(css(".till .takings div")) }

pub fn rosette_marks(tab: BrowserTab) -> List<Text> { tab.texts(css(".till .rosettes div")) }

// What the receipt says about rosettes.
pub fn award(tab: BrowserTab) -> List<Text> { tab.texts(css(".award p")) }

pub fn goals(tab: BrowserTab) -> List<Text> { tab.texts(css(".till .goals li")) }

pub fn choose(tab: BrowserTab, choice: Str) {
  tab.click("Menu")
  tab.click(choice)
}

// The numbered batches on the menu, which has to be open.
pub fn choices(tab: BrowserTab) -> List<Text> { tab.texts(css(".shift .choice")) }

pub fn status(tab: BrowserTab) -> Text { tab.texts(css(".counter [role=status]")).join("") }

// Follows the first flips of batch 1's recipe, and sells the two orders on the way.
pub fn cook_first_batch(tab: BrowserTab, flips: Int = 8) {
  for i, (first, last) in first_recipe[..flips] {
    flip(tab, first, last)
    if i < 2 { tab.click("Sell all") }
  }
}
