import test_tabs { BrowserTab, css, open_tab }
import ./playing { status, till, tops }

with test_tabs

fn type_keys(tab: BrowserTab, keys: Str) {
  for key in keys.words() { tab.press(key) }
}

test "a batch can be played from the keyboard" {
  tab = open_tab("/")
  type_keys(tab, "h")
  expect status(tab) == "GLAZED is 1 flip away. Flip 1 to 4."
  type_keys(tab, "6 escape 4 1 s")
  expect tops(tab) == "GLAZED" and till(tab).last() == "Total $2.15"
  type_keys(tab, "5 5")
  expect tops(tab) == "GLAZMD"
  type_keys(tab, "u u u")
  expect tops(tab) == "BSRTED"
}

test "a first game is typed, and served for two stars and $2.90" {
  tab = open_tab("/")
  type_keys(tab, "1 4")
  expect tops(tab) == "GLAZED"
  type_keys(tab, "s 4 5")
  expect tops(tab) == "GLAMBD"
  tab.click("Serve")
  expect tab.texts(css("dialog h2")) == ["Nicely fried"]
  expect tab.name_of(css(".verdict .stars")) == "2 of 3 stars"
  expect tab.texts(css(".sums div"))[2] == "Your total $2.90"
}

test "a key that's held down counts once" {
  tab = open_tab("/")
  tab.key_down("1")
  for _ in 0..5 { tab.key_repeat("1") }
  tab.key_up("1")
  type_keys(tab, "4")
  expect tops(tab) == "GLAZED"
}

test "keys don't reach the batch from the help, or while the chef is cooking" {
  tab = open_tab("/")
  type_keys(tab, "? 1 4")
  expect tab.texts(css("dialog h2")) == ["How to play"]
  expect tab.texts(css(".example .top .letter")).join("") == "TUBJAM"
  type_keys(tab, "escape")
  tab.click("Watch the chef")
  type_keys(tab, "1 4")
  tab.click("Return to my batch")
  expect tops(tab) == "BSRTED"
}
