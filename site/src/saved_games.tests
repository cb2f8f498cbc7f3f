// Saved games that are damaged or tampered with, and play when nothing can be saved.
import test_tabs { css, open_tab }
import ./playing { flip, gauges, open_shop, till, tops }

with test_tabs

test "a saved game that can't be read gives way to the first batch" {
  saved = each("nonsense", `{"pick":{"numbered":19}}`, `{"steps":[{"flip":{"first":4,"last":1}}]}`)
  tab = open_shop(session: saved, has_sound: true)
  flip(tab, 1, 4)
  expect tops(tab) == "GLAZED"
}

test "a saved game can't sell what the rules wouldn't" {
  steps =
    `[{"sell":"LAMB"},{"flip":{"first":0,"last":3}},{"sell":"ZED"},{"sell":"ZED"},{"sell":"GLA"}]`
  tab = open_shop(session: "\{\"steps\":{steps}}")
  expect till(tab) == ["ZED 10¢", "Tips for even frying 0¢", "Total 10¢"]
}

test "the game goes on when nothing can be saved" {
  tab = open_tab("/")
  tab.set_storage_full(true)
  flip(tab, 1, 4)
  flip(tab, 4, 5)
  expect tops(tab) == "GLAMBD" and gauges(tab) == "0/2 0/2 0/2 1/1 1/1 0/2"
  tab.click("Undo")
  tab.click("Serve")
  expect tab.texts(css("dialog h2")) == ["Order filled"]
  tab.click("Next batch")
  flip(tab, 2, 5)
  expect tops(tab) == "SUGARY"
}
