// Saves from before a price changed, or words or rosettes were added. Players still have these, so
// their texts are written out, and have to go on being read just as they stand.
import test_tabs { css, wait }
import ./playing {
  award, cook, expect_menu, first_master, first_recipe, flip, goals, open_shop, read_menu,
  rosette_marks, status, till, word_tags,
}

with test_tabs

// When these were saved, YET sold for 10¢.
test "a saved game's sale is priced at its better run, and a saved best stays as it was" {
  flips = [(2, 4), (3, 5), (4, 4), (2, 5)].map(((first, last)) => {
    "\{\"flip\":\{\"first\":{first},\"last\":{last}}}"
  })

  steps = (flips + [`{"sell":"YET"}`]).join(",")
  tab = open_shop(
    session: "\{\"pick\":\{\"daily\":\"2027-01-20\"},\"steps\":[{steps}]}",
    records: `{"bests":[[{"daily":"2027-01-20"},{"stars":1,"cents":160}]]}`,
  )

  expect till(tab) == ["YET 15¢", "Tips for even frying 0¢", "Total 15¢"]
  expect tab.texts(css(".marks div")) == ["The chef takes $5.45", "Your best $1.60"]
}

// This was saved before the added words, after four flips with all sold after each.
const old_session = `{"pick":{"numbered":1},"steps":[{"flip":{"first":0,"last":3}},`
  + `{"sell":"GLAZED"},{"sell":"GLAZE"},{"sell":"LAZE"},{"sell":"ZED"},`
  + `{"flip":{"first":3,"last":4}},{"sell":"GLAM"},{"sell":"LAMB"},{"sell":"LAM"},`
  + `{"flip":{"first":4,"last":4}},{"flip":{"first":2,"last":5}},`
  + `{"sell":"GLOBE"},{"sell":"LOBES"},{"sell":"GLOB"},{"sell":"LOBE"},{"sell":"LOB"}]}`

test "a game that was saved before the added words doesn't gain a sale" {
  tab = open_shop(session: old_session)
  expect till(tab).last() == "Total $4.40" and word_tags(tab) == ["Sell GLOBES 60¢"]
}

test "a gold from before the added words is kept, and the master is still free to watch" {
  saved = `{"bests":[[{"numbered":1},{"stars":3,"cents":940,"rosette":"gold"}]],"given_up":[]}`
  tab = open_shop(records: saved)
  expect_menu(tab, "3 of 54 stars, 1 gold, 0 silver, 0 bronze", ["GLAZED ★ ★ ★ Best $9.40 Gold"])
  kept = read_menu(tab)
  tab.click("Watch the master")
  expect tab.count(css("dialog")) == 0
  for _ in first_master { tab.click("Next flip") }
  expect status(tab) == "That's three stars and $10.00, with nothing burnt."
  expect goals(tab).all(goal => goal.starts_with("★"))
  expect till(tab).last() == "Total $10.00" and rosette_marks(tab)[2] == "Gold $10.00"
  tab.click("Return to my batch")

  // The game that won it, which left GLOBES unsold, is only worth silver now.
  cook(tab, first_master[..3])
  flip(tab, 3, 6)
  for word in ["GLOBE", "LOBES", "GLOB", "LOBE", "LOB"] { tab.click("Sell {word}") }
  cook(tab, first_master[4..])
  tab.click("Serve")
  expect award(tab) == ["Silver rosette", "Gold needs 60¢ more."]
  tab.click("Close")
  expect read_menu(tab) == kept and tab.stored(:local, "records") == saved
}

test "a gold that was recorded at lower takings is still a gold" {
  special = `{"daily":"2027-07-29"}`
  best = `{"stars":3,"cents":585,"rosette":"gold"}`
  tab = open_shop(pick: special, records: "\{\"bests\":[[{special},{best}]],\"given_up\":[]}")
  tab.click("Watch the master")
  expect tab.count(css("dialog")) == 0 and tab.texts(css(".till h2")) == ["The master's recipe"]
  expect tab.texts(css(".marks div")) == ["The chef takes $4.60", "Your best $5.85"]
}

test "a result from before there were rosettes has none, until a game wins its own" {
  tab = open_shop(records: `{"bests":[[{"numbered":1},{"stars":3,"cents":990}]]}`)
  wait(2s)
  expect_menu(tab, "3 of 54 stars, 0 gold, 0 silver, 0 bronze", ["GLAZED ★ ★ ★ Best $9.90"])
  cook(tab, first_recipe)
  tab.click("Start over")
  expect_menu(tab, "3 of 54 stars, 0 gold, 0 silver, 0 bronze", ["GLAZED ★ ★ ★ Best $9.90"])
  cook(tab, first_recipe + [(3, 5)])
  tab.click("Start over")
  expect_menu(tab, "3 of 54 stars, 0 gold, 0 silver, 1 bronze", ["GLAZED ★ ★ ★ Best $9.90 Bronze"])
}
