// The words that were added after batches had been dealt, and games and results had been saved.
import test_tabs { css }
import ./playing {
  award, choose, cook, expect_menu, first_master, flip, goals, open_shop, read_menu, rosette_marks,
  status, till, tops, word_tags,
}

with test_tabs

test "Words lists them, within reach and below" {
  tab = open_shop()
  tab.click("Words")
  listed = tab.texts(css(".by-length li"))
  expect tab.has_text(css(".spellable"), "can spell 239 of the 5,855 built-in words")
  expect listed.size == 239 and listed.has("GLOBES") and listed.has("RAD")
  tab.click("Close")
  cook(tab, first_master[..3])
  tab.click("Words")
  expect tab.texts(css(`[aria-label="One flip away"] li`)).join(" ")
    == "GLOBES GLOBE LOBES GLOB GRAM LOBE BED GOB LAB LOB MOB RAM"
}

test "one that still shows counts as sold when the game is served or left" {
  tab = open_shop()
  cook(tab, first_master[..3])
  flip(tab, 3, 6)
  expect word_tags(tab)[0] == "GLOBES 60¢"
  if each(false, true) {
    tab.click("Serve")
    tab.click("Next batch")
  } else {
    choose(tab, "Batch 2")
  }

  expect read_menu(tab).batches[0] == "GLAZED ★ ★ ☆ Best $5.00"
}

test "one sells once, until Undo takes the sale back" {
  tab = open_shop(pick: `{"numbered":3}`)
  flip(tab, 4, 5)
  flip(tab, 1, 4)
  expect tops(tab) == "TTTADS" and word_tags(tab) == ["TAD 10¢", "ADS 10¢"]
  tab.click("Sell ADS")
  flip(tab, 1, 1)
  expect tops(tab) == "NTTADS" and word_tags(tab) == ["Sell TAD 10¢"]
  for _ in 0..2 { tab.click("Undo") }
  flip(tab, 1, 4)
  expect word_tags(tab) == ["TAD 10¢", "ADS 10¢"]
}

test "ALMOST has a tag, and SOT still hasn't" {
  tab = open_shop(pick: `{"numbered":14}`)
  for (first, last) in [(1, 2), (3, 6), (1, 3), (1, 4), (4, 5)] { flip(tab, first, last) }
  expect word_tags(tab) == ["ALMOST 55¢", "MOST 25¢"]
  choose(tab, "Batch 1")
  flip(tab, 3, 6)
  flip(tab, 4, 5)
  expect tops(tab) == "BSOTEL" and word_tags(tab) == []
}

// The version before these words saved this, after four flips with all sold after each.
const old_session = `{"pick":{"numbered":1},"steps":[{"flip":{"first":0,"last":3}},`
  + `{"sell":"GLAZED"},{"sell":"GLAZE"},{"sell":"LAZE"},{"sell":"ZED"},`
  + `{"flip":{"first":3,"last":4}},{"sell":"GLAM"},{"sell":"LAMB"},{"sell":"LAM"},`
  + `{"flip":{"first":4,"last":4}},{"flip":{"first":2,"last":5}},`
  + `{"sell":"GLOBE"},{"sell":"LOBES"},{"sell":"GLOB"},{"sell":"LOBE"},{"sell":"LOB"}]}`

test "a game that was saved before them doesn't gain a sale" {
  tab = open_shop(session: old_session)
  expect till(tab).last() == "Total $4.40" and word_tags(tab) == ["Sell GLOBES 60¢"]
}

test "a gold that was won before them is kept, and the master is still free to watch" {
  saved = `{"bests":[[{"numbered":1},{"stars":3,"cents":940,"rosette":"gold"}]],"given_up":[]}`
  tab = open_shop(records: saved)
  expect_menu(tab, "3 of 54 stars, 1 gold, 0 silver, 0 bronze", ["GLAZED ★ ★ ★ Best $9.40 Gold"])
  kept = read_menu(tab)
  tab.click("Watch the master")
  expect tab.count(css("dialog")) == 0
  for _ in first_master { tab.click("Next flip") }
  expect status(tab) == "That's three stars and $10.00, with nothing burnt."
  expect goals(tab).all(goal => goal.starts_with("★"))
  expect till(tab).last() == "Total $10.00" and rosette_marks(tab)[2] == "Gold $10.00"
  tab.click("Return to my batch")

  // The game that won it, which left GLOBES unsold, is only worth silver now.
  cook(tab, first_master[..3])
  flip(tab, 3, 6)
  for word in ["GLOBE", "LOBES", "GLOB", "LOBE", "LOB"] { tab.click("Sell {word}") }
  cook(tab, first_master[4..])
  tab.click("Serve")
  expect award(tab) == ["Silver rosette", "Gold needs 60¢ more."]
  tab.click("Close")
  expect read_menu(tab) == kept and tab.stored(:local, "records") == saved
}

// This special opens as SGOABS.
test "the master's recipe takes just gold's takings, once an opening word is sold" {
  set_time_limit(120s)
  tab = open_shop(pick: `{"daily":"2029-12-05"}`)
  expect word_tags(tab) == ["Sell ABS 10¢"] and tab.is_disabled("Start over")
  tab.click("Sell ABS")
  cook(tab, [(1, 5), (2, 4), (2, 2), (5, 6), (3, 4), (1, 2), (3, 4), (3, 3), (4, 6)])
  tab.click("Serve")
  expect award(tab) == ["Gold rosette"]
  tab.click("Close")
  expect till(tab).last() == "Total $9.95" and rosette_marks(tab)[2] == "Gold $9.95"
  tab.click("Watch the master")
  expect till(tab)[0] == "ABS 10¢"
  expect status(tab)
    == "Sell ABS first, and then sell all after each flip. Move 1 of 9: the master flips 1 to 5."
}
