import test_tabs { BrowserTab, css, open_tab }
import ./playing { cook, first_master, first_recipe, flip, open_shop, tops }

with test_tabs

// Batch 1's doughnuts are B/Z, S/A, R/L, T/G, E/M and D/O.
test "the book lists what the doughnuts can spell, and ticks what's been sold" {
  tab = open_tab("/")
  flip(tab, 1, 4)
  tab.click("Sell LAZE")
  tab.click("Words")
  listed = tab.texts(css(".by-length li"))
  expect tab.texts(css("dialog mark")) == ["LAZE ✓"]
  expect listed[..3] == ["GLAZED", "GLOBES", "GRAZED"]
  expect listed.has("BREAD") and listed.has("LAMB") and listed.has("TOM")
  expect not listed.has("LAMBS") and not listed.has("MEAT") and not listed.has("DOG")
  expect tab.has_text(css(".spellable"), "can spell {listed.size} of the 5,855 built-in words")
}

// All that Words says before its list of what the batch can spell.
fn near(tab: BrowserTab) -> Text {
  tab.click("Words")
  said = tab.texts(css(".reach h3, .reach li, .reach p")).join(" ")
  tab.click("Close")
  said
}

test "Words begins with the words one and two flips away, in the player's own game" {
  tab = open_shop()
  cook(tab, [(1, 4), (6, 6), (6, 6), (6, 6)])
  expect tops(tab) == "GLAZEO"
  lists = "One flip away GRAZE GLAD GLAM LAMB RAZE LAB LAD LAM Two flips away DAZE ART BAR"
  expect near(tab) == lists
  tab.click("Watch the chef")
  tab.click("Next flip")
  expect near(tab) == lists
  tab.click("Return to my batch")
  cook(tab, [(6, 6)])
  expect tab.is_visible("5 flips, of 10 at most") and near(tab) == "No word is within two flips."
}

test "Words says so when no word is two flips away, and still lists those one away" {
  tab = open_shop()
  cook(tab, first_recipe)
  expect tops(tab) == "MADGLB"
  expect near(tab) == "One flip away MART ART MAR MAT Two flips away No word is two flips away."
}

test "Words says so when no word is one flip away, and still lists those two away" {
  tab = open_shop()
  flip(tab, 1, 2)
  flip(tab, 6, 6)
  expect tops(tab) == "AZRTEO"
  expect near(tab)
    == "One flip away No word is one flip away. "
      + "Two flips away GLAZE GAZE LATE LAZE ART ATE BAR BAT BED EGO LED TOM"
}

test "no word is within reach of a burnt row" {
  tab = open_shop()
  cook(tab, List.filled(6, (6, 6)))
  expect tab.is_visible("Burnt on flip 6") and near(tab) == "No word is within two flips."
}

test "Words lists the added words, both within reach and among all that can be spelled" {
  tab = open_shop()
  tab.click("Words")
  listed = tab.texts(css(".by-length li"))
  expect tab.has_text(css(".spellable"), "can spell 239 of the 5,855 built-in words")
  expect listed.size == 239 and listed.has("GLOBES") and listed.has("RAD")
  tab.click("Close")
  cook(tab, first_master[..3])
  tab.click("Words")
  expect tab.texts(css(`[aria-label="One flip away"] li`)).join(" ")
    == "GLOBES GLOBE LOBES GLOB GRAM LOBE BED GOB LAB LOB MOB RAM"
}
