import json
import test_tabs { BrowserTab, css, open_tab }
import ./menu { Pick }
import ./playing {
  award, chef_flips, cook, cook_first_batch, first_master, first_recipe, flip, master_flips,
  open_shop, tops,
}

with test_tabs

fn heading(tab: BrowserTab) -> List<Text> { tab.texts(css("dialog h2, .verdict p")) }

fn stars_of(tab: BrowserTab) -> Text { tab.name_of(css(".verdict .stars")) }

fn sums(tab: BrowserTab) -> List<Text> { tab.texts(css(".sums div")) }

// After the recipe, the shades are 3/5 on the third doughnut and 4/4 on the rest, and MAD shows.
test "the chef's recipe earns three stars, and leads on to the next batch" {
  tab = open_tab("/")
  cook_first_batch(tab)
  tab.click("Serve")
  expect heading(tab) == ["Three stars", "Every order sold, and golden on both sides."]
  expect stars_of(tab) == "3 of 3 stars" and tab.count(css(".iced")) == 6
  expect tab.texts(css(".box small"))
    == ["perfect 30¢", "perfect 30¢", "patchy 10¢", "perfect 30¢", "perfect 30¢", "perfect 30¢"]
  expect sums(tab) == ["8 words $3.15", "Tips $1.60", "Your total $4.75", "The chef's $4.75"]
  expect tab.count(css(".cheer")) == 0
  tab.click("Next batch")
  expect tops(tab) == "SESPEY" and tab.is_visible("Batch 2") and heading(tab) == []
}

test "Next batch leads from batch 17 to batch 18, and from a special to a surprise" {
  (saved, next) =
    each((`{"numbered":17}`, "Batch 18"), (`{"daily":"2027-03-01"}`, "Surprise batch"))
  pick = json.try_decode<Pick>(saved) else panic("that's a pick")
  tab = open_shop(pick: saved)
  cook(tab, chef_flips(pick))
  tab.click("Serve")
  tab.click("Next batch")
  expect tab.texts(css(".till h2")) == [next]
}

test "serving sells what's still showing, and says how to earn the other stars" {
  tab = open_tab("/")
  expect tab.is_disabled("Serve")
  flip(tab, 1, 4)
  tab.click("Serve")
  expect heading(tab)
    == ["Order filled", "For another star, sell LAMB. Frying every face golden is worth a star."]
  expect stars_of(tab) == "1 of 3 stars" and tab.count(css(".iced")) == 0
  expect sums(tab)[..3] == ["4 words $2.15", "Tips 0¢", "Your total $2.15"]
  tab.click("Back to the fryer")
  tab.click("Serve")
  expect sums(tab)[2] == "Your total $2.15"
}

test "the orders without the browning earn two stars, and so does the browning without the sides" {
  tab = open_tab("/")
  cook_first_batch(tab, flips: 2)
  tab.click("Serve")
  expect heading(tab) == ["Nicely fried", "Frying every face golden is worth a star."]
  expect stars_of(tab) == "2 of 3 stars"
  tab.click("Try again")
  for _ in 0..6 { flip(tab, 1, 6) }
  flip(tab, 1, 4)
  tab.click("Serve")
  expect heading(tab) == ["Nicely fried", "For another star, sell LAMB."]
  expect stars_of(tab) == "2 of 3 stars"
}

test "a burnt batch earns no stars, even with its featured word sold" {
  tab = open_tab("/")
  cook_first_batch(tab, flips: 1)
  for _ in 0..5 { flip(tab, 1, 5) }
  tab.click("Serve")
  expect heading(tab) == ["Up in smoke", "A burnt batch earns no stars."]
  expect stars_of(tab) == "0 of 3 stars" and tab.texts(css(".box small"))[5] == "burnt 0¢"
  expect tab.texts(css("dialog footer button")) == ["Back to the fryer", "Try again"]
  tab.click("Try again")
  expect tops(tab) == "BSRTED"
}

test "even frying alone earns no stars" {
  tab = open_tab("/")
  for _ in 0..6 { flip(tab, 1, 6) }
  tab.click("Serve")
  expect heading(tab) == ["Still waiting", "There are no stars until GLAZED is sold."]
  expect stars_of(tab) == "0 of 3 stars" and sums(tab)[1] == "Tips $1.80"
}

test "frying first and selling golden words beats the chef" {
  tab = open_tab("/")
  for _ in 0..6 { flip(tab, 1, 6) }
  cook_first_batch(tab, flips: 2)
  tab.click("Serve")
  expect sums(tab) == ["7 words $4.35", "Tips $1.00", "Your total $5.35", "The chef's $4.75"]
  expect tab.texts(css(".cheer")) == ["You beat the chef by 60¢!"]
}

test "the chef's flips win no rosette, by 5¢" {
  tab = open_shop()
  cook(tab, first_recipe)
  tab.click("Serve")
  expect heading(tab)[0] == "Three stars" and sums(tab)[2] == "Your total $4.75"
  expect award(tab) == ["No rosette.", "Bronze needs 5¢ more."]
}

test "the receipt names the rosette, and how much more the next needs" {
  set_time_limit(120s)
  (flips, total, said) = each<(List<(Int, Int)>, Text, List<Text>)>(
    (first_recipe + [(3, 5)], "$5.25", ["Bronze rosette", "Silver needs $2.15 more."]),
    (first_master[..9], "$8.75", ["Silver rosette", "Gold needs $1.25 more."]),
    (first_master, "$10.00", ["Gold rosette"]),
  )

  tab = open_shop()
  cook(tab, flips)
  tab.click("Serve")
  expect (sums(tab)[2], award(tab)) == ("Your total {total}", said)
}

test "two stars win no rosette, however much they take" {
  tab = open_shop()
  cook(tab, [(1, 4)])
  flip(tab, 4, 5)
  cook(tab, [(1, 6), (2, 3), (5, 5), (1, 6)])
  tab.click("Serve")
  expect stars_of(tab) == "2 of 3 stars" and sums(tab)[2] == "Your total $6.35"
  expect award(tab) == ["No rosette. That takes three stars."]
}

test "a surprise shows its rosette, and records nothing" {
  pick = Pick.surprise(8)
  tab = open_shop(pick: json.encode(pick))
  cook(tab, master_flips(pick))
  tab.click("Serve")
  expect award(tab) == ["Gold rosette"] and tab.stored(:local, "records") is none
}
