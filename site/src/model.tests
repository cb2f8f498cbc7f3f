// The whole page against a plain model, which is written from README.md and shares only the word
// list and the way to write money with the game.
import test_tabs { BrowserTab, css }
import ./playing {
  choose, first_master, first_recipe, flip, gauges, open_shop, till, tops, undersides, watch_master,
  word_tags,
}
import ./prices { money }
import ./row { Run }
import ./samples
import ./words

with test_tabs

data Side { letter: Char, shade: Int = 0 }
data Piece { up: Side, down: Side }
data Model { deal: Deal, pieces: List<Piece>, sold: List<(Text, Int)> = [] }

// These are copied from dealt.txt. The first two specials can show a word twice, and the last
// opens with RAD and ADS showing.
table Deal | pick: Str                | tops: Str | undersides: Str | featured: Str | sides: Str {
  glazed   | `{"numbered":1}`         | "BSRTED"  | "ZALGMO"        | "GLAZED"      | "LAMB"
  yeasty   | `{"daily":"2027-01-20"}` | "YEYSTE"  | "DMKTIA"        | "YEASTY"      | "KITE YAMS"
  treats   | `{"daily":"2027-02-07"}` | "EALTTS"  | "ASRRRR"        | "TREATS"      | "SALT EAR"
  sorbet   | `{"daily":"2030-04-23"}` | "RADSOT"  | "IEBUCL"        | "SORBET"      | "CUBE DICE"
}

// What the chef and the master take.
table marks_of(deal: Deal) -> (Int, Int) {
  :glazed => (475, 1000)
  :yeasty => (545, 835)
  :treats => (535, 905)
  :sorbet => (440, 785)
}

fn Model.new(deal: Deal) -> Model {
  pieces = List.filled_by(6, place => {
    up = Side { letter: Char(deal.tops[place]) }
    Piece { up, down: Side { letter: Char(deal.undersides[place]) } }
  })

  Model { deal, pieces }
}

fn Model.sides(self) -> List<Text> { words.split(@deal.sides) }

fn Model.tops(self) -> Text { @pieces.map(it => "{it.up.letter}").join("") }

fn Model.has_burnt(self) -> Bool { @pieces.any(it => it.down.shade >= 6) }

fn Model.flip(edit self, first: Int, last: Int) {
  @pieces[first - 1..last].reverse()
  for place, edit piece in @pieces {
    if first <= place + 1 <= last { piece = Piece { up: piece.down, down: piece.up } }
    piece.down.shade += 1
  }
}

// Each word for sale and its best price, longest first and then from the left.
fn Model.tags(self) -> List<(Text, Int)> {
  letters = @tops()
  var found = List<(Int, Text, Int)>()
  for word in words.all.list {
    at = letters.find_bytes(word) else continue
    if @sold.any(it => it.0 == word) { continue }
    var golden = 0
    for start in 0..=6 - word.size {
      if letters[start..start + word.size] != word { continue }
      golden = max(golden, @pieces[start..start + word.size].count(it => 3 <= it.up.shade <= 5))
    }

    bonus = if word == @deal.featured { 100 } else if @sides().has(word) { 25 } else { 0 }
    found.push((at, word, [10, 20, 35, 50][word.size - 3] + 5 * golden + bonus))
  }

  found.sorted_by(it => (-it.1.size, it.0)).map(it => (it.1, it.2))
}

fn Model.tips(self) -> Int {
  golden = @pieces.filter(it => 3 <= it.up.shade <= 5 and 3 <= it.down.shade <= 5)
  golden.sum(it => 30 - 10 * (it.up.shade - it.down.shade).abs())
}

fn Model.takings(self) -> Int { @sold.sum(it => it.1) + @tips() }

// The rosettes count from 1, for bronze.
data Score { stars: Int = 0, cents: Int = 0, rosette: Int = 0, has_given_up: Bool = false }

// The best result once this game has been served or left.
fn Model.best(self, before: Score) -> Score {
  var served = copy self
  served.sold.append(@tags())
  sold = served.sold.map(it => it.0)
  if @has_burnt() or not sold.has(@deal.featured) { return before }
  var stars = 1
  if @sides().all(side => sold.has(side)) { stars += 1 }
  if @pieces.all(it => 3 <= it.up.shade <= 5 and 3 <= it.down.shade <= 5) { stars += 1 }
  (chef, master) = marks_of(@deal)
  cents = served.takings()
  var rosette = 0
  if stars == 3 {
    if cents > chef { rosette = 1 }
    if 2 * cents >= chef + master { rosette = 2 }
    if cents >= master and not before.has_given_up { rosette = 3 }
  }

  Score {
    ..before,
    stars: max(before.stars, stars),
    cents: max(before.cents, cents),
    rosette: max(before.rosette, rosette),
  }
}

fn expect_same(tab: BrowserTab, model: Model, best: Score) {
  expect tops(tab) == model.tops()
  expect undersides(tab) == model.pieces.map(it => "{it.down.letter}").join("")
  expect gauges(tab) == model.pieces.map(it => "{it.up.shade}/{min(it.down.shade, 5)}").join(" ")
  expect tab.is_disabled("Doughnut 1") == model.has_burnt()

  tags = model.tags()
  verb = if tags.size == 1 { "Sell " } else { "" }
  expect word_tags(tab) == tags.map(it => "{verb}{it.0} {money(it.1)}")

  expect till(tab)
    == model.sold.map(it => "{it.0} {money(it.1)}")
      + ["Tips for even frying {money(model.tips())}", "Total {money(model.takings())}"]

  expect tab.count(css(".till .given-up")) == (if best.has_given_up { 1 } else { 0 })

  rosette = match best.rosette {
    0 => ""
    1 => `,"rosette":"bronze"`
    2 => `,"rosette":"silver"`
    else => `,"rosette":"gold"`
  }

  result = "[{model.deal.pick},\{\"stars\":{best.stars},\"cents\":{best.cents}{rosette}}]"
  bests = if best.stars > 0 { result } else { "" }
  given_up = if best.has_given_up { model.deal.pick } else { "" }
  text = "\{\"bests\":[{bests}],\"given_up\":[{given_up}]}"
  saved = if best.stars > 0 or best.has_given_up { some(text) } else { none }
  expect tab.stored(:local, "records") == saved
}

// `recipe` is the flip that the chef would make next on batch 1, which often brings up a word.
type Action =
  | flip(Run)
  | recipe
  | sell(u8)
  | sell_all
  | undo
  | reload
  | serve
  | start_over
  | visit_batch_2
  | watch_master(agrees: Bool)

fn play_both(actions: [Action], deal: Deal = :glazed) {
  tab = open_shop(pick: deal.pick)
  var model = Model(deal), earlier = List<Model>(), best = Score {}
  for action in actions {
    match action {
      :flip(_) | :recipe => {
        if model.has_burnt() { continue }
        (first, last) = match action {
          :flip(run) => samples.ends(run)
          else => first_recipe[earlier.size % first_recipe.size]
        }

        flip(tab, first, last)
        earlier.push(model)
        model.flip(first, last)
      }
      :sell(choice) => {
        tags = model.tags()
        if tags.is_empty() { continue }
        tag = tags[choice % tags.size]
        tab.click("Sell {tag.0}")
        model.sold.push(tag)
      }
      :sell_all => {
        tab.press("s")
        model.sold.append(model.tags())
      }
      :undo => {
        tab.press("u")
        if earlier.pop() is some(before) { model = before }
      }
      :reload => tab.reload()
      :serve => {
        if earlier.is_empty() { continue }
        tab.click("Serve")
        tab.click("Back to the fryer")
        best = model.best(best)
        model.sold.append(model.tags())
      }
      :watch_master(agrees) => {
        tab.click("Watch the master")
        has_gold = model.best(best).rosette == 3
        if not has_gold {
          tab.click(if agrees { "Watch, and give up gold" } else { "Keep trying" })
        }

        if has_gold or agrees {
          tab.click("Return to my batch")
          best = Score { ..model.best(best), has_given_up: not has_gold }
        }
      }
      :start_over | :visit_batch_2 => {
        if action == :visit_batch_2 {
          choose(tab, "Batch 2")
          choose(tab, "Batch 1")
        } else if not earlier.is_empty() or not model.sold.is_empty() {
          tab.click("Start over")
        }

        best = model.best(best)
        model = Model(deal)
        earlier.clear()
      }
    }

    expect_same(tab, model, best)
  }
}

type Actions = List<Action> where it.size <= 12

test "the page matches the model on generated games" (actions: Actions) {
  set_time_limit(5m)
  play_both(actions)
}

// Generated games seldom last this long. The ninth flip and the eleventh, which burns, show GLAZED.
test "the page matches the model to the last flip, and through Undo all the way back" {
  whole_row = Action.flip(Run { first: 0, last: 5 })
  play_both(
    List.filled(8, whole_row)
      + [:flip(Run { first: 0, last: 3 }), :sell(1), whole_row, :sell_all, :reload]
      + [whole_row, :sell(0), :sell_all]
      + List.filled(12, Action.undo)
  )
}

// Generated games seldom win more than a star. These follow the recipe to one, two and three, with
// worse games between, and end with the last flip's words unsold.
test "the page records the model's results, whether the games are served or left" {
  set_time_limit(120s)
  ending = each(Action.serve, Action.start_over, Action.visit_batch_2)
  var actions = List<Action>()
  for flips in [1, 2, 1, 5, 8, 3] {
    for _ in 0..flips { actions.extend([Action.sell_all, Action.recipe]) }
    actions.extend([ending, Action.start_over])
  }

  play_both(actions)
}

// These win bronze, silver, gold's takings and then bronze again, and end with the last flip's
// words unsold. The master is watched before any of them, or not at all.
test "the page records the model's rosettes, however games end and whenever gold is given up" {
  set_time_limit(5m)
  ending = each(Action.serve, Action.start_over, Action.watch_master(agrees: false))
  watched_before = each(0, 2, 3, 4)
  bronze = first_recipe + [(3, 5)]
  var actions = List<Action>()
  for i, flips in [bronze, first_master[..9].list(), first_master, bronze] {
    if i == watched_before { actions.push(:watch_master(agrees: true)) }
    for (first, last) in flips {
      actions.extend([Action.sell_all, Action.flip(samples.run(first, last))])
    }

    actions.extend([ending, Action.start_over])
  }

  play_both(actions)
}

// These flips show YETYET and TARTAR. Turning the whole row over and back browns the letters
// further, so that the runs' prices part and then meet.
test "the page prices a word that shows twice as the model does" {
  (deal, runs) = each(
    (Deal.yeasty, [(3, 5), (4, 6), (5, 5), (3, 6)]),
    (Deal.treats, [(5, 5), (3, 6), (2, 4), (1, 5)]),
  )

  opening = runs.map(((first, last)) => Action.flip(samples.run(first, last)))
  browning = List.filled(each(0, 2, 4), Action.flip(samples.run(1, 6)))
  play_both(opening + browning + [:sell(1), :reload, :sell_all, :undo], deal: deal)
}

// Undo leaves a sale from before the first flip, and Start over takes it back.
test "the page sells a word that shows as the batch opens, as the model does" {
  away = Action.flip(samples.run(1, 6))
  play_both(
    [:reload, :sell(1), :undo, :reload, :start_over, :sell_all, away, :undo, :undo, :start_over]
      + [:sell(0), away, away, :sell_all, :serve],
    deal: :sorbet,
  )
}
