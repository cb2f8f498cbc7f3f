import ./menu { Pick }
import ./samples { glazed, recipe, run }

fn after(runs: [Run]) -> Game {
  var game = Game(glazed())
  for each_run in runs { expect game.flip(each_run) }
  game
}

fn prices_of(sales: [Sale]) -> List<Text> { sales.map(sale => "{sale.word} {sale.cents}") }

test "every word along the row is offered, and the featured one pays extra" {
  game = after([run(2, 4)])
  expect prices_of(game.offers()) == ["GLAZED 150", "GLAZE 35", "LAZE 20", "ZED 10"]
  expect game.offers().map(it => it.run) == [run(1, 6), run(1, 5), run(2, 5), run(4, 6)]
}

test "a word sells once, and only while it shows" {
  var game = after([])
  expect not game.sell("GLAZED")
  game.flip(run(2, 4))
  expect not game.sell("GLAZ") and not game.sell("")
  expect game.sell("GLAZED") and not game.sell("GLAZED")
  game.flip(run(1, 6))
  expect not game.sell("GLAZE")
  game.flip(run(1, 6))
  expect prices_of(game.offers()) == ["GLAZE 35", "LAZE 20", "ZED 10"]
  expect game.word_cents() == 150
}

test "words are still offered on the last flips, and after a burn" {
  expect prices_of(after(recipe(8)).offers()) == ["GLAZED 180", "GLAZE 60", "LAZE 40", "ZED 25"]
  expect prices_of(after(recipe(9)).offers()) == ["JAM 50"]
  burnt = after(recipe(10))
  expect burnt.row.is_burnt() and burnt.offers().size == 4
}

test "a golden letter adds five cents" {
  expect prices_of(after(recipe(1)).offers()) == ["JAM 35"]
  expect prices_of(after(recipe(5)).offers()) == ["JAM 50"]
}

fn jam_twice(runs: [Run]) -> Game {
  twice = Batch.verified(Row.raw("JAMJAM", "UVWXYZ"), "JAM", [], List.filled(6, run(1, 6)))
  var game = Game(twice else panic("that batch is sound"))
  for each_run in runs { expect game.flip(each_run) }
  game
}

test "a word that shows twice is offered once, at its leftmost run on a tie" {
  expect jam_twice([]).offers()
    == [Sale { word: "JAM", run: run(1, 3), demand: :featured, cents: 110 }]
  expect jam_twice(List.filled(6, run(1, 6))).offers()
    == [Sale { word: "JAM", run: run(1, 3), demand: :featured, cents: 125 }]
}

// Four flips of the whole row leave every face at shade 2. Turning two doughnuts over and back then
// makes just their tops golden.
test "a word that shows twice sells at the run that pays more, on either side" {
  (golden, better) = each((run(1, 2), run(1, 3)), (run(5, 6), run(4, 6)))
  var game = jam_twice(List.filled(4, run(1, 6)) + [golden, golden])
  tag = Sale { word: "JAM", run: better, demand: :featured, cents: 120 }
  expect game.offers() == [tag]
  expect game.sell("JAM") and not game.sell("JAM")
  expect game.sales == [tag] and game.offers() == []
}

test "a doughnut's tip goes by how closely its faces match" {
  expect after(recipe(4)).tip_cents() == 0
  expect after(recipe(5)).tip_cents() == 6 * 30
  expect after(recipe(6)).tip_cents() == 6 * 20

  // The first doughnut is turned back to 4 and 4, and the others go on to 3 and 5.
  expect after(recipe(6) + [run(1, 1)]).tip_cents() == 30 + 5 * 10
}

test "the stars need the featured word" {
  var game = after(recipe(5))
  game.sell("JAM")
  expect game.has_met(:sides) and game.has_met(:golden) and game.stars() == 0
  game.flip(run(1, 6))
  game.sell("GLAZED")
  expect game.stars() == 3
}

test "a burn ends the cooking and takes the stars" {
  var game = after([run(2, 4)])
  game.sell("GLAZED")
  for _ in 0..4 { game.flip(run(1, 1)) }
  expect game.stars() == 1
  expect game.flip(run(1, 1))
  expect game.row.is_burnt() and game.stars() == 0
  expect not game.flip(run(1, 6))
}

test "the chef sells everything that shows" {
  game = cooked_by_chef(glazed())
  expect prices_of(game.sales) == ["GLAZED 150", "GLAZE 35", "LAZE 20", "ZED 10", "JAM 35"]
  expect game.takings() == 250 + 180 and game.stars() == 3
}

// On the way, a word shows twice with a golden letter more on the right. At the left it was $4.95.
test "the chef sells a word that shows twice at its better run" {
  expect chef_takings(Pick.surprise(9265).batch()) == 500
}

// The model keeps each doughnut as its two letters and then its two shades, with the top first.
test "flips match a plain model" (runs: List<Run>) {
  batch = glazed()
  var game = Game(batch)
  var model = batch.start.doughnuts.map(it => (it.top.letter, it.under.letter, 0, 0))
  for each_run in runs {
    has_burnt = model.any(it => it.3 >= 6)
    expect game.flip(each_run) == not has_burnt
    if has_burnt { break }
    model[each_run.first..=each_run.last].reverse()
    for place, edit it in model {
      if each_run.first <= place <= each_run.last { it = (it.1, it.0, it.3, it.2) }
      it.3 += 1
    }
  }

  actual = game.row.doughnuts.map(it => {
    (it.top.letter, it.under.letter, Int(it.top.shade), Int(it.under.shade))
  })

  expect actual == model
}
