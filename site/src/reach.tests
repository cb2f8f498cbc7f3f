import sim
import ./menu { Pick }

// The fewest flips, up to two, after which the rules would let the word be sold unburnt.
fn flips_to_sell(games: [List<Game>], word: Str) -> Int? {
  for flips, reached in games {
    for game in reached {
      if not game.row.is_burnt() and game.row.shows(word) and not game.has_sold(word) {
        var selling = copy game
        expect selling.sell(word)
        return flips
      }
    }
  }

  none
}

fn after_any_flip(game: Game) -> List<Game> {
  all_runs.filter_map(run => {
    var next = copy game
    if next.flip(run) { some(next) } else { none }
  })
}

type Flips = Int where 0 <= it <= 11

// Random flips soon burn something, so this takes a safe one for as long as there is one.
test "the words within reach match a try of every word after every flip" (seed: u32, flips: Flips) {
  set_time_limit(5m)
  var game = Game(Pick.surprise(seed).batch())
  for _ in 0..flips {
    if sim.one_of([true, false]) { game.sell_all() }
    safe = all_runs.filter(run => not game.row.flipped(run).is_burnt())
    game.flip(sim.one_of(if safe.is_empty() { all_runs } else { safe }))
  }

  once = after_any_flip(game)
  games = [List.filled(1, game), once, once.flat_map(after_any_flip)]
  letters = game.row.doughnuts.flat_map(it => [it.top.letter, it.under.letter])
  var expected = Reach { one_flip: [], two_flips: [] }
  for size in reverse 3..=6 {
    for word in words.all.list {
      if word.size != size or not word.bytes.all(letter => letters.has(letter)) { continue }
      match flips_to_sell(games, word) {
        some(1) => expected.one_flip.push(word)
        some(2) => expected.two_flips.push(word)
        else => {}
      }
    }
  }

  expect within_reach(game) == expected
}
