// The words that are a flip or two from the player's row.
import ./game { Game }
import ./row { Row, Run, all_runs }
import ./words

pub data Reach { one_flip: List<Text>, two_flips: List<Text> }

pub fn within_reach(game: Game) -> Reach {
  // The lists have exactly the new words that can be shown in that many flips, and no fewer.
  claim every word: Text {
    result.one_flip.has(word) == (is_new(game, word) and shows_in_one(game.row, word))
  }

  claim every word: Text {
    result.two_flips.has(word)
      == (is_new(game, word) and shows_in_two(game.row, word) and not shows_in_one(game.row, word))
  }

  claim is_in_order(result.one_flip) and is_in_order(result.two_flips)

  one_flip = new_words(game, safe_flips(game.row))
  two_flips = new_words(game, after_two_flips(game.row)).filter(word => not one_flip.has(word))
  Reach { one_flip, two_flips }
}

// Nobody is sent after a word that the rules wouldn't let them flip to and sell.
pub proof fn listed_words_can_be_sold(game: Game, word: Text) {
  claim if within_reach(game).one_flip.has(word) {
    any run: Run { can_sell(after_flip(game, run), word) }
  }

  claim if within_reach(game).two_flips.has(word) {
    any first: Run {
      any second: Run { can_sell(after_flip(after_flip(game, first), second), word) }
    }
  }

  // The flips that show a word are the ones after which it sells.
  prove every run: Run {
    if not game.row.flipped(run).is_burnt()
        and game.row.flipped(run).shows(word)
        and is_new(game, word) {
      can_sell(after_flip(game, run), word)
    }
  }

  prove every first: Run {
    every second: Run {
      row = game.row.flipped(first).flipped(second)
      if not game.row.flipped(first).is_burnt()
          and not row.is_burnt()
          and row.shows(word)
          and is_new(game, word) {
        can_sell(after_flip(after_flip(game, first), second), word)
      }
    }
  }
}

spec fn can_sell(game: Game, word: Str) -> Bool {
  not game.row.is_burnt() and game.is_for_sale(word)
}

fn after_flip(take game: Game, run: Run) -> Game {
  claim if not (old game).row.flipped(run).is_burnt() {
    result.row == (old game).row.flipped(run) and result.sales == (old game).sales
  }

  game.flip(run)
  game
}

// Whether the word is built in, unsold and not showing.
spec fn is_new(game: Game, word: Str) -> Bool {
  words.all.list.has(word) and not game.has_sold(word) and not game.row.shows(word)
}

spec fn shows_in_one(row: Row, word: Str) -> Bool {
  any run: Run {
    not row.flipped(run).is_burnt() and row.flipped(run).shows(word)
  }
}

spec fn shows_in_two(row: Row, word: Str) -> Bool {
  any run: Run {
    not row.flipped(run).is_burnt() and shows_in_one(row.flipped(run), word)
  }
}

// Longest first, and then alphabetically, with none twice.
spec fn is_in_order(list: [Text]) -> Bool {
  every b in 0..list.size {
    every a in 0..b {
      list[a].size > list[b].size or (list[a].size == list[b].size and list[a] < list[b])
    }
  }
}

// The rows that one flip leads to with nothing burnt. A burnt row stays burnt, so it has none.
fn safe_flips(row: Row) -> List<Row> {
  claim every next in result {
    not next.is_burnt() and any run: Run { next == row.flipped(run) }
  }

  claim every word: Text {
    (any next in result { next.shows(word) }) == shows_in_one(row, word)
  }

  claim every run: Run { row.flipped(run).is_burnt() or result.has(row.flipped(run)) }

  prove every run: Run { all_runs.has(run) }
  all_runs.map(run => row.flipped(run)).filter(next => not next.is_burnt())
}

fn after_two_flips(row: Row) -> List<Row> {
  claim every word: Text {
    (any last in result { last.shows(word) }) == shows_in_two(row, word)
  }

  firsts = safe_flips(row)
  var rows = List<Row>()
  for at, first in firsts {
    invariant every word: Text {
      (any last in rows { last.shows(word) })
        == (any done in firsts[..at] { shows_in_one(done, word) })
    }

    rows.append(safe_flips(first))
  }

  rows
}

fn new_words(game: Game, rows: [Row]) -> List<Text> {
  claim every word: Text {
    result.has(word) == (is_new(game, word) and any row in rows { row.shows(word) })
  }

  claim is_in_order(result)

  var shown = List<Text>()
  for at, row in rows {
    invariant every word: Text {
      shown.has(word) == (words.all.list.has(word) and any done in rows[..at] { done.shows(word) })
    }

    shown.append(words_on(row))
  }

  in_order(shown.filter(word => not game.has_sold(word) and not game.row.shows(word)))
}

fn words_on(row: Row) -> List<Text> {
  claim every word: Text {
    result.has(word) == (words.all.list.has(word) and row.shows(word))
  }

  words.found_in(row.tops())
}

fn in_order(list: [Text]) -> List<Text> {
  claim every word: Text { result.has(word) == list.has(word) }
  claim is_in_order(result)

  var distinct = List<Text>()
  for word in list {
    invariant every b in 0..distinct.size {
      every a in 0..b { distinct[a] != distinct[b] }
    }

    if not distinct.has(word) { distinct.push(word) }
  }

  distinct.sorted_by(word => (-word.size, word[..]))
}
