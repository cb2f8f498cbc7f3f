// The words that are a flip or two from the player's row.
import ./game { Game }
import ./row { Row, Run, all_runs }
import ./words

pub data Reach { one_flip: List<Text>, two_flips: List<Text> }

pub fn within_reach(game: Game) -> Reach {
  // The lists have exactly the new words that can be shown in that many flips, and no fewer.
  claim every word: Text {
    result.one_flip.has(word) == (is_new(game, word) and shows_in_one(game.row, word))
  }

  claim every word: Text {
    result.two_flips.has(word)
      == (is_new(game, word) and shows_in_two(game.row, word) and not shows_in_one(game.row, word))
  }

  claim is_in_order(result.one_flip) and is_in_order(result.two_flips)

  next_rows = safe_flips(game.row)
  one_flip = new_words(game, next_rows)
  two_flips = new_words(game, next_rows.flat_map(safe_flips)).filter(word => not one_flip.has(word))
  Reach { one_flip, two_flips }
}

// Whether the word is built in, unsold and not showing.
spec fn is_new(game: Game, word: Str) -> Bool {
  words.all.list.has(word) and not game.has_sold(word) and not game.row.shows(word)
}

spec fn shows_in_one(row: Row, word: Str) -> Bool {
  any run: Run {
    not row.flipped(run).is_burnt() and row.flipped(run).shows(word)
  }
}

spec fn shows_in_two(row: Row, word: Str) -> Bool {
  any run: Run {
    not row.flipped(run).is_burnt() and shows_in_one(row.flipped(run), word)
  }
}

// Longest first, and then alphabetically, with none twice.
spec fn is_in_order(list: [Text]) -> Bool {
  every b in 0..list.size {
    every a in 0..b {
      list[a].size > list[b].size or (list[a].size == list[b].size and list[a] < list[b])
    }
  }
}

// The rows that one flip leads to with nothing burnt. A burnt row stays burnt, so it has none.
fn safe_flips(row: Row) -> List<Row> {
  all_runs.map(run => row.flipped(run)).filter(next => not next.is_burnt())
}

fn new_words(game: Game, rows: [Row]) -> List<Text> {
  var found = List<Text>()
  for row in rows {
    for word in words.found_in(row.tops()) {
      if not found.has(word) and not game.has_sold(word) and not game.row.shows(word) {
        found.push(word)
      }
    }
  }

  found.sorted_by(word => (-word.size, word[..]))
}
