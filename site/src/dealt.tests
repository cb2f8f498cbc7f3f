// A saved game or a best result names its batch only by a number, a date or a seed, so each of
// those has to go on dealing the same puzzle. dealt.txt records what players have been given, and
// a change that makes these tests fail would spoil their saves.
import json
import test_tabs { css }
import ./game { chef_takings }
import ./menu { Pick, batch_count }
import ./playing { open_shop, tops, undersides }
import ./prices { money }
import ./samples { ends }

// Each line is a pick as it's saved, and then its batch as `describe` writes it. There's every
// numbered batch, a special and a surprise for every featured word, and some far dates and seeds.
// The last seven would change if dealing took notice of more words: four in their letters, and
// three in the chef's last flip.
const dealt: Str = embed "dealt.txt"

fn recorded() -> List<(Pick, Text)> {
  dealt.lines().map(line => {
    (saved, some(batch)) = line.cut(' ') else panic("each line has a pick and a batch")
    pick = json.try_decode<Pick>(saved) else panic("a saved pick can no longer be read: {saved}")
    (pick, Text(batch))
  })
}

// The tops, the undersides, the orders, the recipe and the chef's takings.
fn describe(pick: Pick) -> Text {
  batch = pick.batch()
  hidden = batch.start.doughnuts.map(it => "{Char(it.under.letter)}").join("")
  recipe = batch.recipe.map(ends).map(((first, last)) => "{first}{last}").join(" ")
  "{batch.start.tops()}/{hidden} {batch.orders().join(",")} {recipe} {chef_takings(batch)}"
}

test "every number, date and seed deals the batch that it always has" {
  set_time_limit(120s)
  for (pick, batch) in recorded() { expect (pick, describe(pick)) == (pick, batch) }
}

test "no numbered batch is left out of the record" {
  picks = recorded().map(it => it.0)
  for number in 1..=batch_count { expect picks.has(:numbered(number)) }
}

// The page runs as JavaScript, whose arithmetic is its own, so this tries large numbers there.
test "the page deals a saved game the same batch" with test_tabs {
  saved = each(
    `{"numbered":18}`,
    `{"daily":"0001-12-31"}`,
    `{"daily":"2027-01-09"}`,
    `{"surprise":999999999}`,
    `{"surprise":4294967295}`,
  )

  line = dealt.lines().first_where(it => it.starts_with(saved)) else panic("it's recorded")
  fields = line.words().list()
  tab = open_shop(pick: saved)
  expect "{tops(tab)}/{undersides(tab)}" == fields[1]
  expect tab.texts(css(".ticket strong")).join(",") == fields[2]
  cents = fields.last()?.to_int() else panic("a line ends with the takings")
  expect tab.texts(css(".marks dd")) == [money(cents)]
}
