// The best that the player has done with each batch.
import json { Json }
import ./game { Game }
import ./menu { Pick, batch_count }
import ./prices

pub type Stars = Int where 0 <= it <= 3

pub data Best { stars: Stars = 0, cents: Int = 0 }
pub Best is Json

// What a game puts on record when it's served or left. Words that are still showing count as sold.
pub fn score_of(pick: Pick, game: Game) -> Best? {
  // Only a surprise, a burn or an unfilled featured order goes unrecorded.
  claim (result is none)
    == (pick is :surprise(_) or game.row.is_burnt() or not is_filled(game, game.batch.featured))

  // Nothing that the player has earned is left out, and nothing is added.
  claim if result is some(score) {
    for_sides = if game.batch.sides.all(side => is_filled(game, side)) { 1 } else { 0 }
    score.stars == 1 + for_sides + (if game.row.is_golden() { 1 } else { 0 })
  }

  claim if result is some(score) {
    for_words = game.sales.sum(sale => sale.cents) + game.offers().sum(offer => offer.cents)
    score.cents == for_words + game.row.doughnuts.sum(prices.listed_tip)
  }

  served = game.as_served()
  if served.stars() == 0 or pick is :surprise(_) { return none }
  Best { stars: served.stars(), cents: served.takings() }
}

spec fn is_filled(game: Game, order: Str) -> Bool { game.has_sold(order) or game.row.shows(order) }

// Serve sells what's showing before it records the game, and leaving doesn't.
pub proof fn leaving_records_what_serving_would(pick: Pick, game: Game) {
  claim score_of(pick, game) == score_of(pick, game.as_served())

  // Selling them all leaves nothing on offer.
  served = game.as_served()
  prove every offer in served.offers() { not served.is_for_sale(offer.word) }
  prove served.offers().is_empty()

  // So doing it again changes nothing.
  prove identical(served.as_served(), served)
}

pub data Records { bests: Map<Pick, Best> = Map() }
pub Records is Json

pub fn Records.best(self, pick: Pick) -> Best { @bests.get(pick) else Best {} }

// The most stars and the most cents may come from different tries.
pub fn Records.add(edit self, pick: Pick, score: Best) {
  claim @best(pick).stars == max(score.stars, old @best(pick).stars)
  claim @best(pick).cents == max(score.cents, old @best(pick).cents)

  claim every other: Pick { other == pick or @best(other) == (old self).best(other) }

  // Playing never costs anyone what they've earned, on this batch or another.
  claim every other: Pick {
    @best(other).stars >= (old self).best(other).stars
      and @best(other).cents >= (old self).best(other).cents
  }

  before = @best(pick)
  @bests[pick] = Best {
    stars: max(before.stars, score.stars),
    cents: max(before.cents, score.cents),
  }
}

pub fn Records.numbered_stars(self) -> Int {
  var stars = 0
  for number in 1..=batch_count { stars += @best(:numbered(number)).stars }
  stars
}
