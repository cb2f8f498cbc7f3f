// The best that the player has done with each batch.
import json { Json }
import ./game { Game }
import ./menu { Pick, batch_count }
import ./prices
import ./rosettes { Marks, Rosette, rank, without_gold }

pub type Stars = Int where 0 <= it <= 3

pub data Best { stars: Stars = 0, cents: Int = 0, rosette: Rosette? = none }
pub Best is Json

// What a game puts on record when it's served or left. Words that are still showing count as sold.
// Only a game with three stars needs the marks.
pub fn score_of(pick: Pick, game: Game, marks: Marks?) -> Best? {
  require marks is not none or game.as_served().stars() < 3

  // Only a surprise, a burn or an unfilled featured order goes unrecorded.
  claim (result is none)
    == (pick is :surprise(_) or game.row.is_burnt() or not is_filled(game, game.batch.featured))

  // Nothing that the player has earned is left out, and nothing is added.
  claim if result is some(score) {
    for_sides = if game.batch.sides.all(side => is_filled(game, side)) { 1 } else { 0 }
    score.stars == 1 + for_sides + (if game.row.is_golden() { 1 } else { 0 })
  }

  claim if result is some(score) {
    for_words = game.sales.sum(sale => sale.cents) + game.offers().sum(offer => offer.cents)
    score.cents == for_words + game.row.doughnuts.sum(prices.listed_tip)
  }

  // The rosette is this game's own, and only three stars win one.
  claim if result is some(score) and marks is some(known) { score.rosette == known.won_by(game) }
  claim if result is some(score) and score.stars < 3 { score.rosette is none }

  served = game.as_served()
  if served.stars() == 0 or pick is :surprise(_) { return none }
  Best { stars: served.stars(), cents: served.takings(), rosette: marks?.won_by(game) }
}

spec fn is_filled(game: Game, order: Str) -> Bool { game.has_sold(order) or game.row.shows(order) }

// Serve sells what's showing before it records the game, and leaving doesn't.
pub proof fn leaving_records_what_serving_would(pick: Pick, game: Game, marks: Marks?) {
  require marks is not none or game.as_served().stars() < 3
  claim score_of(pick, game, marks) == score_of(pick, game.as_served(), marks)

  // Selling them all leaves nothing on offer.
  served = game.as_served()
  prove every offer in served.offers() { not served.is_for_sale(offer.word) }
  prove served.offers().is_empty()

  // So doing it again changes nothing.
  prove identical(served.as_served(), served)
}

// `given_up` has the batches whose gold was given up to watch the master, surprises among them.
pub data Records { bests: Map<Pick, Best> = Map(), given_up: Set<Pick> = Set() }
pub Records is Json

pub fn Records.best(self, pick: Pick) -> Best { @bests.get(pick) else Best {} }

// The most stars and the most cents may come from different tries, so they never decide a rosette.
pub fn Records.add(edit self, pick: Pick, score: Best) {
  claim @best(pick).stars == max(score.stars, old @best(pick).stars)
  claim @best(pick).cents == max(score.cents, old @best(pick).cents)

  // A batch whose gold was given up records silver at most, whatever the caller knew.
  spec earned =
    min(rank(score.rosette), rank(if old @given_up.has(pick) { :silver } else { :gold }))
  claim rank(@best(pick).rosette) == max(earned, rank(old @best(pick).rosette))
  claim identical(@given_up, old @given_up)

  claim every other: Pick { other == pick or @best(other) == (old self).best(other) }

  // Playing never costs anyone what they've earned, on this batch or another.
  claim every other: Pick {
    @best(other).stars >= (old self).best(other).stars
      and @best(other).cents >= (old self).best(other).cents
      and rank(@best(other).rosette) >= rank((old self).best(other).rosette)
  }

  rosette = if @given_up.has(pick) { without_gold(score.rosette) } else { score.rosette }
  @raise(pick, Best { ..score, rosette })
}

// Keeps the better of each part, whether or not the batch's gold has been given up.
pub fn Records.raise(edit self, pick: Pick, score: Best) {
  @bests[pick] = @best(pick).raised_to(score)
}

fn Best.raised_to(self, score: Best) -> Best {
  Best {
    stars: max(@stars, score.stars),
    cents: max(@cents, score.cents),
    rosette: if rank(score.rosette) > rank(@rosette) { score.rosette } else { @rosette },
  }
}

// Takes in what another copy of the records has.
pub fn Records.merge(edit self, other: Records) {
  // Nothing that's in either is lost or lowered, and nothing is made up.
  claim every pick: Pick {
    if other.bests.get(pick) is some(theirs) {
      is_better_of(@best(pick), (old self).best(pick), theirs)
    } else {
      @best(pick) == (old self).best(pick)
    }
  }

  claim every pick: Pick {
    @given_up.has(pick) == ((old @given_up).has(pick) or other.given_up.has(pick))
  }

  for pick, theirs in other.bests { @raise(pick, theirs) }
  for pick in other.given_up { _ = @given_up.add(pick) }
}

// Whether merging the other copy into this one would change nothing.
pub fn Records.has_all_of(self, other: Records) -> Bool {
  // A merge that's skipped for this reason loses nothing.
  claim every pick: Pick {
    if result and other.bests.get(pick) is some(theirs) {
      is_better_of(@best(pick), @best(pick), theirs)
    }
  }

  claim every pick: Pick {
    if result and other.given_up.has(pick) { @given_up.has(pick) }
  }

  for pick, theirs in other.bests {
    if @bests.get(pick) != @best(pick).raised_to(theirs) { return false }
  }

  for pick in other.given_up {
    if not @given_up.has(pick) { return false }
  }

  true
}

spec fn is_better_of(best: Best, a: Best, b: Best) -> Bool {
  best.stars == max(a.stars, b.stars)
    and best.cents == max(a.cents, b.cents)
    and rank(best.rosette) == max(rank(a.rosette), rank(b.rosette))
}

// A gold that's already on record is kept.
pub fn Records.give_up_gold(edit self, pick: Pick) {
  claim identical(@bests, old @bests)
  claim @given_up.has(pick) == (old @given_up.has(pick) or @best(pick).rosette != :gold)
  claim every other: Pick {
    other == pick or @given_up.has(other) == (old @given_up).has(other)
  }

  if @best(pick).rosette != :gold { _ = @given_up.add(pick) }
}

pub fn Records.numbered_stars(self) -> Int {
  var stars = 0
  for number in 1..=batch_count { stars += @best(:numbered(number)).stars }
  stars
}

// How many numbered batches have this as their best rosette.
pub fn Records.numbered_with(self, rosette: Rosette) -> Int {
  var batches = 0
  for number in 1..=batch_count {
    if @best(:numbered(number)).rosette == rosette { batches += 1 }
  }

  batches
}
