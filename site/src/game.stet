// One batch as it's cooked: the flips so far, and the words that have been sold.
import ./batch { Batch }
import ./prices { Demand }
import ./row { Row, Run, is_same_doughnut, most_flips, row_size }
import ./words

// A word, the run that shows it, and its price there.
pub data Sale { key word: Text, run: Run, demand: Demand, cents: Int }

pub type Game {
  pub readonly batch: Batch,
  pub readonly row: Row,
  pub readonly flips: List<Run> = [],
  pub readonly sales: List<Sale> = [],
}
  // The row is what these flips make of the batch, so a player who copies a recipe gets its result.
  claim @row == @batch.start.after(@flips)
  // Ten moves is the most that a batch can take unburnt.
  claim @flips.size <= most_flips or (@flips.size == most_flips + 1 and @row.is_burnt())
  // Each of the batch's doughnuts is in the row once, with the two different letters that it began
  // with.
  claim every doughnut in @row.doughnuts {
    is_same_doughnut(doughnut, @batch.start.doughnuts[doughnut.id])
  }
  claim every a in 0..row_size {
    every b in 0..a { @row.doughnuts[a].id != @row.doughnuts[b].id }
  }
  claim every doughnut in @row.doughnuts { doughnut.top.letter != doughnut.under.letter }
  // Every move has browned every doughnut once, on one face or the other.
  claim every doughnut in @row.doughnuts {
    doughnut.top.shade + doughnut.under.shade == @flips.size
  }
  // Every price is a whole number of 5¢ coins.
  claim @sales.sum(sale => sale.cents) % 5 == 0
  // Only built-in words are sold, and none of them twice.
  claim every sale in @sales { words.is_built_in(sale.word) }
  claim every a in 0..@sales.size {
    every b in 0..a { @sales[a].word != @sales[b].word }
  }

pub fn Game.new(take batch: Batch) -> Game {
  claim result.batch == batch and result.flips.is_empty() and result.sales.is_empty()

  Game { row: batch.start, batch }
}

// Makes a move, unless something has burnt, which ends the cooking.
pub fn Game.flip(edit self, run: Run) -> ignorable Bool {
  claim result == not (old @row).is_burnt()
  claim if result {
    @row == (old @row).flipped(run) and @flips == old @flips + [run]
  }

  claim if result {
    @sales == old @sales and @batch == old @batch
  } else {
    identical(self, old self)
  }

  if @row.is_burnt() { return false }
  @row = @row.flipped(run)
  @flips.push(run)
  true
}

pub fn Game.has_sold(self, word: Str) -> Bool { @sales.any(sale => sale.word == word) }

// Any built-in word that shows along the row can be sold, once.
pub spec fn Game.is_for_sale(self, word: Str) -> Bool {
  words.all.list.has(word) and @row.shows(word) and every sale in @sales { sale.word != word }
}

// What a tag's word would sell for on the run that starts at this place.
spec fn Game.price_at(self, tag: Sale, first: Int) -> Int {
  prices.listed_price(@row.doughnuts[first..first + tag.word.size], tag.demand)
}

// A tag is for the run that pays most for its word, or the leftmost of those on a tie, at the
// listed price of those doughnuts.
pub spec fn Game.is_true_tag(self, tag: Sale) -> Bool {
  Run { first, last } = tag.run
  last - first + 1 == tag.word.size
    and @row.spells_at(tag.word, first)
    and (every earlier in 0..first {
      if @row.spells_at(tag.word, earlier) { @price_at(tag, earlier) < tag.cents }
    })
    and (every later in first + 1..row_size {
      if @row.spells_at(tag.word, later) { @price_at(tag, later) <= tag.cents }
    })
    and (tag.demand == :featured) == (tag.word == @batch.featured)
    and (tag.demand == :side) == (tag.word != @batch.featured and @batch.sides.has(tag.word))
    and tag.cents == prices.listed_price(@row.doughnuts[first..=last], tag.demand)
}

// The tie-break leaves a word only one true tag.
proof fn one_true_tag(game: Game, a: Sale, b: Sale) {
  claim if game.is_true_tag(a) and game.is_true_tag(b) and a.word == b.word { a == b }
}

// What this word would sell for now, or none if it can't be sold.
fn Game.offer_for(self, word: Str) -> Sale? {
  claim (result is not none) == @is_for_sale(word)
  claim if result is some(offer) { offer.word == word and @is_true_tag(offer) }

  if word.is_empty() or not words.is_built_in(word) or @has_sold(word) { return none }
  (tops, demand) = (@row.tops(), @demand_for(word))
  var best: Sale? = none
  for first in 0..=row_size - word.size {
    if not tops.bytes[first..].starts_with(word) { continue }
    run = Run { first, last: first + word.size - 1 }
    cents = prices.for_word(@row.doughnuts[run.first..=run.last], demand)
    if best is some(earlier) and earlier.cents >= cents { continue }
    best = Sale { word, run, demand, cents }
  }

  best
}

fn Game.demand_for(self, word: Str) -> Demand {
  if word == @batch.featured {
    :featured
  } else if @batch.sides.has(word) {
    :side
  } else {
    :passing
  }
}

// Every word that can be sold now, longest first.
pub fn Game.offers(self) -> List<Sale> {
  claim every word in words.all.list {
    if @is_for_sale(word) {
      any offer in result { offer.word == word }
    }
  }

  claim every offer in result { @is_for_sale(offer.word) and @is_true_tag(offer) }
  claim every a in 0..result.size {
    every b in 0..a { result[a].word != result[b].word }
  }

  // Nobody is short-changed: no run of the row would fetch more for a word than its tag asks.
  claim every offer in result {
    every first in 0..row_size {
      if @row.spells_at(offer.word, first) { @price_at(offer, first) <= offer.cents }
    }
  }

  words.found_in(@row.tops()).filter_map(word => @offer_for(word))
}

// Selling isn't a move, so the doughnuts stay where they are and nothing browns.
pub fn Game.sell(edit self, word: Str) -> ignorable Bool {
  claim result == (old self).is_for_sale(word)
  claim if result { @has_sold(word) and @word_cents() > old @word_cents() }
  claim if not result { identical(self, old self) }
  claim every sale in old @sales { @sales.has(sale) }
  claim identical(self, Game { ..old self, sales: @sales })

  // It adds the word's tag and no other sale, and the takings rise by the price on that tag.
  claim every tag in old @offers() {
    if tag.word == word {
      @sales == old @sales + [tag] and @takings() == old @takings() + tag.cents
    }
  }

  sale = @offer_for(word) else return false
  @sales.push(sale)
  true
}

pub fn Game.sell_all(edit self) {
  claim every word in words.all.list {
    if @row.shows(word) { @has_sold(word) }
  }

  claim every sale in old @sales { @sales.has(sale) }
  claim @sales == old @sales + old @offers()
  claim identical(self, Game { ..old self, sales: @sales })

  tags = @offers()
  for sold, tag in tags {
    invariant @sales == old @sales + tags[..sold]

    // Earlier sales haven't changed this word's tag.
    prove @is_for_sale(tag.word) and @is_true_tag(tag)
    prove every offer in @offers() {
      if offer.word == tag.word { offer == tag }
    } by {
      one_true_tag(self, offer, tag)
    }

    @sell(tag.word)
  }
}

// The game once whatever still shows has been sold.
pub fn Game.as_served(take self) -> Game {
  @sell_all()
  self
}

pub fn Game.word_cents(self) -> Int { @sales.sum(sale => sale.cents) }

// The tips that the doughnuts would earn if they were served now.
pub fn Game.tip_cents(self) -> Int {
  @row.doughnuts.sum(doughnut => prices.finish_of(doughnut).cents)
}

pub fn Game.takings(self) -> Int {
  claim result == @sales.sum(sale => sale.cents) + @row.doughnuts.sum(prices.listed_tip)
  claim result % 5 == 0

  @word_cents() + @tip_cents()
}

// Each goal is worth a star.
pub type Goal = featured | sides | golden

pub fn Game.has_met(self, goal: Goal) -> Bool {
  if @row.is_burnt() { return false }
  match goal {
    :featured => @has_sold(@batch.featured)
    :sides => @batch.sides.all(side => @has_sold(side))
    :golden => @row.is_golden()
  }
}

// The other goals count only once the featured word has been sold.
pub fn Game.stars(self) -> Int {
  claim 0 <= result <= 3
  claim (result > 0) == (@has_sold(@batch.featured) and not @row.is_burnt())
  claim (result == 3) == (@batch.orders().all(word => @has_sold(word)) and @row.is_golden())
  claim if result > 0 {
    (result == 1) == (not @row.is_golden() and any side in @batch.sides { not @has_sold(side) })
  }

  if not @has_met(:featured) { return 0 }
  1 + (if @has_met(:sides) { 1 } else { 0 }) + (if @has_met(:golden) { 1 } else { 0 })
}

// Following a recipe is selling whatever shows as the batch opens, and then all after each flip.
pub fn following(batch: Batch, recipe: [Run]) -> Game {
  claim result.batch == batch and (result.flips == recipe or result.row.is_burnt())
  claim result.flips.size <= recipe.size and result.flips == recipe[..result.flips.size]
  claim result.offers().is_empty()

  // The chef's recipe burns nothing, wherever it's stopped.
  claim if recipe.size <= batch.recipe.size and recipe == batch.recipe[..recipe.size] {
    result.flips == recipe and not result.row.is_burnt()
  }

  claim if recipe == batch.recipe { result.stars() == 3 }

  var game = Game(batch)
  game.sell_all()
  for made, run in recipe {
    invariant game.batch == batch and game.flips == recipe[..made]
    invariant every word in words.all.list {
      every earlier in 0..=made {
        if batch.start.after(recipe[..earlier]).shows(word) { game.has_sold(word) }
      }
    }

    if not game.flip(run) { break }
    game.sell_all()
  }

  prove every offer in game.offers() { not game.is_for_sale(offer.word) }
  game
}

// The chef follows the batch's own recipe.
pub fn cooked_by_chef(batch: Batch) -> Game {
  claim result.batch == batch and result.flips == batch.recipe
  claim not result.row.is_burnt()

  // Every batch can be won, by moves and sales that a player can make.
  claim result.stars() == 3

  following(batch, batch.recipe)
}

pub fn chef_takings(batch: Batch) -> Int {
  claim result % 5 == 0

  cooked_by_chef(batch).takings()
}
