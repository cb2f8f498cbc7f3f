// What a three-star game wins for its takings.
import json { Json }
import ./game { Game }

pub table Rosette | title: Str {
  bronze          | "Bronze"
  silver          | "Silver"
  gold            | "Gold"
}

pub Rosette is Json

// A better rosette has a higher rank.
pub table rank(rosette: Rosette?) -> Int {
  none          => 0
  some(:bronze) => 1
  some(:silver) => 2
  some(:gold)   => 3
}

// Once a batch's gold has been given up, a game that would have won it wins silver.
pub fn without_gold(rosette: Rosette?) -> Rosette? {
  claim rank(result) == min(rank(rosette), rank(:silver))

  if rosette == :gold { :silver } else { rosette }
}

// All takings are a whole number of these, as `Game.takings` claims.
const coin = 5

// The takings that a batch's rosettes are measured against.
pub data Marks { chef: Int, master: Int, is_gold_given_up: Bool = false }
  where chef <= master and chef % coin == 0

// Bronze needs a coin more than the chef takes, but never more than gold does. The till shows it
// before the master is found, when `master` is none.
pub fn bronze_mark(chef: Int, master: Int?) -> Int {
  if master is some(gold) { min(chef + coin, gold) } else { chef + coin }
}

pub fn Marks.needed_for(self, rosette: Rosette) -> Int {
  claim if rosette == :gold { result == @master }
  claim if rosette == :bronze and @master >= @chef + 5 { result == @chef + 5 }

  // Halfway, rounded up to 5¢.
  claim if rosette == :silver { result % 5 == 0 and 0 <= 2 * result - (@chef + @master) < 10 }

  match rosette {
    :bronze => bronze_mark(@chef, @master)
    :silver => (@chef + @master).ceil_div(2 * coin) * coin
    :gold => @master
  }
}

// The till never asks more for a lesser rosette, even where the master only ties with the chef.
pub proof fn marks_rise_with_rank(marks: Marks) {
  require marks.master % 5 == 0
  claim marks.needed_for(:bronze) <= marks.needed_for(:silver) <= marks.needed_for(:gold)
}

// The highest rosette that these takings meet, of those that can still be won.
fn Marks.met_by(self, cents: Int) -> Rosette? {
  if cents >= @needed_for(:gold) {
    return if @is_gold_given_up { :silver } else { :gold }
  }

  if cents >= @needed_for(:silver) { return :silver }
  if cents >= @needed_for(:bronze) { :bronze } else { none }
}

// The next rosette up, and how much more it needs.
pub data Gap { rosette: Rosette, cents: Int }

// Marks can be level, so the next rosette is whichever the nearest mark above would win.
pub fn Marks.gap_from(self, cents: Int) -> Gap? {
  claim (result is none) == (cents >= @master or (@is_gold_given_up and @met_by(cents) == :silver))
  claim if result is some(gap) {
    gap.cents > 0
      and @met_by(cents + gap.cents) == gap.rosette
      and rank(gap.rosette) > rank(@met_by(cents))
  }

  // No smaller sum of whole coins would do.
  claim if result is some(gap) {
    every more in 0..gap.cents {
      if (cents + more) % 5 == 0 { @met_by(cents + more) == @met_by(cents) }
    }
  }

  won = rank(@met_by(cents))
  if won == rank(@met_by(@master)) { return none }
  nearest = try Rosette.all.filter(it => rank(it) > won).map(it => @needed_for(it)).min()
  Gap { rosette: @met_by(nearest) else panic("a mark wins a rosette"), cents: nearest - cents }
}

// Words that are still showing count as sold.
pub fn Marks.won_by(self, game: Game) -> Rosette? {
  spec has_stars = game.as_served().stars() == 3
  spec cents = game.as_served().takings()
  spec is_silver = cents >= @needed_for(:silver)
  spec is_gold = cents >= @master and not @is_gold_given_up
  claim (result == :gold) == (has_stars and is_gold)
  claim (result == :silver) == (has_stars and (is_silver or cents >= @master) and not is_gold)
  claim (result == :bronze) == (has_stars and cents > @chef and not is_silver and cents < @master)

  served = game.as_served()
  if served.stars() == 3 { @met_by(served.takings()) } else { none }
}
