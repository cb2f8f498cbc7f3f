// Works out what the open game has won, and puts that on record.
import ./ledger
import ./menu { Pick }
import ./records { Best, score_of }
import ./rivals
import ./shop

// `score` is none if there's nothing to record. `has_gold` is whether this game or a recorded one
// has won the batch's gold.
pub data Ruling { pick: Pick, score: Best?, has_gold: Bool }

// Judges the open game as if it were served. This reads storage, and may run the master's search.
pub fn weigh_game() -> Ruling {
  // Three stars can't wait for the search, since the tab could close before it ends.
  if shop.game.as_served().stars() == 3 { _ = rivals.find_master_now() }

  // Another tab may have won or given up the gold without this one hearing.
  ledger.read_again()

  Ruling {
    pick: shop.pick,
    score: score_of(shop.pick, shop.game, rivals.marks),
    has_gold: rivals.marks?.won_by(shop.game) == :gold
      or ledger.records.best(shop.pick).rosette == :gold,
  }
}

pub fn record(ruling: Ruling) {
  if ruling.score is some(earned) { ledger.record(ruling.pick, earned) }
}
