// What the player has done with the batch that's open. The game is worked out from this, by the
// rules, so nothing that's saved or tampered with can put it in a state that they don't allow.
import json { Json }
import ./batch { Batch }
import ./game { Game }
import ./menu { Pick }
import ./row { Run }

pub type Step = flip(Run) | sell(Text)
pub Step is Json

pub data Session { pick: Pick = :numbered(1), steps: List<Step> = [] }
pub Session is Json

pub fn Session.play(self, batch: Batch) -> Game {
  claim result == game_after(batch, @steps)

  // The flips are the saved ones, in order, and only a burn leaves any out.
  spec saved = @steps.filter_map(step => if step is :flip(run) { some(run) } else { none })
  claim result.batch == batch and result.flips == saved[..min(result.flips.size, saved.size)]
  claim result.flips == saved or result.row.is_burnt()

  var game = Game(batch)
  for at, step in @steps {
    invariant game == game_after(batch, @steps[..at])

    match step {
      :flip(run) => game.flip(run)
      :sell(word) => game.sell(word)
    }
  }

  game
}

// Goes back to just before the last flip, which also takes back whatever was sold after it.
// An old save may have a flip after a burn. That one was never made, so it doesn't count.
pub fn Session.undo(edit self, batch: Batch) {
  spec made = game_after(batch, old @steps).flips.size
  claim @pick == old @pick
  claim if made == 0 { identical(self, old self) }
  claim if made > 0 { game_after(batch, @steps).flips.size == made - 1 }

  // The game is again just what it was when that flip was made: the row, the browning and the
  // sales.
  claim every at in 0..old @steps.size {
    before = game_after(batch, old @steps[..at])
    after = game_after(batch, old @steps[..at + 1])
    if before.flips.size < made and after.flips.size == made { game_after(batch, @steps) == before }
  }

  var row = batch.start, kept = @steps.size
  for at, step in @steps {
    spec so_far = game_after(batch, @steps[..at])

    invariant row == so_far.row
    invariant every earlier in 0..=at {
      game_after(batch, @steps[..earlier]).flips.size <= so_far.flips.size
    }

    invariant if so_far.flips.is_empty() {
      kept == @steps.size
    } else {
      0 <= kept < at and game_after(batch, @steps[..kept]).flips.size == so_far.flips.size - 1
    }

    invariant every earlier in 0..=at {
      (game_after(batch, @steps[..earlier]).flips.size < so_far.flips.size)
        == (kept < at and earlier <= kept)
    }

    if step is :flip(run) and not row.is_burnt() {
      row = row.flipped(run)
      kept = at
    }
  }

  @steps.truncate(kept)
}

// What a list of steps means, for the claims: each is tried once, in order, on a new game.
fn game_after(batch: Batch, steps: [Step]) -> Game {
  last = steps.last() else return Game(copy batch)
  var game = game_after(batch, steps[..steps.size - 1])
  match last {
    :flip(run) => game.flip(run)
    :sell(word) => game.sell(word)
  }

  game
}
