// What the player has done with the batch that's open. The game is worked out from this, by the
// rules, so nothing that's saved or tampered with can put it in a state that they don't allow.
import json { Json }
import ./batch { Batch }
import ./game { Game }
import ./menu { Pick }
import ./row { Run }

pub type Step = flip(Run) | sell(Text)
pub Step is Json

pub data Session { pick: Pick = :numbered(1), steps: List<Step> = [] }
pub Session is Json

pub fn Session.play(self, batch: Batch) -> Game {
  var game = Game(batch)
  for step in @steps {
    match step {
      :flip(run) => game.flip(run)
      :sell(word) => game.sell(word)
    }
  }

  game
}

// Goes back to just before the last flip, which also takes back whatever was sold after it.
pub fn Session.undo(edit self) {
  last_flip = @steps.find_last_where(step => step is :flip(_)) else return
  @steps.truncate(last_flip)
}
