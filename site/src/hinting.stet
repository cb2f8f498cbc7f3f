// The hint that's on show, if the player has asked for one.
import ./game { Game }
import ./hints { Hint, hint_for }
import ./paddle
import ./shop

// A hint is good only for the game that it was asked for.
var asked: (Game, Hint)? = none

pub live hint = if @asked is some((game, hint)) and game == shop.game { some(hint) } else { none }

pub fn ask() {
  paddle.put_down()
  if shop.can_flip { @asked = (shop.game, hint_for(shop.game)) }
}
