// The fryer: the channel of oil, and a numbered knob under each doughnut.
import ./channel { Channel }
import ./paddle
import ./row { Doughnut, Face }
import ./shop

pub view Fryer() {
  <section class="fryer" aria-label="Fryer">
    <div class="glass"><Channel row={shop.game.row}/></div>
    <div class="knobs">
      for place, doughnut in shop.game.row.doughnuts key place {
        <button
          class="plain knob"
          aria-label="Doughnut {place + 1}"
          aria-description={describe(doughnut)}
          aria-pressed={paddle.anchor == place}
          disabled={not shop.can_flip}
          on.click={paddle.choose(place)}
          on.focus={paddle.aim_at(place)}
          on.pointerenter={paddle.aim_at(place)}
        >
          "{place + 1}"
        </button>
      }
    </div>
  </section>
}

fn describe(doughnut: Doughnut) -> Text {
  "{describe_face(doughnut.top)} on top, and {describe_face(doughnut.under)} in the oil"
}

fn describe_face(face: Face) -> Text { "{Char(face.letter)} at shade {face.shade}" }
