// The fryer: the channel of oil, and a numbered knob under each doughnut.
import ./channel { Channel, Nudge }
import ./display
import ./hinting
import ./layout
import ./ledger
import ./lesson
import ./paddle
import ./row { Doughnut, Face, Place }
import ./shop
import ./tumble

live is_usable = shop.can_flip and not lesson.is_on

live is_newcomer = shop.pick == :numbered(1)
  and not shop.has_begun
  and ledger.records.numbered_stars() == 0
  and not lesson.is_on

// The chef or a hint may hold the paddle under a run, to show what it would do.
live suggested = if lesson.is_on {
  if tumble.current is none { lesson.next_run } else { none }
} else if paddle.is_held {
  none
} else {
  hinting.hint?.run
}

pub view Fryer() {
  <section class="fryer" aria-label="Fryer">
    <div class="glass">
      <Channel
        row={display.game.row}
        paddle={@suggested else paddle.run}
        is_held={paddle.is_held or @suggested is not none}
        offer={display.game.offers().max_by(offer => offer.cents)}
        on.pointerdown={
          if event.button == 0 and @is_usable { paddle.press(event.id, place_of(event)) }
        }
        on.pointermove={paddle.slide(event.id, place_of(event))}
        on.pointerup={if is_near(event) { paddle.release(event.id) } else { paddle.lose(event.id) }}
        on.pointercancel={paddle.lose(event.id)}
      >
        if @is_newcomer and @suggested is none and not paddle.is_held {
          <Nudge run={shop.batch.recipe[0]}/>
        }
      </Channel>
    </div>
    <div class="knobs">
      for place, doughnut in display.game.row.doughnuts key place {
        <button
          class="plain knob"
          aria-label="Doughnut {place + 1}"
          aria-description={describe(doughnut)}
          aria-pressed={paddle.is_anchored_at(place)}
          disabled={not @is_usable}
          on.click={paddle.choose(place)}
          on.focus={paddle.aim_at(place)}
          on.pointerenter={paddle.aim_at(place)}
        >
          "{place + 1}"
        </button>
      }
    </div>
  </section>
}

fn place_of(event: PointerEvent) -> Place { layout.place_at(event.x / event.width) }

// Letting go well above or below the channel calls the flip off.
fn is_near(event: PointerEvent) -> Bool {
  margin = 60.0
  return -margin <= event.y <= event.height + margin
}

fn describe(doughnut: Doughnut) -> Text {
  "{describe_face(doughnut.top)} on top, and {describe_face(doughnut.under)} in the oil"
}

fn describe_face(face: Face) -> Text { "{Char(face.letter)} at shade {face.shade}" }
