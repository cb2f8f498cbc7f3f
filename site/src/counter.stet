// The counter under the fryer, with the advice, the words to sell and the other controls.
import icons { Icon }
import ./coach
import ./hinting
import ./moves
import ./paddle
import ./prices { money }
import ./shop

live message = if paddle.is_held {
  coach.forecast(shop.game.row, paddle.run)
} else {
  hinting.hint?.text else coach.advice(shop.game)
}

pub view Counter() {
  <section class="counter" aria-label="Counter">
    <p role="status" class.alarm={shop.game.row.is_burnt()}>{@message}</p>
    <Offers/>
    <Controls/>
  </section>
}

view Offers() {
  <div class="offers" role="group" aria-label="Words to sell" tabindex="-1">
    if shop.offers.is_empty() { <p class="none">"No new word is showing."</p> }
    if shop.offers.size > 1 {
      total = money(shop.offers.sum(offer => offer.cents))
      <button
        class="plain tag all"
        aria-label="Sell all"
        aria-description={total}
        on.click={moves.sell_all()}
      >
        <b>"Sell all"</b>
        " {total}"
      </button>
    }
    for offer in shop.offers {
      <button
        class="plain tag {offer.demand.name}"
        aria-label="Sell {offer.word}"
        aria-description={money(offer.cents)}
        on.click={moves.sell(offer.word)}
      >
        <b>
          if shop.offers.size == 1 { "Sell " } {offer.word}
        </b>
        " {money(offer.cents)}"
      </button>
    }
  </div>
}

view Controls() {
  <div class="controls">
    if paddle.is_held {
      <button on.click={paddle.put_down()}><Icon name={icons.x}/>"Cancel"</button>
    } else {
      <button disabled={not shop.has_begun} on.click={moves.undo()}>
        <Icon name={icons.undo_2}/>
        "Undo"
      </button>
    }
    <button disabled={not shop.can_start_over} on.click={moves.start_over()}>
      <Icon name={icons.rotate_ccw}/>
      "Start over"
    </button>
    <button disabled={not shop.can_flip} on.click={hinting.ask()}>
      <Icon name={icons.lightbulb}/>
      "Hint"
    </button>
    <button
      class.primary={shop.game.stars() > 0}
      disabled={not shop.has_begun}
      on.click={moves.serve()}
    >
      <Icon name={icons.concierge_bell}/>
      "Serve"
    </button>
  </div>
}
