// The counter under the fryer, where words are sold.
import ./prices { money }
import ./shop

pub view Counter() {
  <section class="counter" aria-label="Counter">
    <Offers/>
  </section>
}

view Offers() {
  <div class="offers" role="group" aria-label="Words to sell" tabindex="-1">
    if shop.offers.is_empty() { <p class="none">"No new word is showing."</p> }
    if shop.offers.size > 1 {
      <button class="plain tag all" aria-label="Sell all" on.click={shop.sell_all()}>
        <b>"Sell all"</b>
        " {money(shop.offers.sum(offer => offer.cents))}"
      </button>
    }
    for offer in shop.offers {
      <button
        class="plain tag {offer.demand.name}"
        aria-label="Sell {offer.word}"
        on.click={shop.sell(offer.word)}
      >
        <b>
          if shop.offers.size == 1 { "Sell " } {offer.word}
        </b>
        " {money(offer.cents)}"
      </button>
    }
  </div>
}
