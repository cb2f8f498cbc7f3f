// The rail above the fryer, with a ticket for each word on order.
import ./game { Game }
import ./prices { Demand, money }

pub view Orders(game: Game) {
  <ul class="rail" aria-label="Orders">
    <Ticket word={game.batch.featured} demand={:featured} game={game}/>
    for side in game.batch.sides { <Ticket word={side} demand={:side} game={game}/> }
  </ul>
}

view Ticket(word: Str, demand: Demand, game: Game) {
  is_sold = game.has_sold(word)
  kind = if demand == :featured { "Featured" } else { "Side" }

  <li
    class="ticket {demand.name}"
    class.sold={is_sold}
    class.ready={not is_sold and game.row.shows(word)}
  >
    <small>"{kind} +{money(demand.cents)}"</small>
    " "
    <strong>{word}</strong>
    if is_sold { " " <span class="stamp">"Sold"</span> }
  </li>
}
