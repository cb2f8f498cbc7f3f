// The paper roll beside the fryer, with the goals and the takings so far.
import ./game { Game, Goal }
import ./prices { money }
import ./records { Best }
import ./row { row_size }

pub view Till(title: Str, game: Game, chef_cents: Int, best: Best) {
  <aside class="till" aria-label="Till">
    <h2>{title}</h2>
    <Goals game={game}/>
    <Takings game={game}/>
    <dl class="marks">
      <Line label="The chef takes" cents={chef_cents}/>
      if best.stars > 0 { <Line label="Your best" cents={best.cents}/> }
    </dl>
  </aside>
}

view Goals(game: Game) {
  <ul class="goals">
    for goal in Goal.all {
      is_met = game.has_met(goal)
      <li class.met={is_met}>
        <span class="star" role="img" aria-label={if is_met { "Done" } else { "Not done" }}>
          if is_met { "★" } else { "☆" }
        </span>
        " "
        <span>{describe(goal, game)}</span>
      </li>
    }
  </ul>
}

fn describe(goal: Goal, game: Game) -> Text {
  sides = game.batch.sides
  match goal {
    :featured => "Sell {game.batch.featured}"
    :sides => "Sell the side orders ({sides.count(side => game.has_sold(side))}/{sides.size})"
    :golden => "Fry every face golden ({golden_faces(game)}/{2 * row_size})"
  }
}

fn golden_faces(game: Game) -> Int {
  doughnuts = game.row.doughnuts
  doughnuts.count(it => it.top.is_golden()) + doughnuts.count(it => it.under.is_golden())
}

view Takings(game: Game) {
  <dl class="takings">
    for sale in game.sales { <Line label={sale.word} cents={sale.cents}/> }
    <Line label="Tips for even frying" cents={game.tip_cents()}/>
    <Line class="total" label="Total" cents={game.takings()}/>
  </dl>
}

view Line(label: Str, cents: Int, ...div) {
  <div ...><dt>{label}</dt>" "<dd>{money(cents)}</dd></div>
}
