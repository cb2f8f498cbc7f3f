// The paper roll beside the fryer, with the goals and the takings so far.
import icons { Icon }
import ./badge { Badge, GivenUp }
import ./display
import ./game { Game, Goal }
import ./ledger
import ./lesson
import ./prices { money }
import ./rivals
import ./rosettes { Rosette, bronze_mark }
import ./row { most_flips, row_size }
import ./shop

pub view Till() {
  best = ledger.records.best(shop.pick)

  <aside class="till" aria-label="Till">
    <h2>{display.title}</h2>
    <p class="flips">{flips_made(display.game)}</p>
    <Goals game={display.game}/>
    <Takings game={display.game}/>
    <dl class="marks">
      <Line label="The chef takes" cents={rivals.chef_cents}/>
      if best.stars > 0 { <Line label="Your best" cents={best.cents}/> }
    </dl>
    <Rosettes/>
    if rivals.is_gold_given_up { <GivenUp/> }
    <button class="ghost" disabled={lesson.is_on} on.click={lesson.watch_chef()}>
      <Icon name={icons.chef_hat}/>
      "Watch the chef"
    </button>
    <button class="ghost" disabled={lesson.is_on} on.click={lesson.watch_master()}>
      <Icon name={icons.crown}/>
      "Watch the master"
    </button>
  </aside>
}

fn flips_made(game: Game) -> Text {
  if game.row.is_burnt() { return "Burnt on flip {game.flips.size}" }
  "{game.flips.size.with_noun("flip", "flips")}, of {most_flips} at most"
}

view Goals(game: Game) {
  <ul class="goals">
    for goal in Goal.all {
      is_met = game.has_met(goal)
      <li class.met={is_met}>
        <span class="star" role="img" aria-label={if is_met { "Done" } else { "Not done" }}>
          if is_met { "★" } else { "☆" }
        </span>
        " "
        <span>{describe(goal, game)}</span>
      </li>
    }
  </ul>
}

fn describe(goal: Goal, game: Game) -> Text {
  sides = game.batch.sides
  match goal {
    :featured => "Sell {game.batch.featured}"
    :sides => "Sell the side orders ({sides.count(side => game.has_sold(side))}/{sides.size})"
    :golden => "Fry every face golden ({golden_faces(game)}/{2 * row_size})"
  }
}

fn golden_faces(game: Game) -> Int {
  doughnuts = game.row.doughnuts
  doughnuts.count(it => it.top.is_golden()) + doughnuts.count(it => it.under.is_golden())
}

view Takings(game: Game) {
  <div class="takings">
    if not game.sales.is_empty() {
      // This takes the focus, so that the keys can scroll it.
      <section class="sales" aria-label="Words sold" tabindex="0">
        <dl>
          for sale in game.sales { <Line label={sale.word} cents={sale.cents}/> }
        </dl>
      </section>
    }
    <dl>
      <Line label="Tips for even frying" cents={game.tip_cents()}/>
      <Line class="total" label="Total" cents={game.takings()}/>
    </dl>
  </div>
}

view Rosettes() {
  <dl class="rosettes" aria-label="Takings for a rosette, with three stars">
    for rosette in Rosette.all {
      <div>
        <dt><Badge rosette={rosette}>{rosette.title}</Badge></dt>
        " "
        <dd>
          if rivals.marks is some(marks) {
            {money(marks.needed_for(rosette))}
          } else if rosette == :bronze {
            {money(bronze_mark(rivals.chef_cents, none))}
          } else {
            <span role="img" aria-label="Being worked out">"…"</span>
          }
        </dd>
      </div>
    }
  </dl>
}

view Line(label: Str, cents: Int, ...div) {
  <div ...><dt>{label}</dt>" "<dd>{money(cents)}</dd></div>
}
