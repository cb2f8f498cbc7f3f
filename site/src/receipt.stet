// What's shown when a batch is served.
import ./art
import ./badge { Badge, GivenUp }
import ./game { Game }
import ./menu { Pick, batch_count }
import ./moves
import ./overlay { Card }
import ./prices { finish_of, money }
import ./rivals
import ./row { Doughnut }
import ./shop
import ./stars { Stars }

pub view Receipt() {
  game = shop.game

  <Card title={headline(game)}>
    <div class="verdict">
      <Stars count={game.stars()}/>
      <p>{verdict(game)}</p>
    </div>
    <ul class="box" aria-label="The box">
      for doughnut in game.row.doughnuts { <Boxed doughnut={doughnut}/> }
    </ul>
    <dl class="sums">
      <Sum label={game.sales.size.with_noun("word", "words")} cents={game.word_cents()}/>
      <Sum label="Tips" cents={game.tip_cents()}/>
      <Sum label="Your total" cents={game.takings()}/>
      <Sum label="The chef's" cents={rivals.chef_cents}/>
    </dl>
    if game.stars() > 0 and game.takings() > rivals.chef_cents {
      <p class="cheer">"You beat the chef by {money(game.takings() - rivals.chef_cents)}!"</p>
    }
    <Award game={game}/>
    <footer>
      <button on.click={overlay.close()}>"Back to the fryer"</button>
      if game.stars() == 0 {
        <button class="primary" autofocus on.click={open(shop.pick)}>"Try again"</button>
      } else {
        <button on.click={open(shop.pick)}>"Try again"</button>
        <button class="primary" autofocus on.click={open(next_pick())}>"Next batch"</button>
      }
    </footer>
  </Card>
}

view Award(game: Game) {
  <div class="award">
    if game.stars() < 3 {
      if game.stars() > 0 { <p>"No rosette. That takes three stars."</p> }
    } else if rivals.marks is some(marks) {
      if marks.won_by(game) is some(rosette) {
        <p class="won"><Badge rosette={rosette}>"{rosette.title} rosette"</Badge></p>
      } else {
        <p>"No rosette."</p>
      }
      if marks.gap_from(game.takings()) is some(gap) {
        <p>"{gap.rosette.title} needs {money(gap.cents)} more."</p>
      }
    }
    if rivals.is_gold_given_up { <GivenUp/> }
  </div>
}

fn open(pick: Pick) {
  moves.open(pick)
  overlay.close()
}

// When the numbered batches run out, there's always a surprise.
fn next_pick() -> Pick {
  if shop.pick is :numbered(number) and number < batch_count { return :numbered(number + 1) }
  moves.draw_surprise()
}

fn headline(game: Game) -> Text {
  if game.row.is_burnt() { return "Up in smoke" }
  match game.stars() {
    0 => "Still waiting"
    1 => "Order filled"
    2 => "Nicely fried"
    else => "Three stars"
  }
}

fn verdict(game: Game) -> Text {
  if game.row.is_burnt() { return "A burnt batch earns no stars." }
  if not game.has_met(:featured) {
    return "There are no stars until {game.batch.featured} is sold."
  }

  var missed = List<Text>()
  unsold = game.batch.sides.filter(side => not game.has_sold(side))
  if not unsold.is_empty() {
    missed.push("For another star, sell {unsold.join(" and ")}.")
  }

  if not game.has_met(:golden) { missed.push("Frying every face golden is worth a star.") }
  if missed.is_empty() { "Every order sold, and golden on both sides." } else { missed.join(" ") }
}

view Boxed(doughnut: Doughnut) {
  finish = finish_of(doughnut)

  <li>
    <svg viewBox="-70 -70 140 140" aria-hidden="true">
      if doughnut.is_golden() {
        <art.Iced flavor={doughnut.id}/>
      } else {
        <art.Ring doughnut={doughnut}/>
      }
    </svg>
    <small>"{finish.label} " <b>{money(finish.cents)}</b></small>
  </li>
}

view Sum(label: Str, cents: Int) {
  <div><dt>{label}</dt>" "<dd>{money(cents)}</dd></div>
}
