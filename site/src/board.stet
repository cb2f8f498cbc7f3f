// The menu board, where a batch is chosen.
import locale
import ./badge { Badge }
import ./ledger
import ./menu { Pick, Shift, batch_count, featured_word }
import ./moves
import ./overlay { Card }
import ./prices { money }
import ./rosettes { Rosette }
import ./shop
import ./stars { Stars }

pub view Board() {
  var today = locale.local_date(Clock.now())

  <Card title="Menu">
    if ledger.has_unreadable {
      <p class="unreadable">"Some saved results couldn't be read."</p>
    }
    <div class="specials">
      if @today is some(date) {
        <Choice pick={:daily(date)} label="Today's special" detail="{date}"/>
      }
      <button class="plain choice" aria-label="Surprise me" on.click={open(moves.draw_surprise())}>
        <b>"Surprise me"</b>
        <small>"A new batch every time"</small>
      </button>
    </div>
    for shift in Shift.all {
      <h3>{shift.title} " " <small>{shift.blurb}</small></h3>
      <div class="shift">
        for number in shift.numbers() {
          <Choice pick={:numbered(number)} label={featured_word(number)} detail="Batch {number}"/>
        }
      </div>
    }
    <p class="tally">"{ledger.records.numbered_stars()} of {3 * batch_count} stars"</p>
    <ul class="rosette-tally" aria-label="Rosettes">
      for rosette in Rosette.all.reversed() {
        <li>
          <Badge rosette={rosette}>"{ledger.records.numbered_with(rosette)} {rosette.name}"</Badge>
        </li>
      }
    </ul>
  </Card>
}

view Choice(pick: Pick, label: Str, detail: Str) {
  best = ledger.records.best(pick)
  takings = if best.stars > 0 { ", best {money(best.cents)}" } else { "" }
  won = if best.rosette is some(rosette) { ", {rosette.name} rosette" } else { "" }

  <button
    class="plain choice"
    aria-label={pick.title()}
    aria-description="{label}, {best.stars} of 3 stars{takings}{won}"
    aria-current={pick == shop.pick}
    on.click={open(pick)}
  >
    <b>{label}</b>
    " "
    <Stars count={best.stars}/>
    " "
    <small>
      if best.stars > 0 { "Best {money(best.cents)}" } else { {detail} }
    </small>
    if best.rosette is some(rosette) {
      " " <small class="won"><Badge rosette={rosette}>{rosette.title}</Badge></small>
    }
  </button>
}

// Choosing the batch that's already in the oil goes back to it, and doesn't throw it out.
fn open(pick: Pick) {
  if pick != shop.pick { moves.open(pick) }
  overlay.close()
}
