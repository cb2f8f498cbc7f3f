// The rules, as the player reads them.
import widgets/shortcuts
import ./art
import ./badge { Badge }
import ./keys
import ./overlay { Card }
import ./prices { Demand, Finish, for_length, golden_letter_cents, money }
import ./row { Row, Run, burnt_shade, golden_shade }

const example = Row.raw("TUBTUB", "MAJMAJ")

pub view Help() {
  <Card title="How to play">
    <h3>"Flip"</h3>
    <p>
      "Each doughnut has one letter on top and another in the oil. Drag across a run, or click its "
      "two ends, to turn it over. The run is reversed, and its hidden letters come up."
    </p>
    <div class="example" role="img" aria-label="Flipping T, U, B over M, A, J shows J, A, M">
      <Trio row={example}/>
      <span>"→"</span>
      <Trio row={example.flipped(Run { first: 0, last: 2 })}/>
    </div>
    <h3>"Fry"</h3>
    <p>
      "After each flip, all six faces in the oil brown by one pip. A face is golden from "
      "{golden_shade} to {burnt_shade - 1} pips, and one more burns it, which ends the cooking. "
      "So ten flips is the most that a batch can take unburnt."
    </p>
    <h3>"Sell"</h3>
    <p>
      "Any built-in word that reads left to right along the top sells once, for "
      "{money(for_length(3))} to {money(for_length(6))} by its length. The featured word adds "
      "{money(Demand.featured.cents)}, a side order {money(Demand.side.cents)}, and each golden "
      "letter {money(golden_letter_cents)}."
    </p>
    <h3>"Serve"</h3>
    <p>
      "A doughnut that's golden on both faces earns a tip of {money(Finish.patchy.cents)} to "
      "{money(Finish.perfect.cents)}, by how well they match. Sell the featured word and burn "
      "nothing for a star. The side orders earn another, and so does an all-golden batch. "
      "Every batch can win all three, and the chef will show you how. Leaving a batch keeps its "
      "stars, just as if you'd served it."
    </p>
    <h3>"Rosettes"</h3>
    <p>"A game with three stars wins the highest rosette that its takings meet."</p>
    <ul class="rosettes">
      <li><Badge rosette={:bronze}><b>"Bronze:"</b></Badge>" more than the chef's."</li>
      <li>
        <Badge rosette={:silver}><b>"Silver:"</b></Badge>
        " at least halfway from the chef's to the master baker's."
      </li>
      <li><Badge rosette={:gold}><b>"Gold:"</b></Badge>" at least the master's."</li>
    </ul>
    <p>
      "The till gives the takings for each, and Words lists what's within two flips. Serving or "
      "leaving keeps a rosette, except on a surprise. Watching the master gives up that batch's "
      "gold, unless you've won it already. Hints and the chef cost nothing."
    </p>
    <div class="keys">
      <h3>"Keys"</h3>
      <p>"Type the numbers of a run's two ends to flip it, such as 2 and then 5."</p>
      <shortcuts.Sheet commands={keys.others}/>
    </div>
  </Card>
}

view Trio(row: Row) {
  <svg viewBox="-72 -72 432 144">
    for i, doughnut in row.doughnuts[..3] {
      <g transform="translate({i * 144} 0)"><art.Ring doughnut={doughnut}/></g>
    }
  </svg>
}

// A key to the shades, which stays beside the fryer.
pub view Legend() {
  <figure class="legend">
    <svg
      viewBox="0 0 280 52"
      role="img"
      aria-label="0 to 2 pips is pale, 3 to 5 is golden, and 6 is burnt"
    >
      for shade in 0..=burnt_shade {
        <g transform="translate({shade * 40 + 20} 16)"><art.Swatch shade={shade}/></g>
      }
      <text x="60" y="47">"pale"</text>
      <text x="180" y="47" class="golden">"golden"</text>
      <text x="260" y="47">"burnt"</text>
      <path d="M126 36v7h24M234 36v7h-24"/>
    </svg>
    <figcaption>"Every flip browns the faces in the oil."</figcaption>
  </figure>
}
