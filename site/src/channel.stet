// The picture of the channel of oil, with the doughnuts and the paddle in it.
import ./art
import ./game { Sale }
import ./layout { height, middle_of, oil_level, pitch, width }
import ./oil { Oil, Smoke, Splash, Surface }
import ./prices { money }
import ./row { Doughnut, Face, Place, Row, Run, burnt_shade, golden_shade }
import ./tumble { Tumble }

const gauge_offset = art.radius + 17.0

// Above the row is what a flip would do while the paddle is held, and otherwise the `offer`.
pub view Channel(row: Row, paddle: Run, is_held: Bool, offer: Sale?, children: view(), ...svg) {
  <svg
    class="channel"
    viewBox="0 0 {width} {height}"
    role="img"
    aria-label="The row reads {row.tops()}"
    ...
  >
    <art.Shading/>
    <Oil/>
    if tumble.current is some(swing) and not is_held {
      <Paddle run={swing.run} is_held={true} lift={swing.height()}/>
    } else {
      <Paddle run={paddle} is_held={is_held}/>
    }
    if is_held {
      <Preview row={row.flipped(paddle)} run={paddle}/>
    } else if offer is some(sale) and tumble.current is none {
      <Bracket sale={sale}/>
    }
    <g class="doughnuts">
      for place, doughnut in row.doughnuts { <Floating doughnut={doughnut} place={place}/> }
    </g>
    <Surface/>
    if tumble.current is some(swing) {
      <Splash swing={swing}/>
    } else {
      for place, doughnut in row.doughnuts {
        if doughnut.is_burnt() { <Smoke place={place}/> }
      }
    }
    children()
  </svg>
}

view Floating(doughnut: Doughnut, place: Place) {
  pose = tumble.pose(place, tumble.current)
  is_in_air = tumble.current is some(swing) and swing.run.has(place)

  <g class="doughnut" class.in-air={is_in_air}>
    <g transform="translate({pose.x} {pose.y})">
      <g class="bob" style.animation-delay="{-doughnut.id * 770}ms">
        <art.Ring doughnut={as_drawn(doughnut, tumble.current)} angle={pose.angle}/>
      </g>
    </g>
    <g class="gauge top-gauge" transform="translate({middle_of(place)} {oil_level - gauge_offset})">
      <Gauge face={doughnut.top}/>
    </g>
    <g
      class="gauge under-gauge"
      transform="translate({middle_of(place)} {oil_level + gauge_offset})"
    >
      <Gauge face={doughnut.under}/>
    </g>
  </g>
}

// The undersides take their new shade only once the flip has landed.
fn as_drawn(doughnut: Doughnut, swing: Tumble?) -> Doughnut {
  if swing?.is_backward != false { return copy doughnut }
  Doughnut { ..doughnut, under: Face { ..doughnut.under, shade: max(doughnut.under.shade - 1, 0) } }
}

// A pip for each shade that a face can take without burning.
view Gauge(face: Face) {
  for shade in 1..burnt_shade {
    <circle
      class="pip"
      class.golden={shade >= golden_shade}
      class.lit={shade <= face.shade}
      class.last={face.shade >= burnt_shade - 1}
      cx={(shade - 3) * 19}
      r={if shade >= golden_shade { 7 } else { 5 }}
    />
  }
}

view Paddle(run: Run, is_held: Bool, lift: F64 = 0.0) {
  left = F64(run.first) * pitch + 12.0
  length = F64(run.last - run.first + 1) * pitch - 24.0
  top = oil_level + 106.0 - 50.0 * lift

  <rect class="rail" y={height - 16.0} width={width} height="6"/>
  <g class="paddle" class.held={is_held}>
    <rect
      class="stem"
      x={left + length / 2.0 - 9.0}
      y={top}
      width="18"
      height={height - 6.0 - top}
      rx="5"
    />
    <rect class="blade" x={left} y={top} width={length} height="20" rx="10"/>
    <rect class="slot" x={left + 20.0} y={top + 8.0} width={length - 40.0} height="4" rx="2"/>
  </g>
}

// The letters that would show after a flip, each above the place that it would have.
view Preview(row: Row, run: Run) {
  left = F64(run.first) * pitch + 24.0
  length = F64(run.last - run.first + 1) * pitch - 48.0

  <g class="preview" class.burns={row.is_burnt()}>
    <rect x={left} y="14" width={length} height="56" rx="28"/>
    for place, doughnut in row.doughnuts key place {
      <text class.moved={run.has(place)} x={middle_of(place)} y="56">
        "{Char(doughnut.top.letter)}"
      </text>
    }
  </g>
}

view Bracket(sale: Sale) {
  left = F64(sale.run.first) * pitch + 16.0
  right = F64(sale.run.last + 1) * pitch - 16.0

  <g class="bracket">
    <path d="M{left} 78q0-14 14-14H{right - 14.0}q14 0 14 14"/>
    <text x={(left + right) / 2.0} y="48">"{sale.word} · {money(sale.cents)}"</text>
  </g>
}

// Shows a newcomer the gesture, with a fingertip that crosses a run.
pub view Nudge(run: Run) {
  (from, to) = (middle_of(run.first), middle_of(run.last))

  <g class="nudge">
    <text x={(from + to) / 2.0} y="40">"Drag across these {run.last - run.first + 1}"</text>
    <path d="M{from} 62H{to}m-14-10 14 10-14 10"/>
    <circle cx={from} cy="62" r="13" style.--reach="{to - from}px"/>
  </g>
}
