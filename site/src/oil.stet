// The oil itself, and what rises from it.
import ./layout { height, middle_of, oil_level, pitch, width }
import ./row { Place }
import ./tumble { Tumble }

pub view Oil() {
  <linearGradient id="oil" x2="0" y2="1">
    <stop offset="0" stop-color="#9c5208"/>
    <stop offset="0.45" stop-color="#6b3005"/>
    <stop offset="1" stop-color="#471d04"/>
  </linearGradient>
  <rect y={oil_level} width={width} height={height - oil_level} fill="url(#oil)"/>
  for i in 0..28 {
    <circle
      class="bubble"
      cx={12 + (i * 131) % 840}
      cy={height}
      r={2 + i % 4}
      style.animation-delay="{-i * 370}ms"
      style.animation-duration="{2200 + (i * 290) % 1700}ms"
    />
  }
}

// The near side of the oil, which tints whatever is under it.
pub view Surface() {
  ripples = "q18-7 36 0t36 0".repeat(13)

  <g class="surface">
    <path class="tint" d="M0 {oil_level}{ripples}V{height}H0Z"/>
    <path class="ripple" d="M0 {oil_level}{ripples}"/>
  </g>
}

// Drops of oil that a flip throws up.
pub view Splash(swing: Tumble) {
  left = F64(swing.run.first) * pitch

  for i in 0..(swing.run.last - swing.run.first + 1) * 5 {
    x = left + F64(i) * pitch / 5.0 + 14.0 + F64(i * 7 % 5 - 2) * 18.0 * swing.progress
    y = oil_level - F64(50 + i * 37 % 70) * swing.height()
    <circle class="drop" cx={x} cy={y} r={F64(3 + i % 3) * swing.height()}/>
  }
}

pub view Smoke(place: Place) {
  for i in 0..6 {
    <circle
      class="smoke"
      cx={middle_of(place) + F64(i * 47 % 110 - 55)}
      cy={oil_level - 20.0}
      r={20 + i % 3 * 6}
      style.animation-delay="{-i * 400}ms"
    />
  }
}
