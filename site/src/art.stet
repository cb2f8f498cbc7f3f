// The drawing of one doughnut, around the origin. Its two halves are its two faces.
import ./row { Doughnut, Face }

pub const radius = 66.0
const hole = 14.0

// How far each letter is from the middle.
const letter_offset = 39.0

const half_ring =
  "M{-radius} 0A{radius} {radius} 0 0 1 {radius} 0H{hole}A{hole} {hole} 0 0 0 {-hole} 0Z"

// `angle` is how many degrees it's turned by. Its letters stay upright, so that they can be read.
pub view Ring(doughnut: Doughnut, angle: F64 = 0.0) {
  <g class="ring" class.at-rest={angle == 0.0} transform="rotate({angle})">
    <g class="under" transform="rotate(180)">
      <Half face={doughnut.under} angle={angle + 180.0}/>
    </g>
    <g class="top"><Half face={doughnut.top} angle={angle}/></g>
    <path class="seam" d="M{2.0 - radius} 0H{-hole - 2.0}M{hole + 2.0} 0H{radius - 2.0}"/>
  </g>
  <circle r={radius} fill="url(#plump)" mask="url(#hole)"/>
}

view Half(face: Face, angle: F64) {
  <g class="face shade-{face.shade}">
    <path class="crust" d={half_ring}/>
    if face.is_golden() {
      <path
        class="sugar"
        d="M-52-14h0M-42-24h0M-48-33h0M-32-16h0M-33-44h0M51-15h0M40-22h0M47-33h0M30-13h0M32-45h0"
      />
    }
    if face.is_burnt() {
      <path class="cracks" d="M-58-16l12-6 4-12 10-2M56-14l-13-5-2-12-10-5M-46-22l12 8"/>
    }
    <text class="letter" transform="translate(0 {-letter_offset}) rotate({-angle})" y="15">
      "{Char(face.letter)}"
    </text>
  </g>
}

// A small disc in the color of a shade, with its number.
pub view Swatch(shade: Int) {
  <g class="face shade-{shade}">
    <circle class="crust" r="15"/>
    <text class="letter" transform="scale(0.36)" y="15">"{shade}"</text>
  </g>
}

// A doughnut that came out golden is iced before it's served.
pub view Iced(flavor: Int) {
  <g class="iced flavor-{flavor % 3}" transform="rotate({flavor * 50})">
    <circle class="dough" r="42"/>
    <path class="icing" d={icing}/>
    for i in 0..14 {
      <path
        class="sprinkle sprinkle-{i % 4}"
        d="M-4 0h8"
        transform="rotate({i * 26}) translate({31 + i * 7 % 17} 0) rotate({i * 67})"
      />
    }
  </g>
}

const icing = "M54 0Q66 21 44 32Q41 56 17 51Q0 68-17 51Q-40 55-44 32Q-64 21-54 0"
  + "Q-66-21-44-32Q-39-54-17-51Q0-68 17-51Q41-56 44-32Q63-20 54 0Z"
  + "M22 0A22 22 0 0 0-22 0A22 22 0 0 0 22 0Z"

// The shading that every doughnut shares, which has to be drawn once in some <svg>.
pub view Shading() {
  <defs>
    <radialGradient id="plump">
      <stop offset="0.2" stop-color="#5a2a08" stop-opacity="0.45"/>
      <stop offset="0.36" stop-color="#5a2a08" stop-opacity="0"/>
      <stop offset="0.58" stop-color="#fff" stop-opacity="0.13"/>
      <stop offset="0.82" stop-color="#5a2a08" stop-opacity="0"/>
      <stop offset="1" stop-color="#5a2a08" stop-opacity="0.38"/>
    </radialGradient>
    <mask id="hole">
      <circle r={radius} fill="#fff"/>
      <circle r={hole} fill="#000"/>
    </mask>
  </defs>
}
