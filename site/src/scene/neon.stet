// Everything that gives light after dark. It's drawn over the darkness, so that it stays bright.
import icons { Icon }
import random
import ../rules/trades { Trade }
import ./architecture { openings, pylon_frame }
import ./layout { sign_middle }
import ./lettering { Letter, emblem, fitting, pitch }
import ./roofs

const tubes: List<Literal> = [
  "#ff4f7b", "#3fe0d0", "#ffb02e", "#6fb1ff", "#8dff6a", "#ff6a3d", "#d78bff",
]

const star_field = scatter_stars()

pub fn tube_color(lot: Int, depth: Int) -> Literal { tubes[(lot * 2 + depth) % tubes.size] }

// A business that's open for the night. A letter that she doesn't know is a dead tube.
pub view Lights(built_as: Trade, trade: Trade, letters: List<u8?>, lot: Int, depth: Int) {
  color = tube_color(lot, depth)

  <g class="lights" class.unread={letters.has(none)} color={color}>
    <radialGradient id="glow-{lot}">
      <stop offset="0" stop-color={color} stop-opacity="0.5"/>
      <stop offset="1" stop-color={color} stop-opacity="0"/>
    </radialGradient>
    <ellipse cy="-170" rx="440" ry="290" fill="url(#glow-{lot})" opacity="0.75"/>
    <ellipse cy="50" rx="380" ry="62" fill="url(#glow-{lot})"/>
    for i, opening in openings(built_as) key i {
      <path class="window" d={opening.frame()}/>
      <path class="spill" d="M{opening.x} 2h{opening.width}l22 30h{-opening.width - 44}Z"/>
    }
    <g color={tube_color(lot, depth + 3)}>
      <Tube><path d="{roofs.outline(built_as)}M-224 -97H224"/></Tube>
      if built_as == :bakery {
        <g class="sails">
          <Tube>
            <path d="M0 -100H24V-24H0M0 -100V100H-24V24H0M100 0V24H24V0M100 0H-100V-24H-24V0"/>
          </Tube>
        </g>
      }
      <path class="bulbs" d={pylon_frame(lot)}/>
    </g>
    <g class="emblem" transform="translate(263 -279) scale(2)"><Icon name={emblem(trade)}/></g>
    <rect
      x="-206"
      y={-sign_middle - 46.0}
      width="412"
      height="92"
      rx="10"
      fill="#0d0a1c"
      opacity="0.7"
    />
    <g
      class="name"
      transform="translate(0 {-sign_middle}) scale(1.3) {fitting(letters.size, 294.0)}"
    >
      <Tube>
        for at, mark in letters key at {
          if mark is some(letter) { <Letter letter={letter} at={at}/> }
        }
      </Tube>
      for at, mark in letters key at {
        if mark is none { <path class="dead" d="M{F64(at) * pitch} 22h10"/> }
      }
    </g>
  </g>
}

// Wide faint strokes under a thin white one look like a glow, and are much cheaper than a blur.
view Tube(children: view()) {
  <g class="tube haze">children()</g>
  <g class="tube glass">children()</g>
  <g class="tube core">children()</g>
}

pub view Stars() {
  <g class="stars">
    <path d={star_field}/>
    <path class="moon" d="M190 62a26 26 0 1 0 24 40a24 24 0 0 1 -24 -40Z"/>
  </g>
}

fn scatter_stars() -> Text {
  var rng = random.new(7), path = ""
  for _ in 0..320 { path += "M{rng.between(-1600, 1600)} {rng.below(270)}h0.1" }

  path
}

// Cars that pass in both directions. The far lane is drawn first.
pub view Traffic(cars: Int) {
  <g transform="translate(0 570) scale(-1 1)"><Lane cars={cars / 2}/></g>
  <g transform="translate(0 604)"><Lane cars={cars - cars / 2}/></g>
  <linearGradient id="beam">
    <stop offset="0" stop-color="#fff1b8" stop-opacity="0.5"/>
    <stop offset="1" stop-color="#fff1b8" stop-opacity="0"/>
  </linearGradient>
}

view Lane(cars: Int) {
  for i in 0..cars {
    <g class="passing" style.animation-delay="{-9000 * i / cars - 3000}ms">
      <path d="M88 -26L330 -46V6L88 -18Z" fill="url(#beam)"/>
      <path
        d="M-88 -8V-30Q-80 -36 -60 -36Q-46 -58 -20 -58H8Q26 -56 38 -36Q88 -36 90 -22V-8H68a15 15 0 0 1 -30 0H-38a15 15 0 0 1 -30 0Z"
        fill="#0c0a18"
        stroke="#5b4f86"
      />
      <path d="M-48 -37Q-38 -53 -12 -53V-37ZM-7 -37V-53Q18 -55 29 -37Z" fill="#50467c"/>
      <circle cx="88" cy="-22" r="5" fill="#fff6cf"/>
      <circle cx="-88" cy="-24" r="4" fill="#ff3b30"/>
    </g>
  }
}
