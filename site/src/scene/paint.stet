// The painted signs on one wall, each showing through the next.
import icons { Icon }
import random { Rng }
import ../rules/building { Layer }
import ../rules/highway { Highway }
import ../rules/notes { Notes }
import ../rules/simulation { Place }
import ./layout { sign_height, sign_middle, sign_width }
import ./lettering { Letter, emblem, fitting, pitch }

data Brush { ground: Literal, ink: Literal, weight: F64, slant: Int }

// Light and dark grounds take turns, so that each coat stands out from the one below.
const brushes: List<Brush> = [
  Brush { ground: "#2f4a4c", ink: "#f3e6c4", weight: 3.2, slant: 0 },
  Brush { ground: "#ecd9a8", ink: "#a23627", weight: 3.4, slant: -10 },
  Brush { ground: "#853528", ink: "#f7e9cf", weight: 2.6, slant: 0 },
  Brush { ground: "#d9e2d8", ink: "#27507a", weight: 3.6, slant: 0 },
  Brush { ground: "#2c3552", ink: "#f2c85c", weight: 2.8, slant: -10 },
  Brush { ground: "#e5bc5a", ink: "#3a2a22", weight: 3.0, slant: 0 },
]

// The coats are drawn in the order that they were painted. Those over the `studied` one fade away.
pub view Wall(road: Highway, notes: Notes, lot: Size, studied: Size?) {
  <g class="wall" class.close={studied is not none} transform="translate(0 {-sign_middle})">
    for depth, layer in road.buildings[lot].layers key depth {
      place = Place { lot, depth }
      <Coat layer={layer} place={place} known={notes.known_letters(road, place)} studied={studied}/>
    }
  </g>
}

// She chalks in the `known` letters that the wall has lost.
view Coat(layer: Layer, place: Place, known: List<u8?>, studied: Size?) {
  (lot, depth) = (place.lot, place.depth)
  brush = brushes[(lot + depth) % brushes.size]
  trade = layer.stay.business.trade

  // Painters took the upper and the lower half in turn, and put the emblem at either end.
  side = if depth % 2 == 0 { 1 } else { -1 }

  <g
    class="coat"
    class.studied={studied == depth}
    class.peeled={depth > (studied else depth)}
    color={brush.ink}
  >
    <path class="ground" d={peeling_ground(lot * 10 + depth, side)} fill={brush.ground}/>
    <path class="rule" d="M-198 {side * 47}H198M-198 {side * -47}H198"/>
    <g class="emblem" transform="translate({side * -177 - 19} {side * 19 - 19}) scale(1.6)">
      <Icon name={emblem(trade)}/>
    </g>
    <g
      class="letters"
      stroke-width={brush.weight}
      transform="translate({side * 23} {side * 19}) skewX({brush.slant}) {fitting(layer.remains.size, 334.0)}"
    >
      for at, mark in layer.remains key at {
        match mark {
          some(' ') => continue
          some(letter) => <Letter class="painted" letter={letter} at={at}/>
          none => if known[at] is some(letter) {
            <Letter class="chalked" letter={letter} at={at} pathLength="1"/>
          } else {
            <BoltHoles at={at}/>
          }
        }
      }
    </g>
  </g>
}

// Where a letter has gone, the holes that held it are left, each with a streak of rust.
view BoltHoles(at: Int) {
  <g class="holes" data-at={at} transform="translate({F64(at) * pitch + 5.0} 0)">
    <path class="rust" d="M0 4v6M0 18v7"/>
    <circle cy="4" r="1.6"/>
    <circle cy="18" r="1.6"/>
  </g>
}

// A coat's background, with holes in it. It's torn in the half that has none of its own letters,
// which uncovers the name before, and it has flaked all over.
fn peeling_ground(seed: Int, side: Int) -> Text {
  var rng = random.new(seed)
  var path = "M{-sign_width / 2.0} {-sign_height / 2.0}h{sign_width}v{sign_height}h{-sign_width}Z"
  split = rng.between(-90, 90)
  path += tear(edit rng, rng.between(-204, -170), split - rng.below(14), -side * 24)
  path += tear(edit rng, split + rng.below(14), rng.between(170, 204), -side * 24)
  for _ in 0..70 {
    path += "M{rng.between(-204, 198)} {rng.between(-51, 49)}l{rng.between(1, 5)} -1"
    path += "l{rng.between(-1, 2)} {rng.between(1, 3)}l{rng.between(-4, -1)} 1Z"
  }

  path
}

// A long hole, whose edges wander and then meet at each end.
fn tear(edit rng: Rng, left: Int, right: Int, middle: Int) -> Text {
  var upper = "", lower = "", above = 15, below = 15
  for x in left..right by 4 {
    taper = min(x - left, right - x)
    above = (above + rng.between(-3, 3)).clamp(7, 22)
    below = (below + rng.between(-3, 3)).clamp(7, 22)
    upper += "L{x + rng.below(4)} {middle - min(above, taper)}"
    lower = "L{x + rng.below(4)} {middle + min(below, taper)}{lower}"
  }

  "M{left} {middle}{upper}{lower}Z"
}
