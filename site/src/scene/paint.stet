// The painted signs on one wall, each showing through the next.
import icons { Icon }
import math
import random
import ../rules/building { Building, Layer }
import ./layout { sign_height, sign_middle, sign_width }
import ./lettering { Letter, emblem, fitting, pitch }

data Brush { ground: Literal, ink: Literal, weight: F64, slant: Int }

// Light and dark grounds take turns, so that each coat stands out from the one below.
const brushes: List<Brush> = [
  Brush { ground: "#2f4a4c", ink: "#f3e6c4", weight: 3.2, slant: 0 },
  Brush { ground: "#ecd9a8", ink: "#a23627", weight: 3.4, slant: -10 },
  Brush { ground: "#853528", ink: "#f7e9cf", weight: 2.6, slant: 0 },
  Brush { ground: "#d9e2d8", ink: "#27507a", weight: 3.6, slant: 0 },
  Brush { ground: "#2c3552", ink: "#f2c85c", weight: 2.8, slant: -10 },
  Brush { ground: "#e5bc5a", ink: "#3a2a22", weight: 3.0, slant: 0 },
]

// The coats are drawn in the order that they were painted.
pub view Wall(building: Building, lot: Int) {
  <g class="wall" transform="translate(0 {-sign_middle})">
    for depth, layer in building.layers key depth {
      <Coat layer={layer} lot={lot} depth={depth}/>
    }
  </g>
}

view Coat(layer: Layer, lot: Int, depth: Int) {
  brush = brushes[(lot + depth) % brushes.size]
  trade = layer.stay.business.trade

  // Painters took the upper and the lower half in turn, and put the emblem at either end.
  side = if depth % 2 == 0 { 1 } else { -1 }

  <g class="coat" data-depth={depth} color={brush.ink}>
    <path class="ground" d={peeling_ground(lot * 10 + depth, side)} fill={brush.ground}/>
    <path class="rule" d="M-198 {side * 47}H198M-198 {side * -47}H198"/>
    <g class="emblem" transform="translate({side * -177 - 19} {side * 19 - 19}) scale(1.6)">
      <Icon name={emblem(trade)}/>
    </g>
    <g
      class="letters"
      stroke-width={brush.weight}
      transform="translate({side * 23} {side * 19}) skewX({brush.slant}) {fitting(layer.remains.size, 334.0)}"
    >
      for at, mark in layer.remains key at {
        match mark {
          some(' ') => continue
          some(letter) => <Letter class="painted" letter={letter} at={at}/>
          none => <BoltHoles at={at}/>
        }
      }
    </g>
  </g>
}

// Where a letter has gone, the holes that held it are left, each with a streak of rust.
view BoltHoles(at: Int) {
  <g class="holes" data-at={at} transform="translate({F64(at) * pitch + 5.0} 0)">
    <path class="rust" d="M0 4v6M0 18v7"/>
    <circle cy="4" r="1.6"/>
    <circle cy="18" r="1.6"/>
  </g>
}

// A coat's background, with ragged holes in it. The large ones are in the half that has none of
// its own letters, where they uncover the name before.
fn peeling_ground(seed: Int, side: Int) -> Text {
  var rng = random.new(seed)
  var path = "M{-sign_width / 2.0} {-sign_height / 2.0}h{sign_width}v{sign_height}h{-sign_width}Z"
  for x in -165..=165 by 82 {
    path += flake(edit rng, x + rng.between(-8, 8), -side * rng.between(24, 30), 46.0, 24.0)
  }

  for _ in 0..46 {
    path += flake(edit rng, rng.between(-202, 202), rng.between(-50, 50), 5.0, 2.6)
  }

  path
}

fn flake(edit rng: random.Rng, x: Int, y: Int, across: F64, down: F64) -> Text {
  corners = if across > 10.0 { 22 } else { 5 }
  var path = ""
  for corner in 0..corners {
    angle = math.tau * F64(corner) / F64(corners)
    reach = 0.72 + 0.28 * rng.float()
    path += if corner == 0 { "M" } else { "L" }
    path += "{(F64(x) + angle.cos() * across * reach).to_fixed(1)} "
    path += (F64(y) + angle.sin() * down * reach).to_fixed(1)
  }

  "{path}Z"
}
