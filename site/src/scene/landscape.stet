// The sky, the desert and the road.
import random
import ./layout { east_end, horizon, west_end }

const far_mesas = skyline(3, 150)
const near_mesas = skyline(8, 70)
const scrub = tufts(1, 452, 500) + tufts(2, 626, 650)
const cracks = pavement_cracks()

pub view Sky() {
  <linearGradient id="daylight" x2="0" y2="1">
    <stop offset="0" stop-color="#5d9fb0"/>
    <stop offset="0.5" stop-color="#b9d3c6"/>
    <stop offset="0.8" stop-color="#f8e2b0"/>
    <stop offset="1" stop-color="#f5b880"/>
  </linearGradient>
  <rect x="-1600" width="3200" height="520" fill="url(#daylight)"/>
}

// The dark is laid over everything that doesn't give light.
pub view Darkness(is_night: Bool) {
  <linearGradient id="darkness" x2="0" y2="1">
    <stop offset="0.1" stop-color="#070820" stop-opacity="0.98"/>
    <stop offset="0.5" stop-color="#16123f" stop-opacity="0.92"/>
    <stop offset="0.78" stop-color="#28124a" stop-opacity="0.8"/>
    <stop offset="1" stop-color="#0c0926" stop-opacity="0.84"/>
  </linearGradient>
  <rect
    class="darkness"
    class.fallen={is_night}
    x="-1600"
    width="3200"
    height="641"
    fill="url(#darkness)"
  />
}

// What's farther off slides by more slowly.
pub view Distance(camera: F64, has_interstate: Bool) {
  <g class="clouds" transform="translate({-camera * 0.03} 0)">
    for i in -4..5 {
      <path
        transform="translate({i * 430 + 60} {125 + (i * 67).floor_mod(120)})"
        d="M0 0H170M40 -13H120M90 13H230"
      />
    }
  </g>
  <path transform="translate({-camera * 0.08} 0)" d={far_mesas} fill="#cf9c94"/>
  <g transform="translate({-camera * 0.2} 0)">
    <path d={near_mesas} fill="#bd7a62"/>
    if has_interstate { <Interstate/> }
  </g>
  <rect x={west_end} y={horizon} width={-2 * west_end} height="260" fill="#ddb077"/>
}

view Interstate() {
  <g class="interstate">
    <path d="M{west_end} 431H{east_end}" stroke-width="18" stroke-dasharray="4 56"/>
    <path d="M{west_end} 421H{east_end}" stroke-width="5"/>
    <path
      class="trucks"
      d="M{west_end} 414H{east_end}"
      stroke-width="9"
      stroke-dasharray="26 2 6 190 26 2 6 342"
    />
  </g>
}

pub view Road() {
  <path d="M{west_end} 520H{east_end}" stroke="#cfa672" stroke-width="44"/>
  <path d={scrub} fill="none" stroke="#8d8a52" stroke-width="2" stroke-linecap="round"/>
  <path d="M{west_end} 577H{east_end}" stroke="#5f5654" stroke-width="78"/>
  <path
    d="M{west_end} 543H{east_end}M{west_end} 611H{east_end}"
    stroke="#b5a894"
    stroke-width="2"
    stroke-dasharray="210 14 60 30 340 50"
  />
  <path d="M{west_end} 574H{east_end}" stroke="#d9b45c" stroke-width="3" stroke-dasharray="48 54"/>
  <path d={cracks} fill="none" stroke="#443c3c" stroke-width="1.5"/>
  for lot in -4..13 { <Pole x={layout.lot_x(lot) + 430.0}/> }
}

view Pole(x: F64) {
  span = layout.lot_width

  <g transform="translate({x} 0)" fill="none" stroke="#8a6752">
    <path d="M0 476V214" stroke-width="6"/>
    <path d="M-26 230H26M-20 250H20" stroke-width="4"/>
    <path d="M-22 227q{span / 2.0} 70 {span} 0M16 247q{span / 2.0} 84 {span} 0" opacity="0.55"/>
  </g>
}

// A row of flat-topped hills, each with a cliff above its slopes.
fn skyline(seed: Int, tallest: Int) -> Text {
  var rng = random.new(seed), x = west_end, path = "M{west_end} {horizon + 2.0}"
  while x < east_end / 2 {
    rise = rng.between(tallest / 3, tallest)
    (slope, cliff, top) = (rise * 3 / 5, rise - rise * 3 / 5, rng.between(30, 260))
    gap = rng.between(0, 200)
    path += "l{rise} {-slope}l7 {-cliff}h{top / 2}l6 5h{top / 2}l8 {cliff - 5}l{rise} {slope}h{gap}"
    x += 2 * rise + top + gap + 21
  }

  "{path}Z"
}

fn tufts(seed: Int, top: Int, bottom: Int) -> Text {
  var rng = random.new(seed), path = ""
  for x in west_end..east_end by 55 {
    path += "M{x + rng.below(50)} {rng.between(top, bottom)}l-7 -7m7 7l-2 -11m2 11l4 -10m-4 10l9 -5"
  }

  path
}

fn pavement_cracks() -> Text {
  var rng = random.new(4), path = ""
  for x in west_end..east_end by 130 {
    path += "M{x + rng.below(100)} {rng.between(540, 575)}"
    for _ in 0..4 { path += "l{rng.between(-12, 18)} {rng.between(3, 10)}" }
  }

  path
}
