// The sign painter's alphabet. Each letter is one stroke of a brush or a neon tube, so a name looks
// the same on every machine, and a letter's place doesn't depend on its neighbors.
import icons
import ../rules/trades { Trade }

// A letter is 10 wide and 22 tall, and the next one starts this far along.
pub const pitch = 16.0

pub table stroke(letter: u8) -> Str {
  'A'  => "M0 22L5 0L10 22M1.6 15.5H8.4"
  'B'  => "M0 22V0H4.5Q9.5 0 9.5 5.2T4.5 10.5H0M4.5 10.5Q10 10.5 10 16.2T4.5 22H0"
  'C'  => "M10 5A5 5 0 0 0 0 5V17A5 5 0 0 0 10 17"
  'D'  => "M0 0V22H4Q10 22 10 16V6Q10 0 4 0Z"
  'E'  => "M9.5 0H.5V22H9.5M.5 10.5H8"
  'F'  => "M9.5 0H.5V22M.5 10.5H8"
  'G'  => "M10 5A5 5 0 0 0 0 5V17A5 5 0 0 0 10 17V12H5.5"
  'H'  => "M0 0V22M10 0V22M0 11H10"
  'I'  => "M5 0V22M2 0H8M2 22H8"
  'J'  => "M10 0V17A5 5 0 0 1 0 17"
  'K'  => "M0 0V22M10 0L0 13M3.5 9L10 22"
  'L'  => "M1 0V22H10"
  'M'  => "M-.5 22V0L5 14L10.5 0V22"
  'N'  => "M0 22V0L10 22V0"
  'O'  => "M0 5A5 5 0 0 1 10 5V17A5 5 0 0 1 0 17Z"
  'P'  => "M0 22V0H4.5Q10 0 10 6T4.5 12H0"
  'Q'  => "M0 5A5 5 0 0 1 10 5V17A5 5 0 0 1 0 17ZM6 17L11 24"
  'R'  => "M0 22V0H4.5Q10 0 10 6T4.5 12H0M5 12L10 22"
  'S'  => "M9.7 4.5C9.2 -1.5 .3 -1.5 .3 5C.3 11 10 10.5 10 17C10 23.7 .4 23.7 0 17.3"
  'T'  => "M0 0H10M5 0V22"
  'U'  => "M0 0V17A5 5 0 0 0 10 17V0"
  'V'  => "M0 0L5 22L10 0"
  'W'  => "M-.5 0L2 22L5 8L8 22L10.5 0"
  'X'  => "M0 0L10 22M10 0L0 22"
  'Y'  => "M0 0L5 12L10 0M5 12V22"
  'Z'  => "M0 0H10L0 22H10"
  else => ""
}

// Centers a name of this many letters on the origin, as large as fits in `width`.
pub fn fitting(letters: Int, width: F64) -> Text {
  natural = F64(letters) * pitch - 6.0
  "scale({min(width / natural, 1.55).to_fixed(3)}) translate({-natural / 2.0} -11)"
}

pub view Letter(letter: u8, at: Int, ...path) {
  <path
    data-at={at}
    data-letter="{Char(letter)}"
    transform="translate({F64(at) * pitch} 0)"
    d={stroke(letter)}
    ...
  />
}

// The picture that a trade puts beside its name.
pub table emblem(trade: Trade) -> icons.Drawing {
  :fuel   => icons.fuel
  :garage => icons.wrench
  :grocer => icons.shopping_basket
  :curios => icons.gem
  :cafe   => icons.coffee
  :tavern => icons.music
  :bakery => icons.wheat
  :motel  => icons.bed_double
  :dairy  => icons.ice_cream_cone
  :junk   => icons.armchair
}

expect "ABCDEFGHIJKLMNOPQRSTUVWXYZ".bytes.all(letter => not stroke(letter).is_empty())
