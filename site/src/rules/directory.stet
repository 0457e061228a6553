// The county's business directory, which has every name that a sign could bear, and many more.
import random { Rng }
import unicode
import ./trades { Trade }

pub data Business { name: Text, trade: Trade }

// Names come in sets of three that have the same length and the same last word, so that counting
// bolt holes is never enough to read a sign.
const lookalikes = 3

const first_words: List<Str> = [
  "MESA,STAR,SAGE,DUNE,PALM,LUNA,ALTO,VEGA,RUBY",
  "OASIS,COMET,EAGLE,ROYAL,ARROW,CROWN,YUCCA,PECOS,RODEO,ATLAS",
  "SUNSET,SIERRA,CANYON,CACTUS,MIRAGE,MIDWAY,ZEPHYR,CORRAL,COYOTE",
  "SUNRISE,SKYLINE,SKYVIEW,PIONEER,RAINBOW,HILLTOP,WAYSIDE,JUNIPER",
  "RED ROCK,RED MESA,RED HAWK,BIG ROCK,BIG HORN,BIG DUNE,OLD MILL,OLD FORT",
  "BLUE STAR,LONE STAR,BLUE MOON,HALF MOON,LONE PINE,BLUE BIRD,WILD ROSE,GOLD SPUR",
]

table last_words(trade: Trade) -> Str {
  :fuel   => "GAS,SERVICE,OIL CO"
  :garage => "GARAGE,MOTORS,TIRES"
  :grocer => "MARKET,GROCERY,FOODS"
  :curios => "CURIOS,GIFTS,ROCKS"
  :cafe   => "CAFE,DINER,GRILL"
  :tavern => "CLUB,LOUNGE,TAVERN"
  :bakery => "BAKERY,DONUTS,PIES"
  :motel  => "MOTEL,COURT,LODGE"
  :dairy  => "FREEZE,MALTS,DAIRY"
  :junk   => "ANTIQUES,THRIFT,SALVAGE"
}

// Makes a directory, in alphabetical order.
pub fn compile(edit rng: Rng) -> List<Business> {
  var listed = List<Business>()
  for trade in Trade.all {
    var lengths = first_words
    rng.shuffle(edit lengths)
    for i, last in last_words(trade).split(',').list() {
      for first in rng.sample(lengths[i].split(',').list(), lookalikes) {
        listed.push(Business { name: "{first} {last}", trade })
      }
    }
  }

  listed.sorted_by(business => business.name[..])
}

// What someone typed, as a sign painter would have lettered it.
pub fn as_lettered(typed: Str) -> Text { unicode.words(typed.upper_ascii()).join(" ") }
