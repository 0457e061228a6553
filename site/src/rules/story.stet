// The family's history, in the words of her notebook.
import ./building { Stay, Year }
import ./highway { Highway }
import ./people { Chapter }
import ./records { in_title_case }
import ./times { era_of }
import ./trades { Trade }

pub fn stay_in(road: Highway, chapter: Chapter) -> read Stay {
  road.layer(road.place_of(chapter)).stay
}

pub fn name_in(road: Highway, chapter: Chapter) -> Text {
  in_title_case(stay_in(road, chapter).business.name)
}

pub fn tell(road: Highway, chapter: Chapter) -> Text {
  family = road.family
  (founder, wife, daughter) = (family.founder, family.wife, family.daughter)
  stay = stay_in(road, chapter)
  name = name_in(road, chapter)
  is_wartime = era_of(stay.first, road.bypass_year) == :rationing
  opening = match chapter {
    :arrival => "{founder} and {wife} {family.surname} left {family.hometown} for California, and "
      + "broke an axle here. They sold the truck for lumber and built {name}."
    :kitchen => "{wife} had been feeding stranded families at the back door for years. In "
      + "{stay.first} she took out a license, and called it {name}."
    :expansion =>
      "With the war {if is_wartime { "all but won" } else { "over" }}, the line ran out "
        + "the door. They carried the ovens down the road on a hay wagon, and painted the same name "
        + "larger."
    :motel => "{founder} and {wife} {family.surname} put all that they had into the {name}, and "
      + "it was full every night. Then the interstate opened, in {road.bypass_year}. They kept "
      + "the sign lit through {stay.last}, for nobody."
    :aftermath => "Their daughter {daughter} wouldn't leave. The tourists were gone, but the "
      + "ranchers weren't, so she opened {name}. {founder} died in {stay.first + 4}, with a "
      + "motel key in his pocket."
    :homecoming => "{daughter}'s girl {family.grandchild} came home from college to nurse {wife}, "
      + "and stayed on afterward to open {name}."
  }

  if chapter is :motel | :expansion {
    opening
  } else {
    "{opening} {recollection(stay.business.trade)}"
  }
}

table recollection(trade: Trade) -> Str {
  :fuel   => "Gas was ten cents a gallon, and water for the radiator was free."
  :garage => "No one was ever turned away for want of the price of a fan belt."
  :grocer => "Half of what it sold went out on credit, to people who were never coming back."
  :cafe   => "Truckers would drive an extra hour on an empty stomach for her green chile stew."
  :bakery => "The troop buses made an unscheduled stop for her apricot turnovers."
  :tavern => "On Saturdays the whole county came to dance, and left by the light of one bulb."
  :dairy  => "Every child in the county got a free cone for a good report card."
  :curios => "Among the geodes, she keeps a rack of postcards of the strip as it was."
  :junk   => "She buys up the old signs as the buildings fall, and won't sell any of them."
  :motel  => "The ice machine never worked."
}

// The year that the traveler's mother stayed at the motel.
pub fn year_of_the_key(road: Highway) -> Year { stay_in(road, :motel).first + 5 }

// What she's told at the last door, a paragraph at a time.
pub fn epilogue(road: Highway) -> List<Text> {
  family = road.family
  year = year_of_the_key(road)
  (entry, reply) = match road.number % 3 {
    0 => (
      "February {year}. Road closed by snow. Young woman alone, and near her time. A girl, at ten past four. No charge.",
      "So you're the baby. Grandma set a place for you every February.",
    )
    1 => (
      "August {year}. Mother and small girl, one suitcase, no car. If a man asks, we never saw them. Stayed five weeks. No charge.",
      "Grandma always wondered if you two got clear. I'm glad you did.",
    )
    else => (
      "June {year}. Just married, eleven dollars between them. Danced in the parking lot till the sign went off. No charge.",
      "Grandpa left the sign on an extra hour for them. He told that story all his life.",
    )
  }

  [
    "{family.grandchild} {family.surname} turns the key over twice, and goes to fetch the register "
      + "of the {name_in(road, :motel)}. My mother's name is there, against room {family.room}, "
      + "with a note in {family.wife}'s pencil.",
    "“{entry} Told her to keep the key, in case she ever needs the room.”",
    "{family.grandchild} won't take it back. “{reply}” Then she puts the coffee on.",
  ]
}
