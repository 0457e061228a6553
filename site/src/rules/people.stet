// The family who kept the motel, and the neighbors who came and went.
import random { Rng }
import ./draws
import ./trades { Trade }

// The family's history always has these six parts, though its trades, years and places vary.
pub table Chapter | title: Str {
  arrival         | "As far as the truck would go"
  kitchen         | "Her name on the license"
  expansion       | "A bigger room"
  motel           | "No vacancy"
  aftermath       | "After the interstate"
  homecoming      | "The last light on the road"
}

pub data Family {
  surname: Text,
  founder: Text,
  wife: Text,
  daughter: Text,
  grandchild: Text,
  hometown: Text,
  room: Int,  // The number on the traveler's key.
}

const surnames = "Novak,Lindqvist,Baca,Kowalski,Whitlock,Marchetti,Haddad,Okafor,Brandt,Dufresne"
const hometowns = "Tulsa,Toledo,Duluth,Joplin,Wichita,Paducah,Omaha,Shreveport"

pub fn Family.new(edit rng: Rng) -> Family {
  Family {
    surname: pick(edit rng, surnames),
    founder: pick(edit rng, "Anton,Emmett,Silas,Walter,Amos,Felix,Homer"),
    wife: pick(edit rng, "Vera,Opal,Ines,Hattie,Cora,Lena,Pearl"),
    daughter: pick(edit rng, "June,Dolores,Ruth,Maxine,Nadine,Lorna"),
    grandchild: pick(edit rng, "Tess,Carla,Robin,Dana,Joanie,Nell"),
    hometown: pick(edit rng, hometowns),
    room: draws.between(edit rng, 2, 12),
  }
}

pub fn Family.owner(self, chapter: Chapter) -> Text {
  match chapter {
    :arrival => "{@founder} {@surname}"
    :kitchen | :expansion => "{@wife} {@surname}"
    :motel => "{@founder} and {@wife} {@surname}"
    :aftermath => "{@daughter} {@surname}"
    :homecoming => "{@grandchild} {@surname}"
  }
}

// The trades that a chapter can be about. The expansion has none, since it's the kitchen moving.
pub table trades_for(chapter: Chapter) -> List<Trade> {
  :arrival    => [:fuel, :garage, :grocer]
  :kitchen    => [:cafe, :bakery]
  :expansion  => []
  :motel      => [:motel]
  :aftermath  => [:garage, :tavern, :dairy]
  :homecoming => [:junk, :curios]
}

// No stranger has the family's surname, so a name in the county's records never misleads.
pub fn stranger(edit rng: Rng) -> Text {
  given = pick(edit rng, "Earl,Mae,Floyd,Ida,Ramon,Bess,Otis,Alma,Hank,Rosa,Clyde,Edna,Lee,Wanda")
  surname = pick(edit rng, "Dunn,Ortega,Pruitt,Yazzie,Webb,Chavez,Tate,Fong,Boyle,Sayer,Gentry,Ott")
  "{given} {surname}"
}

fn pick(edit rng: Rng, choices: Str) -> Text {
  listed = choices.split(',').list()
  listed[rng.below(listed.size)]
}
