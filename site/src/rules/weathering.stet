// What the weather leaves of a painted name.

// One place for each character of the name, which is none where the letter has gone.
pub type Remains = List<u8?>

// Whether this name could be the one that left these remains.
pub fn fits(remains: [u8?], name: Str) -> Bool {
  claim result
    == (remains.size == name.size
      and every at in 0..name.size { remains[at] is none or remains[at] == some(name[at]) })

  remains.size == name.size and first_clash(remains, name) is none
}

// The first place where a letter survives and the name has a different one.
pub fn first_clash(remains: [u8?], name: Str) -> Size? {
  require remains.size == name.size
  claim if result is some(at) {
    at < name.size and remains[at] is not none and remains[at] != some(name[at])
  } else {
    every at in 0..name.size { remains[at] is none or remains[at] == some(name[at]) }
  }

  for at, mark in remains {
    if mark is some(letter) and letter != name[at] { return at }
  }

  none
}

// Whether `name` fits the remains, and none of the other names does.
pub spec fn singles_out(remains: [u8?], name: Str, names: [Text]) -> Bool {
  fits(remains, name) and every other in names { other == name or not fits(remains, other) }
}

// Wears away the letters at the `exposed` places, in that order, but spares any letter whose loss
// would let another of `names` fit. The gaps between words always show.
pub fn weather(name: Str, exposed: [Int], names: [Text]) -> Remains {
  claim result.size == name.size
  claim every at in 0..name.size { result[at] is none or result[at] == some(name[at]) }
  claim singles_out(result, name, names)

  var remains = fresh_paint(name)
  for at in exposed {
    if not 0 <= at < name.size or name[at] == ' ' { continue }
    var worn = copy remains
    worn[at] = none
    if names.all(other => other == name or not fits(worn, other)) { remains = worn }
  }

  remains
}

pub fn fresh_paint(name: Str) -> Remains {
  claim result.size == name.size and every at in 0..name.size { result[at] == some(name[at]) }

  name.bytes.map(letter => some(letter))
}

// The remains as she'd copy them down, such as "B_UE S__R".
pub fn spell(remains: [u8?]) -> Text { remains.map(mark => mark else '_').utf8_lossy() }
