// Judging the name that she gives a sign.
import ./highway { Highway }
import ./simulation { Place }
import ./weathering { first_clash, fits }

pub type NameVerdict = right | unlisted | wrong_length | clash(at: Size)

// Holds a name up against a sign. This goes only by what she can see herself: the surviving letters
// and the directory. It never looks at the answer.
pub fn judge_name(road: Highway, place: Place, name: Str) -> NameVerdict {
  require road.has(place)
  spec layer = road.layer(place)
  spec is_listed = road.names().has(name)

  // Her answer follows from the surviving letters and the directory.
  claim (result == :right) == (is_listed and fits(layer.remains, name))

  // No wrong name is accepted, and the right one is never refused.
  claim (result == :right) == (is_listed and name == layer.stay.business.name)

  // The reason that she's given is true.
  claim (result == :unlisted) == not is_listed
  claim (result == :wrong_length) == (is_listed and name.size != layer.stay.business.name.size)
  claim if result is :clash(at) {
    at < name.size and layer.remains[at] is not none and layer.remains[at] != some(name[at])
  }

  remains = road.layer(place).remains
  if not road.names().has(name) { return :unlisted }
  if remains.size != name.size { return :wrong_length }
  if first_clash(remains, name) is some(at) { :clash(at) } else { :right }
}

// Only `confirm_name` makes one, so whatever takes one has a name that was judged right.
pub check Confirmed { pub route: Int, pub place: Place, pub name: Text }

pub fn confirm_name(road: Highway, place: Place, name: Str) -> Confirmed? {
  require road.has(place)
  claim (result is not none) == (judge_name(road, place, name) == :right)
  claim if result is some(it) {
    it.route == road.number and it.place == place and it.name == name
  }

  if judge_name(road, place, name) == :right {
    Confirmed { route: road.number, place, name }
  } else {
    none
  }
}
