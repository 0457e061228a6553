// Dating a photograph by the signs that she has read.
import unicode
import ./building { Front, Year, first_year, last_year }
import ./highway { Highway }
import ./notes { Notes }
import ./photographs { Photograph, buildings_shown }
import ./records { in_title_case }
import ./simulation { Place }

pub type Reason = was_open | not_built_yet | was_not_open

// Why a year can't be a photograph's, going by the coats at these depths on one of its walls.
pub data Objection { reason: Reason, lot: Size, depths: List<Size> }

pub type YearVerdict = not_a_year | ruled_out(Objection) | undecided(allowed: Int) | right

// The three rules, for one wall. Of a sign that she hasn't read, they use only the emblem, which
// she can see on the wall.
spec fn rules_out(road: Highway, notes: Notes, lot: Size, shown: Front, year: Int) -> Bool {
  layers = road.buildings[lot].layers
  (any depth, layer in layers {
    notes.has_read(road, Place { lot, depth })
      and ((shown != :emblem(layer.stay.business.trade)
          and layer.stay.first <= year <= layer.stay.last)
        or (depth == 0 and year < layer.stay.first))
  })
    or (shown is :emblem(trade) and every depth, layer in layers {
      if layer.stay.business.trade == trade {
        notes.has_read(road, Place { lot, depth })
          and not layer.stay.first <= year <= layer.stay.last
      }
    })
}

spec fn allows(road: Highway, notes: Notes, photograph: Photograph, year: Int) -> Bool {
  every lot, building in road.buildings {
    if photograph.lot <= lot < photograph.lot + 3 {
      not rules_out(road, notes, lot, building.front_in(photograph.year), year)
    }
  }
}

// The objection names at least one sign and only those that she has read, and what it says is so.
spec fn is_fair(
  road: Highway,
  notes: Notes,
  objection: Objection,
  shown: Front,
  year: Int,
) -> Bool {
  (lot, depths) = (objection.lot, objection.depths)
  layers = road.buildings[lot].layers
  not depths.is_empty()
    and (every depth in depths {
      depth < layers.size and notes.has_read(road, Place { lot, depth })
    })
    and match objection.reason {
      :was_open => every depth in depths {
        stay = layers[depth].stay
        stay.first <= year <= stay.last and shown != :emblem(stay.business.trade)
      }
      :not_built_yet => every depth in depths { depth == 0 and year < layers[depth].stay.first }
      :was_not_open => every depth, layer in layers {
        depths.has(depth) == (shown == :emblem(layer.stay.business.trade))
          and not (depths.has(depth) and layer.stay.first <= year <= layer.stay.last)
      }
    }
}

pub fn read_year(typed: Str) -> Year? { Year.of(try unicode.trim(typed).bytes.parse_digits(10)) }

// Holds a year up against her notes. The photograph's own year is used only to see what it shows.
pub fn judge_year(
  road: Highway,
  notes: Notes,
  photograph: Photograph,
  entered: Year?,
) -> YearVerdict {
  require road.shoebox.has(photograph)
  claim (result == :not_a_year) == (entered is none)
  claim if entered is some(year) {
    (result is :ruled_out(_)) == not allows(road, notes, photograph, year)
      and (result == :right) == every other in first_year..=last_year {
        allows(road, notes, photograph, other) == (other == year)
      }
  }

  // The count doesn't depend on which year she entered.
  claim if result is :undecided(allowed) {
    allowed > 1
      and allowed == range_list(first_year, last_year + 1)
        .count(year => allows(road, notes, photograph, year))
  }

  claim if entered is some(year) and result is :ruled_out(objection) {
    shown = road.buildings[objection.lot].front_in(photograph.year)
    photograph.lot <= objection.lot < photograph.lot + 3
      and is_fair(road, notes, objection, shown, year)
  }

  // The true year is never ruled out, no other is accepted, and reading the three walls is enough.
  claim if entered == photograph.year { result is :right | :undecided(_) }
  claim if result == :right { entered == photograph.year }
  claim if entered == photograph.year and has_read_walls(road, notes, photograph) {
    result == :right
  }

  // Her notes always allow the true year, and the three walls together rule out every other.
  prove allows(road, notes, photograph, photograph.year)
  prove every other in first_year..=last_year {
    if has_read_walls(road, notes, photograph) and other != photograph.year {
      not allows(road, notes, photograph, other)
    }
  } by {
    // Any other year differs on one of the three walls, and that wall rules it out.
    walls_tell(road, notes, photograph, other)
  }

  year = entered else return :not_a_year
  if find_objection(road, notes, photograph, year) is some(objection) {
    return :ruled_out(objection)
  }

  allowed = allowed_years(road, notes, photograph)

  // A count of two or more is of different years.
  prove if allowed.size > 1 {
    allowed.has(allowed[0]) and allowed.has(allowed[1]) and allowed[0] < allowed[1]
  }

  if allowed.size == 1 { :right } else { :undecided(allowed.size) }
}

fn allowed_years(road: Highway, notes: Notes, photograph: Photograph) -> List<Int> {
  require photograph.lot + buildings_shown <= road.buildings.size
  claim every year: Int {
    result.has(year) == (first_year <= year <= last_year and allows(road, notes, photograph, year))
  }

  claim every i in 1..result.size { result[i - 1] < result[i] }
  claim result.size
    == range_list(first_year, last_year + 1).count(year => allows(road, notes, photograph, year))

  var years = List<Int>()
  for year in first_year..=last_year {
    invariant every it: Int {
      years.has(it) == (first_year <= it < year and allows(road, notes, photograph, it))
    }

    invariant years.size
      == range_list(first_year, year).count(it => allows(road, notes, photograph, it))

    if find_objection(road, notes, photograph, year) is none { years.push(year) }
  }

  years
}

// A wall never rules out a year that looked as it's shown, and once it's all read, it rules out the
// rest.
proof fn wall_tells(road: Highway, notes: Notes, lot: Size, taken: Int, year: Int) {
  require lot < road.buildings.size and road.buildings[lot].front_in(taken) != :unbuilt

  spec shown = road.buildings[lot].front_in(taken)
  claim not rules_out(road, notes, lot, shown, taken)
  claim if road.buildings[lot].front_in(year) != shown
      and every depth in 0..road.buildings[lot].layers.size {
        notes.has_read(road, Place { lot, depth })
      } {
    rules_out(road, notes, lot, shown, year)
  }
}

proof fn walls_tell(road: Highway, notes: Notes, photograph: Photograph, year: Int) {
  require photographs.qualifies(road.buildings, photograph) and first_year <= year <= last_year
  claim allows(road, notes, photograph, photograph.year)
  claim if has_read_walls(road, notes, photograph) and year != photograph.year {
    not allows(road, notes, photograph, year)
  }

  proof wall_tells(road, notes, photograph.lot, photograph.year, year)
  proof wall_tells(road, notes, photograph.lot + 1, photograph.year, year)
  proof wall_tells(road, notes, photograph.lot + 2, photograph.year, year)
}

// Only `confirm_year` makes one, so whatever takes one has a year that was judged right.
pub check Dated { pub route: Int, pub index: Size, pub year: Int }

pub fn confirm_year(road: Highway, notes: Notes, index: Size, entered: Year?) -> Dated? {
  require index < road.shoebox.size
  claim (result is not none) == (judge_year(road, notes, road.shoebox[index], entered) == :right)
  claim if result is some(it) {
    it.route == road.number and it.index == index and it.year == road.shoebox[index].year
  }

  if judge_year(road, notes, road.shoebox[index], entered) != :right { return none }
  Dated { route: road.number, index, year: try entered }
}

spec fn has_read_walls(road: Highway, notes: Notes, photograph: Photograph) -> Bool {
  every lot in photograph.lot..photograph.lot + 3 {
    every depth in 0..road.buildings[lot].layers.size { notes.has_read(road, Place { lot, depth }) }
  }
}

fn find_objection(road: Highway, notes: Notes, photograph: Photograph, year: Int) -> Objection? {
  require photograph.lot + buildings_shown <= road.buildings.size
  claim (result is none) == allows(road, notes, photograph, year)
  claim if result is some(objection) {
    shown = road.buildings[objection.lot].front_in(photograph.year)
    photograph.lot <= objection.lot < photograph.lot + 3
      and is_fair(road, notes, objection, shown, year)
  }

  for lot in photograph.lot..photograph.lot + buildings_shown {
    shown = road.buildings[lot].front_in(photograph.year)
    if objection_at(road, notes, lot, shown, year) is some(objection) { return objection }
  }

  none
}

fn objection_at(road: Highway, notes: Notes, lot: Size, shown: Front, year: Int) -> Objection? {
  require lot < road.buildings.size
  proved require if shown is :emblem(trade) {
    any layer in road.buildings[lot].layers { layer.stay.business.trade == trade }
  }

  claim (result is not none) == rules_out(road, notes, lot, shown, year)
  claim if result is some(objection) {
    objection.lot == lot and is_fair(road, notes, objection, shown, year)
  }

  var alike = List<Size>()
  for depth, layer in road.buildings[lot].layers {
    invariant every it: Size {
      alike.has(it)
        == (it < depth and shown == :emblem(road.buildings[lot].layers[it].stay.business.trade))
    }

    is_alike = shown == :emblem(layer.stay.business.trade)
    if is_alike { alike.push(depth) }
    if not notes.has_read(road, Place { lot, depth }) { continue }
    if not is_alike and layer.stay.covers(year) {
      return Objection { reason: :was_open, lot, depths: [depth] }
    }

    if depth == 0 and year < layer.stay.first {
      return Objection { reason: :not_built_yet, lot, depths: [depth] }
    }
  }

  is_outside = alike.all(
    depth => notes.has_read(road, Place { lot, depth })
      and not road.buildings[lot].layers[depth].stay.covers(year)
  )
  if alike.is_empty() or not is_outside { return none }
  Objection { reason: :was_not_open, lot, depths: alike }
}

// A building is called by its place in the picture, since its mile would give that away.
pub fn explain(road: Highway, photograph: Photograph, verdict: YearVerdict) -> Text {
  match verdict {
    :not_a_year => "That isn't a year from {first_year} to {last_year}."
    :undecided(allowed) => "Your notes still allow {allowed} years. Read more of these three walls."
    :right => ""
    :ruled_out(objection) => {
      building = road.buildings[objection.lot]
      names =
        objection.depths.map(depth => in_title_case(building.layers[depth].stay.business.name))
      where_it_is = "the building {photographs.position(objection.lot - photograph.lot)}"
      shown = match building.front_in(photograph.year) {
        :emblem(trade) => "as {trade.with_article()}"
        else => "empty"
      }

      match objection.reason {
        :was_open => "No: {names[0]} was open then, in {where_it_is}, which is shown {shown}."
        :not_built_yet => "No: {where_it_is} wasn't up yet. Its first sign, {names[0]}, came later."
        :was_not_open => "No: {where_it_is} is shown {shown}. That can only be "
          + "{names.join(" or ")}, which wasn't there then."
      }
    }
  }
}
