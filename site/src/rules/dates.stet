// Dating a photograph by the signs that she has read. This file has the working code. Its claims
// are in the terms of dates/specification.stet, so read that first.
import unicode
import ./building { Front, Year, first_year, last_year }
import ./highway { Highway }
import ./notes { Notes }
import ./photographs { Photograph, buildings_shown }
import ./records { in_title_case }
import ./simulation { Place }

part dates/specification, dates/proofs, dates/wording

pub type Reason = was_open | not_built_yet | was_not_open

// Why a year can't be a photograph's, going by the coats at these depths on one of its walls.
pub data Objection { reason: Reason, lot: Size, depths: List<Size> }

pub type YearVerdict = not_a_year | ruled_out(Objection) | undecided(allowed: Int) | right

pub fn read_year(typed: Str) -> Year? { Year.of(try unicode.trim(typed).bytes.parse_digits(10)) }

// Holds a year up against her notes. The photograph's own year is used only to see what it shows.
pub fn judge_year(
  road: Highway,
  notes: Notes,
  photograph: Photograph,
  entered: Year?,
) -> YearVerdict {
  require road.shoebox.has(photograph)
  claim (result == :not_a_year) == (entered is none)
  claim if entered is some(year) {
    (result is :ruled_out(_)) == not allows(road, notes, photograph, year)
      and (result == :right) == every other in first_year..=last_year {
        allows(road, notes, photograph, other) == (other == year)
      }
  }

  // The count doesn't depend on which year she entered.
  claim if result is :undecided(allowed) {
    allowed > 1
      and allowed == range_list(first_year, last_year + 1)
        .count(year => allows(road, notes, photograph, year))
  }

  claim if entered is some(year) and result is :ruled_out(objection) {
    shown = road.buildings[objection.lot].front_in(photograph.year)
    photograph.lot <= objection.lot < photograph.lot + 3
      and is_fair(road, notes, objection, shown, year)
  }

  // The true year is never ruled out, no other is accepted, and reading the three walls is enough.
  claim if entered == photograph.year { result is :right | :undecided(_) }
  claim if result == :right { entered == photograph.year }
  claim if entered == photograph.year and has_read_walls(road, notes, photograph) {
    result == :right
  }

  proof three_walls_leave_the_true_year(road, notes, photograph)

  year = entered else return :not_a_year
  if find_objection(road, notes, photograph, year) is some(objection) {
    return :ruled_out(objection)
  }

  allowed = allowed_years(road, notes, photograph)

  // A count of two or more is of different years.
  prove if allowed.size > 1 {
    allowed.has(allowed[0]) and allowed.has(allowed[1]) and allowed[0] < allowed[1]
  }

  if allowed.size == 1 { :right } else { :undecided(allowed.size) }
}

// Only `confirm_year` makes one, so whatever takes one has a year that was judged right.
pub check Dated { pub route: Int, pub index: Size, pub year: Int }

pub fn confirm_year(road: Highway, notes: Notes, index: Size, entered: Year?) -> Dated? {
  require index < road.shoebox.size
  claim (result is not none) == (judge_year(road, notes, road.shoebox[index], entered) == :right)
  claim if result is some(it) {
    it.route == road.number and it.index == index and it.year == road.shoebox[index].year
  }

  if judge_year(road, notes, road.shoebox[index], entered) != :right { return none }
  Dated { route: road.number, index, year: try entered }
}

fn allowed_years(road: Highway, notes: Notes, photograph: Photograph) -> List<Int> {
  require photograph.lot + buildings_shown <= road.buildings.size
  claim every year: Int {
    result.has(year) == (first_year <= year <= last_year and allows(road, notes, photograph, year))
  }

  claim every i in 1..result.size { result[i - 1] < result[i] }
  claim result.size
    == range_list(first_year, last_year + 1).count(year => allows(road, notes, photograph, year))

  var years = List<Int>()
  for year in first_year..=last_year {
    invariant every it: Int {
      years.has(it) == (first_year <= it < year and allows(road, notes, photograph, it))
    }

    invariant years.size
      == range_list(first_year, year).count(it => allows(road, notes, photograph, it))

    if find_objection(road, notes, photograph, year) is none { years.push(year) }
  }

  years
}

fn find_objection(road: Highway, notes: Notes, photograph: Photograph, year: Int) -> Objection? {
  require photograph.lot + buildings_shown <= road.buildings.size
  claim (result is none) == allows(road, notes, photograph, year)
  claim if result is some(objection) {
    shown = road.buildings[objection.lot].front_in(photograph.year)
    photograph.lot <= objection.lot < photograph.lot + 3
      and is_fair(road, notes, objection, shown, year)
  }

  for lot in photograph.lot..photograph.lot + buildings_shown {
    shown = road.buildings[lot].front_in(photograph.year)
    if objection_at(road, notes, lot, shown, year) is some(objection) { return objection }
  }

  none
}

fn objection_at(road: Highway, notes: Notes, lot: Size, shown: Front, year: Int) -> Objection? {
  require lot < road.buildings.size
  proved require if shown is :emblem(trade) {
    any layer in road.buildings[lot].layers { layer.stay.business.trade == trade }
  }

  claim (result is not none) == rules_out(road, notes, lot, shown, year)
  claim if result is some(objection) {
    objection.lot == lot and is_fair(road, notes, objection, shown, year)
  }

  var alike = List<Size>()
  for depth, layer in road.buildings[lot].layers {
    invariant every it: Size {
      alike.has(it)
        == (it < depth and shown == :emblem(road.buildings[lot].layers[it].stay.business.trade))
    }

    is_alike = shown == :emblem(layer.stay.business.trade)
    if is_alike { alike.push(depth) }
    if not notes.has_read(road, Place { lot, depth }) { continue }
    if not is_alike and layer.stay.covers(year) {
      return Objection { reason: :was_open, lot, depths: [depth] }
    }

    if depth == 0 and year < layer.stay.first {
      return Objection { reason: :not_built_yet, lot, depths: [depth] }
    }
  }

  is_outside = alike.all(
    depth => notes.has_read(road, Place { lot, depth })
      and not road.buildings[lot].layers[depth].stay.covers(year)
  )
  if alike.is_empty() or not is_outside { return none }
  Objection { reason: :was_not_open, lot, depths: alike }
}
