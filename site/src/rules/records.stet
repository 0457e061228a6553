// What the county's records say of a business, once she knows its name.
import ./building { Stay }
import ./directory
import ./times { era_of }

pub fn years(stay: Stay) -> Text {
  if stay.first == stay.last { "{stay.first}" } else { "{stay.first}–{stay.last}" }
}

pub fn fate(stay: Stay, bypass_year: Int) -> Text {
  match stay.ending {
    :lasted => "Still open when the records end."
    :sold => "Sold up."
    :moved(lot) => "Moved to mile {lot + 1}."

    // A business closes on the New Year's Day after its last year.
    :failed => match era_of(stay.last + 1, bypass_year) {
      :depression => "Lost to the bank in the Depression."
      :rationing => "Closed by gas rationing."
      :boom => "Crowded out by the competition."
      :bypassed => "Starved by the interstate."
    }
  }
}

// Such as "Blue Star Cafe", for use in a sentence.
pub fn in_title_case(name: Str) -> Text {
  name.words().list().map(word => "{word[..1]}{word[1..].lower_ascii()}").join(" ")
}

expect in_title_case("BLUE STAR OIL CO") == "Blue Star Oil Co"

test "a failure is blamed on the year that the business couldn't face" {
  business = directory.Business { name: "MESA GAS", trade: :fuel }
  fates = [1940, 1941, 1964, 1965].map(
    last => fate(Stay { business, owner: "Ida Roy", first: 1930, last, ending: :failed }, 1966)
  )
  expect fates == [
    "Lost to the bank in the Depression.",
    "Closed by gas rationing.",
    "Crowded out by the competition.",
    "Starved by the interstate.",
  ]
}

test "a business that didn't fail has its own years and its own fate" {
  business = directory.Business { name: "MESA GAS", trade: :fuel }
  stay = Stay { business, owner: "Ida Roy", first: 1989, last: 1989, ending: :lasted }
  expect years(stay) == "1989" and years(Stay { ..stay, first: 1988 }) == "1988–1989"
  expect fate(stay, 1966) == "Still open when the records end."
  expect fate(Stay { ..stay, ending: :sold }, 1966) == "Sold up."
  expect fate(Stay { ..stay, ending: :moved(0) }, 1966) == "Moved to mile 1."
}
