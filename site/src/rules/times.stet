// How good the years were for business.

pub table Era | label: Str             | cars_a_day: Int | failing: F64 | opening: F64 {
  depression  | "The Depression"       | 600             | 0.05         | 0.4
  rationing   | "Gas rationing"        | 350             | 0.08         | 0.2
  boom        | "The boom years"       | 4200            | 0.025        | 0.8
  bypassed    | "After the interstate" | 150             | 0.13         | 0.14
}

// An Era's `failing` is the chance that a business goes under in one year, and its `opening` is the
// chance that an empty building finds a tenant.
pub fn era_of(year: Int, bypass_year: Int) -> Era {
  if year >= bypass_year { return :bypassed }
  match year {
    1930..=1941 => :depression
    1942..=1945 => :rationing
    else => :boom
  }
}

expect [1941, 1942, 1945, 1946, 1966, 1967].map(year => era_of(year, 1967))
  == [:depression, :rationing, :rationing, :boom, :boom, :bypassed]
