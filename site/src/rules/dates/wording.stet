// What she's told about a year that she has tried.
part of dates

// A building is called by its place in the picture, since its mile would give that away.
pub fn explain(road: Highway, photograph: Photograph, verdict: YearVerdict) -> Text {
  match verdict {
    :not_a_year => "That isn't a year from {first_year} to {last_year}."
    :undecided(allowed) => "Your notes still allow {allowed} years. Read more of these three walls."
    :right => ""
    :ruled_out(objection) => {
      building = road.buildings[objection.lot]
      names =
        objection.depths.map(depth => in_title_case(building.layers[depth].stay.business.name))
      where_it_is = "the building {photographs.position(objection.lot - photograph.lot)}"
      shown = match building.front_in(photograph.year) {
        :emblem(trade) => "as {trade.with_article()}"
        else => "empty"
      }

      match objection.reason {
        :was_open => "No: {names[0]} was open then, in {where_it_is}, which is shown {shown}."
        :not_built_yet => "No: {where_it_is} wasn't up yet. Its first sign, {names[0]}, came later."
        :was_not_open => "No: {where_it_is} is shown {shown}. That can only be "
          + "{names.join(" or ")}, which wasn't there then."
      }
    }
  }
}
