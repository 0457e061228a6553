// The whole picture: the highway, seen from across the road.
import ../rules/highway { Highway }
import ../rules/notes { Notes }
import ../rules/simulation { Place }
import ../rules/times { era_of }
import ./architecture { Pylon, Shell, Sidings }
import ./car { Car }
import ./landscape { Darkness, Distance, Road, Sky }
import ./layout { building_line, lot_x }
import ./neon { Lights, Stars, Traffic }
import ./paint { Wall }

const cars_a_day_for_each_drawn = 500

// The picture is far wider than any window, which crops its sides and shows its full height.
pub view Strip(
  road: Highway,
  notes: Notes,
  camera: F64,
  is_heading_west: Bool,
  studied: Place?,
  night_of: Int?,
) {
  // On a night that she hasn't recovered, there are only today's ruins in the dark.
  live past = if notes.has_recovered(road, night_of else 0) { night_of } else { none }

  <svg
    class.night={night_of is not none}
    viewBox="-1600 0 3200 {layout.height}"
    preserveAspectRatio="xMidYMax slice"
    role="img"
    aria-label="Old Highway {road.number}"
  >
    <Sidings/>
    <Sky/>
    <g class="world">
      <Distance camera={camera} has_interstate={(@past else road.bypass_year) >= road.bypass_year}/>
      <g class="roadside" transform="translate({-camera} 0)">
        <Road/>
        for lot in 0..road.buildings.size {
          <Lot road={road} notes={notes} lot={lot} studied={studied} past={@past}/>
        }
      </g>
      if @past is none {
        <Car traveled={camera} is_heading_west={is_heading_west}/>
      }
    </g>
    <Darkness is_night={night_of is not none}/>
    if night_of is not none { <Stars/> }
    <g class="world">
      if @past is some(year) {
        <g transform="translate({-camera} 0)"><Relit road={road} notes={notes} year={year}/></g>
        <Traffic
          cars={era_of(year, road.bypass_year).cars_a_day.ceil_div(cars_a_day_for_each_drawn)}
        />
      }
    </g>
  </svg>
}

view Lot(road: Highway, notes: Notes, lot: Size, studied: Place?, past: Int?) {
  building = road.buildings[lot]

  if past is some(year) and not building.is_standing(year) { return }

  is_lived_in = lot == road.place_of(:homecoming).lot
  is_boarded = if past is some(year) { building.layer_in(year) is none } else { not is_lived_in }

  <g
    class="lot"
    data-lot={lot}
    data-roof={building.built_as.roof}
    transform="translate({lot_x(lot)} {building_line})"
  >
    <Pylon lot={lot}/>
    <Shell trade={building.built_as} is_boarded={is_boarded}>
      if past is none {
        <Wall
          road={road}
          notes={notes}
          lot={lot}
          studied={if studied?.lot == lot { studied?.depth } else { none }}
        />
      }
    </Shell>
  </g>
}

view Relit(road: Highway, notes: Notes, year: Int) {
  for lot in 0..road.buildings.size {
    place = notes.lit_sign(road, lot, year) else continue
    <g key={place.depth} data-lit={lot} transform="translate({lot_x(lot)} {building_line})">
      <Lights
        built_as={road.buildings[lot].built_as}
        trade={road.layer(place).stay.business.trade}
        letters={notes.known_letters(road, place)}
        lot={lot}
        depth={place.depth}
      />
    </g>
  }
}
