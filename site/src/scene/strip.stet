// The whole picture: the highway, seen from across the road.
import ../rules/highway { Highway }
import ../rules/notes { Notes }
import ../rules/simulation { Place }
import ./architecture { Shell, Sidings }
import ./car { Car }
import ./landscape { Distance, Road, Sky }
import ./layout { building_line, lot_x }
import ./paint { Wall }

// The picture is far wider than any window, which crops its sides and shows its full height.
pub view Strip(road: Highway, notes: Notes, camera: F64, is_heading_west: Bool, studied: Place?) {
  <svg
    viewBox="-1600 0 3200 {layout.height}"
    preserveAspectRatio="xMidYMax slice"
    role="img"
    aria-label="Old Highway {road.number}"
  >
    <Sidings/>
    <Sky/>
    <Distance camera={camera} has_interstate={true}/>
    <g class="roadside" transform="translate({-camera} 0)">
      <Road/>
      for lot, building in road.buildings key lot {
        <g
          class="lot"
          data-lot={lot}
          data-roof={building.built_as.roof}
          transform="translate({lot_x(lot)} {building_line})"
        >
          <Shell trade={building.built_as} is_boarded={true}>
            <Wall
              road={road}
              notes={notes}
              lot={lot}
              studied={if studied?.lot == lot { studied?.depth } else { none }}
            />
          </Shell>
        </g>
      }
    </g>
    <Car traveled={camera} is_heading_west={is_heading_west}/>
  </svg>
}
