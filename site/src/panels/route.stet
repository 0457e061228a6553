// A map of the strip, with a stop for each building, and a dot for each of its signs.
import ../rules/simulation { Place }
import ../scene/architecture { Shell }
import ../journal
import ../night
import ../scene/neon { tube_color }
import ../steering
import ../trip

pub view Route() {
  <nav class="route" aria-label="Stops">
    for lot, building in journal.road.buildings key lot {
      <button
        class="plain"
        aria-label="Mile {lot + 1}"
        aria-current={if lot == trip.stop { "location" } else { "false" }}
        on.click={steering.drive_to(lot)}
      >
        <svg viewBox="-350 -440 700 450" aria-hidden="true">
          <g class.dark-lot={night.is_on}><Shell trade={building.built_as}/></g>
          if night.year is some(year)
              and journal.notebook.lit_sign(journal.road, lot, year) is some(place) {
            <path class="lit" d="M-170 -160H170" stroke={tube_color(lot, place.depth)}/>
          }
        </svg>
        <span>
          <b>"{lot + 1}"</b>
          for depth in 0..building.layers.size {
            <i class.read={journal.has_read(Place { lot, depth })}></i>
          }
        </span>
      </button>
    }
  </nav>
}
