// A map of the strip, with a stop for each building.
import ../lens
import ../scene/architecture { Shell }
import ../trip

pub view Route() {
  <nav class="route" aria-label="Stops">
    for lot, building in trip.road.buildings key lot {
      <button
        class="plain"
        aria-label="Mile {lot + 1}"
        aria-current={if lot == trip.stop { "location" } else { "false" }}
        on.click={
          lens.pull_back()
          trip.drive_to(lot)
        }
      >
        <svg viewBox="-350 -440 700 450" aria-hidden="true"><Shell trade={building.built_as}/></svg>
        <span>"{lot + 1}"</span>
      </button>
    }
  </nav>
}
