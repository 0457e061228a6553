import ./panels/driving { Driving }
import icons { Icon }
import ./detour { Detour }
import ./lens
import ./notebook/ending { LastDoor }
import ./notebook/notebook { Notebook }
import ./panels/reading { Reading }
import ./night
import ./panels/relighting { Relighting }
import ./panels/route { Route }
import ./panels/windshield { Windshield }

view Page() {
  var is_leaving = false

  <main>
    <div class="front-seat dark">
      <Windshield/>
      <Route/>
      <section class="dashboard" aria-label="Dashboard">
        if night.year is some(year) {
          <Relighting year={year}/>
        } else if lens.is_reading {
          <Reading/>
        } else {
          <Driving/>
        }
      </section>
    </div>
    <Notebook>
      <button class="ghost small" on.click={@is_leaving = true}>
        <Icon name={icons.signpost}/>"Another highway"
      </button>
    </Notebook>
    if @is_leaving { <Detour on.close={@is_leaving = false}/> }
    <LastDoor/>
  </main>
}
