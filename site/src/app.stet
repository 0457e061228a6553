import ./panels/driving { Driving }
import ./lens
import ./notebook/ending { LastDoor }
import ./notebook/notebook { Notebook }
import ./panels/reading { Reading }
import ./night
import ./panels/relighting { Relighting }
import ./panels/route { Route }
import ./panels/windshield { Windshield }

view Page() {
  <main>
    <div class="front-seat dark">
      <Windshield/>
      <Route/>
      <section class="dashboard" aria-label="Dashboard">
        if night.year is some(year) {
          <Relighting year={year}/>
        } else if lens.is_reading {
          <Reading/>
        } else {
          <Driving/>
        }
      </section>
    </div>
    <Notebook/>
    <LastDoor/>
  </main>
}
