import ./panels/driving { Driving }
import ./lens
import ./notebook/notebook { Notebook }
import ./panels/reading { Reading }
import ./panels/route { Route }
import ./panels/windshield { Windshield }

view Page() {
  <main>
    <div class="front-seat dark">
      <Windshield/>
      <Route/>
      <section class="dashboard" aria-label="Dashboard">
        if lens.is_close { <Reading/> } else { <Driving/> }
      </section>
    </div>
    <Notebook/>
  </main>
}
