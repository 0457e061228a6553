import ./panels/driving { Driving }
import ./panels/route { Route }
import ./panels/windshield { Windshield }

view Page() {
  <main>
    <div class="front-seat dark">
      <Windshield/>
      <Route/>
      <section class="dashboard" aria-label="Dashboard"><Driving/></section>
    </div>
  </main>
}
