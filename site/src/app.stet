import icons { Icon }
import ./panels/driving { Driving }
import ./dating
import ./detour { Detour }
import ./guessing
import ./journal
import ./keys
import ./lens
import ./notebook/ending { LastDoor }
import ./notebook/notebook { Notebook }
import ./panels/reading { Reading }
import ./night
import ./panels/relighting { Relighting }
import ./panels/route { Route }
import ./panels/windshield { Windshield }
import ./rules/notes { Notes }
import ./steering
import ./trip

// A name gets into her notes only by being offered, which has it judged.
claim never uses journal.write except [guessing.offer]
claim never uses Notes.write except [journal.write]

// The same goes for a photograph's year.
claim never uses journal.date except [dating.offer]
claim never uses Notes.date except [journal.date]

// Nothing else on the page can change or erase what's saved.
claim never uses Storage.set except [
  journal.write,
  journal.date,
  journal.note_the_visit,
  journal.take_route,
]

// Each drive aims the picture afresh, at the road or at the sign that she's stopping for.
claim never uses trip.drive_to except [steering.drive_to, steering.look_at]

view Page() {
  var is_leaving = false

  <main on.keydown={keys.press(event)}>
    <div class="front-seat dark">
      <Windshield/>
      <Route/>
      <section id="dashboard" class="dashboard" aria-label="Dashboard" tabindex="-1">
        if night.year is some(year) {
          <Relighting year={year}/>
        } else if lens.is_reading {
          <Reading/>
        } else {
          <Driving/>
        }
      </section>
    </div>
    <Notebook>
      <button class="ghost small" on.click={@is_leaving = true}>
        <Icon name={icons.signpost}/>"Another highway"
      </button>
      <button class="ghost small wide-only" on.click={keys.show_help()}>
        <Icon name={icons.keyboard}/>"Keys"
      </button>
    </Notebook>
    <keys.Help/>
    if @is_leaving { <Detour on.close={@is_leaving = false}/> }
    <LastDoor/>
  </main>
}
