// Leaving for another highway, with another family on it.
import widgets/dialog { Dialog }
import ./choosing
import ./dating
import ./journal
import ./lens
import ./night
import ./notebook/ending
import ./rules/highway { RouteNumber }
import ./trip

// State that's about one highway is forgotten here, and new state of that kind belongs here too.
// It's a task because another tab can change the highway, and it runs before the new one is drawn.
//
// Two kinds of state aren't listed. A view's own var is private to it, so that view has the highway
// in its `key`, as Naming and Lead do. And guessing.stet keeps her last verdict, and says why.
task forget_the_last_highway {
  restart on journal.road.number

  choosing.clear()
  dating.unclip()
  ending.leave_the_door()
}

// The car, the zoom and the year make sense on any highway, so a tab that only follows another
// keeps them. They start over just when she sets out from this tab, even for the highway that she's
// on.
fn start_at_the_first_mile() {
  night.end()
  lens.pull_back()
  trip.start_over()
}

pub view Detour(on.close) {
  var number: RouteNumber? = none

  fn leave_for(chosen: RouteNumber) {
    journal.take_route(chosen)
    start_at_the_first_mile()
    on.close()
  }

  <Dialog aria-label="Another highway" on.close={on.close()}>
    <h2>"Another highway"</h2>
    <p>
      "Each number is a different road, with its own family. It's the same road for everyone, and "
      "your notes on Highway {journal.road.number} will be here when you come back."
    </p>
    <form on.submit={leave_for(@number else return)}>
      <label>
        "Highway number, from 1 to 999"
        <input inputmode="numeric" autofocus value={edit @number}/>
      </label>
      <footer>
        <button type="button" class="ghost" on.click={on.close()}>"Stay here"</button>
        <button type="button" on.click={leave_for(another_route())}>"Surprise me"</button>
        <button class="primary" disabled={@number is none}>"Drive there"</button>
      </footer>
    </form>
  </Dialog>
}

// Any highway but this one.
fn another_route() -> RouteNumber { (journal.road.number + Random.below(998)) % 999 + 1 }
