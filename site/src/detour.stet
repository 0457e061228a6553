// Leaving for another highway, with another family on it.
import widgets/dialog { Dialog }
import ./journal
import ./lens
import ./night
import ./rules/highway { RouteNumber }
import ./trip

pub view Detour(on.close) {
  var number: RouteNumber? = none

  fn leave_for(chosen: RouteNumber) {
    night.end()
    lens.pull_back()
    journal.take_route(chosen)
    trip.start_over()
    on.close()
  }

  <Dialog aria-label="Another highway" on.close={on.close()}>
    <h2>"Another highway"</h2>
    <p>
      "Each number is a different road, with its own family. It's the same road for everyone, and "
      "your notes on Highway {journal.road.number} will be here when you come back."
    </p>
    <form on.submit={leave_for(@number else return)}>
      <label>
        "Highway number, from 1 to 999"
        <input inputmode="numeric" autofocus value={edit @number}/>
      </label>
      <footer>
        <button type="button" class="ghost" on.click={on.close()}>"Stay here"</button>
        <button type="button" on.click={leave_for(another_route())}>"Surprise me"</button>
        <button class="primary" disabled={@number is none}>"Drive there"</button>
      </footer>
    </form>
  </Dialog>
}

// Any highway but this one.
fn another_route() -> RouteNumber { (journal.road.number + Random.below(998)) % 999 + 1 }
