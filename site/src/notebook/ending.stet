// The end of the trail, once she has found all six places.
import widgets/dialog { Dialog }
import ../journal
import ../night
import ../panels/windshield
import ../relight
import ../rules/nights
import ../rules/story
import ../steering
import ./key { MotelKey }

var is_at_the_door = false

// Another tab can take her to a different highway, which ends the visit.
task leave_with_the_road {
  restart on journal.road.number

  @is_at_the_door = false
}

pub fn is_due() -> Bool {
  journal.notebook.is_complete(journal.road) and not journal.notebook.has_knocked
}

pub fn knock() {
  night.end()
  steering.drive_to(journal.road.place_of(:homecoming).lot)
  journal.note_the_visit()
  @is_at_the_door = true
}

fn see_that_night() {
  @is_at_the_door = false
  relight.go_to(nights.of_the_key(journal.road))
  windshield.bring_into_sight()
}

// The notebook's last entry.
pub view Ending() {
  <div class="ending">
    if journal.notebook.has_knocked {
      <h3>"Room {journal.road.family.room}"</h3>
      <Epilogue/>
    } else {
      <p>
        "That's all sixty years. {story.name_in(journal.road, :homecoming)} is the one place "
        "on this road that isn't boarded up, and I think someone's home."
      </p>
      <button class="primary" on.click={knock()}>"Knock on the door"</button>
    }
  </div>
}

pub view LastDoor() {
  // Another tab may have moved her to a highway whose ending she hasn't earned.
  if not @is_at_the_door or not journal.notebook.has_knocked { return }

  <Dialog class="light last-door" aria-label="The last door" on.close={@is_at_the_door = false}>
    <div class="visit" tabindex="-1" autofocus>
      <MotelKey road={journal.road}/>
      <Epilogue/>
      <footer>
        <button on.click={@is_at_the_door = false}>"Close"</button>
        <button class="primary" on.click={see_that_night()}>
          "Relight {story.year_of_the_key(journal.road)}"
        </button>
      </footer>
    </div>
  </Dialog>
}

view Epilogue() {
  for i, paragraph in story.epilogue(journal.road) key i { <p class="told">{paragraph}</p> }
}
