// The end of the trail, once she has found all six places.
import widgets/dialog { Dialog }
import ../journal
import ../night
import ../panels/windshield
import ../relight
import ../rules/nights
import ../rules/story
import ../steering
import ./key { MotelKey }

var is_at_the_door = false

pub fn is_due() -> Bool {
  journal.notebook.is_complete(journal.road) and not journal.notebook.has_knocked
}

pub fn knock() {
  night.end()
  steering.drive_to(journal.road.place_of(:homecoming).lot)
  journal.note_the_visit()
  @is_at_the_door = true
}

pub fn leave_the_door() { @is_at_the_door = false }

fn see_that_night() {
  leave_the_door()
  relight.go_to(nights.of_the_key(journal.road))
  windshield.bring_into_sight()
}

// The notebook's last entry.
pub view Ending() {
  <div class="ending">
    if journal.notebook.has_knocked {
      <h3>"Room {journal.road.family.room}"</h3>
      <Epilogue/>
    } else {
      <p>
        "That's all sixty years. {story.name_in(journal.road, :homecoming)} is the one place "
        "on this road that isn't boarded up, and I think someone's home."
      </p>
      <button class="primary" on.click={knock()}>"Knock on the door"</button>
    }
  </div>
}

pub view LastDoor() {
  // The ending goes by her notes, which another tab may have changed or cleared.
  if not @is_at_the_door or not journal.notebook.has_knocked { return }

  <Dialog class="light last-door" aria-label="The last door" on.close={leave_the_door()}>
    <div class="visit" tabindex="-1" autofocus>
      <MotelKey road={journal.road}/>
      <Epilogue/>
      <footer>
        <button on.click={leave_the_door()}>"Close"</button>
        <button class="primary" on.click={see_that_night()}>
          "Relight {story.year_of_the_key(journal.road)}"
        </button>
      </footer>
    </div>
  </Dialog>
}

view Epilogue() {
  for i, paragraph in story.epilogue(journal.road) key i { <p class="told">{paragraph}</p> }
}
