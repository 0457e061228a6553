// The family's history so far, with a lead wherever it has a gap.
import icons { Icon }
import ../journal
import ../rules/leads
import ../rules/people { Chapter }
import ../rules/records
import ../rules/story
import ./ending { Ending }
import ./key { MotelKey }

pub view FamilyHistory() {
  found = journal.notebook.found_chapters(journal.road)

  <div class="history">
    <MotelKey road={journal.road}/>
    if found.is_empty() {
      <h2>"Whose motel was it?"</h2>
      <p>
        "This was in my mother's jewelry box, and she never said why. The interstate left its "
        "highway behind long ago. I want to know what became of the people who handed it to her."
      </p>
    } else {
      <hgroup>
        <h2>"The {journal.road.family.surname} family"</h2>
        <p>"{found.size} of {Chapter.all.size} places found"</p>
      </hgroup>
    }
    for chapter in Chapter.all {
      if found.has(chapter) {
        <Entry chapter={chapter}/>
      } else if leads.has_lead(journal.road, journal.notebook, chapter) {
        <Lead key={journal.road.number} chapter={chapter}/>
      }
    }
    if journal.notebook.is_complete(journal.road) { <Ending/> }
  </div>
}

view Entry(chapter: Chapter) {
  stay = story.stay_in(journal.road, chapter)
  mile = journal.road.place_of(chapter).lot + 1

  <article id="chapter-{chapter.name}">
    <p class="dateline">"{records.years(stay)} · {stay.business.name} · mile {mile}"</p>
    <h3>{chapter.title}</h3>
    <p>{story.tell(journal.road, chapter)}</p>
  </article>
}

view Lead(chapter: Chapter) {
  var is_stuck = false

  <aside class="lead">
    <h3><Icon name={icons.paperclip}/>"A lead"</h3>
    <p>{leads.describe(journal.road, journal.notebook, chapter)}</p>
    <button class="link" aria-expanded={@is_stuck} on.click={@is_stuck = not @is_stuck}>
      "I'm stuck"
    </button>
    if @is_stuck {
      <span class="nudge">"Try mile {journal.road.place_of(chapter).lot + 1}."</span>
    }
  </aside>
}
