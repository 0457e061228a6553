// Trying a name against the sign that she's reading.
import ./journal
import ./notebook/notebook
import ./rules/directory { as_lettered }
import ./rules/names { NameVerdict, confirm_name, judge_name }
import ./rules/simulation { Place }
import ./trip

pub data Attempt { route: Int, place: Place, name: Text, verdict: NameVerdict }

var latest: Attempt? = none

// A verdict is only shown beside the sign that it was about, and until that's been read. It's there
// again when she comes back, even from another highway, so detour.stet doesn't forget it, and it
// needs the route as well as the place to know its sign.
pub live attempt = if @latest?.place == trip.place
    and @latest?.route == journal.road.number
    and not journal.has_read(trip.place) {
  @latest
} else {
  none
}

pub fn offer(typed: Str) {
  name = as_lettered(typed)
  if name.is_empty() or journal.has_read(trip.place) { return }

  verdict = judge_name(journal.road, trip.place, name)
  @latest = Attempt { route: journal.road.number, place: trip.place, name, verdict }
  sign = confirm_name(journal.road, trip.place, name) else return
  journal.write(sign)

  // Where the notebook is below the road, turning to it would scroll the wall out of sight.
  chapter = journal.road.chapter_at(trip.place) else return
  if Window.matches_media("(width >= 60rem) and (orientation: landscape)") {
    notebook.turn_to(chapter)
  }
}
