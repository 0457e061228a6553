// The dashboard while she's stopped at a wall.
import icons { Icon }
import ../guessing
import ../journal
import ../lens
import ../notebook/ending
import ../notebook/notebook
import ../relight
import ../rules/nights
import ../rules/records
import ../rules/simulation { Place }
import ../rules/weathering
import ../scene/lettering { emblem }
import ../trip
import ./naming { Naming }

pub view Reading() {
  <div class="reading">
    <Coats/>
    <div class="sign">
      <header>
        <h2>
          <Icon name={emblem(trip.layer.stay.business.trade)}/>
          "The emblem of {trip.layer.stay.business.trade.with_article()}"
        </h2>
        <button class="ghost small" on.click={lens.pull_back()}>
          <Icon name={icons.car_front}/>"Back to the car"
        </button>
      </header>
      <Rubbing/>
      if journal.has_read(trip.place) {
        <Record/>
      } else {
        <Naming key={(journal.road.number, trip.place)}/>
      }
    </div>
  </div>
}

// The newest coat is listed first, as it's met from the outside.
view Coats() {
  count = trip.building.layers.size

  <div class="coats" role="group" aria-label="Coats of paint">
    for depth in reverse 0..count {
      <button class="plain" aria-pressed={depth == trip.place.depth} on.click={trip.peel_to(depth)}>
        if journal.has_read(Place { lot: trip.stop, depth }) {
          <span>{records.in_title_case(trip.building.layers[depth].stay.business.name)}</span>
          <Icon name={icons.check}/>
        } else {
          <span>{coat_name(count - 1 - depth, count)}</span>
        }
      </button>
    }
  </div>
}

fn coat_name(peeled: Int, count: Int) -> Text {
  if count == 1 { return "Only coat" }
  if peeled == 0 { return "Top coat" }
  if peeled == count - 1 { "Oldest coat" } else { "{peeled} down" }
}

// The sign as she copies it into her notebook, with a box for each letter.
view Rubbing() {
  letters = journal.notebook.known_letters(journal.road, trip.place)

  <p class="rubbing" role="img" aria-label="The sign reads {weathering.spell(letters)}">
    for at, mark in letters key at {
      <span
        class.gap={mark == ' '}
        class.lost={trip.layer.remains[at] is none}
        class.restored={trip.layer.remains[at] != mark}
        class.clash={guessing.attempt?.verdict == :clash(at)}
      >
        "{Char(mark else '_')}"
      </span>
    }
  </p>
}

view Record() {
  stay = trip.layer.stay

  <p class="record" role="status">
    <strong>"{stay.owner}, {records.years(stay)}."</strong>
    " {records.fate(stay, journal.road.bypass_year)}"
  </p>
  if journal.road.chapter_at(trip.place) is some(chapter) {
    <div class="row">
      <span class="find"><Icon name={icons.key_round}/>"One of theirs!"</span>
      <button class="small" on.click={notebook.turn_to(chapter)}>"Read their story"</button>
      if ending.is_due() {
        <button class="small primary" on.click={ending.knock()}>
          "Go and see {journal.road.family.grandchild}"
        </button>
      } else {
        heyday = nights.heyday(journal.road, chapter)
        <button class="small" on.click={relight.go_to(heyday)}>
          <Icon name={icons.moon_star}/>"Relight {heyday.year}"
        </button>
      }
    </div>
  }
}
