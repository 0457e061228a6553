// The dashboard at night, when the strip is lit as it was in one year.
import icons { Icon }
import ../journal
import ../keys
import ../night
import ../rules/building { Year, first_year, last_year }
import ../rules/people { Chapter }
import ../rules/records { in_title_case }
import ../rules/story
import ../rules/times { era_of }
import ../steering
import ../trip

pub view Relighting(year: Year) {
  <div class="relighting">
    <header>
      <h2>"{year}"</h2>
      if night.recovered.has(year) {
        <Caption year={year}/>
      } else {
        <p>"Your notes don't say where the family was that year, so the strip stays dark."</p>
      }
      <button class="ghost small" on.click={night.end()}>
        <Icon name={icons.sun}/>"Back to today"
      </button>
    </header>
    <div class="dial">
      <button class="primary" on.click={night.toggle_play()}>
        if night.is_playing {
          <Icon name={icons.pause}/>"Pause"
        } else {
          <Icon name={icons.play}/>"Play"
        }
      </button>
      <div>
        <input
          type="range"
          class.settling={night.is_settling}
          aria-label="Year"
          min={first_year}
          max={last_year}
          value={year}
          on.keydown={keys.keep_arrows(event)}
          on.input={night.slide_to(value)}
        />
        <YearBand/>
      </div>
    </div>
  </div>
}

view Caption(year: Year) {
  road = journal.road
  era = era_of(year, road.bypass_year)
  open = road.buildings.count(building => building.layer_in(year) is not none)
  chapter = Chapter.all.first_where(it => story.stay_in(road, it).covers(year)) else return

  <div class="caption">
    <p>"{era.label} · {era.cars_a_day.with_commas()} cars a day · {open} open"</p>
    <p class="here">"Mile {trip.stop + 1}: {whats_here(year)}"</p>

    // A photograph can light a year in which she hasn't found the family.
    if journal.notebook.has_found(road, chapter) and road.place_of(chapter).lot != trip.stop {
      <button class="link" on.click={steering.drive_to(road.place_of(chapter).lot)}>
        "Drive to the family's {story.name_in(road, chapter)}"
      </button>
    }
  </div>
}

fn whats_here(year: Year) -> Text {
  if not trip.building.is_standing(year) { return "nothing but sagebrush yet" }
  place = journal.notebook.lit_sign(journal.road, trip.stop, year) else return "standing empty"
  stay = journal.road.layer(place).stay
  if not journal.has_read(place) {
    return "{stay.business.trade.with_article()} whose sign you haven't read"
  }

  "{in_title_case(stay.business.name)}, kept by {stay.owner}"
}

// The sixty years, with the recovered ones lit.
pub view YearBand() {
  <div class="band" aria-hidden="true">
    for year in first_year..=last_year {
      <i class.recovered={night.recovered.has(year)} class.now={night.year == year}>
        if year % 10 == 0 { <span>"{year}"</span> }
      </i>
    }
  </div>
}
