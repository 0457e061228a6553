// The chart: a row for each mile, with the years across it.
import icons { Icon }
import ../dating
import ../journal
import ../keys
import ../night
import ../panels/windshield
import ../rules/bars { Bar, bars_of }
import ../rules/building { first_year, last_year }
import ../rules/careers { Career, Move, career_of }
import ../rules/records { in_title_case }
import ../rules/simulation { Place }
import ../scene/architecture { Shell }
import ../scene/lettering { emblem }
import ../steering
import ../trip
import ./shoebox { Clipped }

live bars = bars_of(journal.road, journal.notebook)

// This is kept here, so that it's still chosen when she turns back to the chart.
var chosen: Place? = none

live picked = @bars.first_where(bar => bar.place == @chosen)
live followed = if @picked is some(bar) { career_of(@bars, bar.stay.business) } else { none }

task forget_with_the_road {
  restart on journal.road.number

  @chosen = none
}

// How much of the chart's width this many years take up.
fn percent(years: Int) -> F64 { 100.0 * F64(years) / F64(last_year - first_year + 1) }

fn middle_of(year: Int) -> F64 { percent(year - first_year) + percent(1) / 2.0 }

// In a short window the record would be just out of sight, under the chart.
fn choose(place: Place) {
  @chosen = place
  Window.scroll_into_view("bar-record")
}

// A career is brought into sight too, but never so far that the chart goes out of it. Under a
// photograph, a phone has room for just its first row.
fn choose_on_chart(place: Place) {
  choose(place)
  if @followed is none { return }
  Window.scroll_into_view(if dating.clipped is none { "career" } else { "career-place-0" })
  Window.scroll_into_view("miles")
}

fn go_to(place: Place) {
  night.end()
  steering.look_at(place.lot)
  trip.peel_to(place.depth)
  windshield.bring_into_sight()
}

pub view ChartPage() {
  <div class="spread">
    if dating.clipped is some(index) { <Clipped index={index}/> }
    <Chart/>
  </div>
}

view Chart() {
  // Choosing a bar, or following its business, changes nothing in her notes.
  claim never uses Storage.set

  <section class="chart" aria-label="Chart">
    <div class="decades" aria-hidden="true">
      for year in first_year..=last_year by 10 { <span>"{year}"</span> }
    </div>
    <div id="miles" class="miles" role="radiogroup" aria-label="Signs that you've read">
      for lot, building in journal.road.buildings key lot {
        <div class="mile">
          <b>"{lot + 1}"</b>
          <svg viewBox="-350 -440 700 450" role="img" aria-label={building.built_as.roof}>
            <Shell trade={building.built_as}/>
          </svg>
          <div class="years">
            for bar in @bars {
              if bar.place.lot == lot { <SignBar bar={bar}/> }
            }
            for photograph in journal.dated key photograph.year {
              if photograph.lot != lot { continue }
              <i
                class="mark"
                role="img"
                aria-label="Photograph of {photograph.dateline()}"
                style.left="{middle_of(photograph.year)}%"
              ></i>
            }
          </div>
        </div>
      }
      if dating.entered is some(year) {
        <div class="overlay"><i class="ruler" style.left="{middle_of(year)}%"></i></div>
      }
      if @followed is some(career) {
        <div class="overlay moves">
          for move in career.moves key move.from.place { <MoveLine move={move}/> }
        </div>
      }
    </div>
    <Record/>
    if @followed is some(career) { <CareerPlaces career={career}/> }
  </section>
}

// The bars are radio buttons, so Tab stops at just one, and the arrows go through the rest.
view SignBar(bar: Bar) {
  stay = bar.stay
  years = stay.last - stay.first + 1
  label = "{in_title_case(stay.business.name)}, mile {bar.place.lot + 1}, {records.years(stay)}"
  is_picked_out = @chosen != bar.place and @followed?.bars.has(bar) == true

  <label
    class="bar"
    class.family={bar.is_family}
    class.picked-out={is_picked_out}
    class.brief={years < 4}
    style.left="{percent(stay.first - first_year)}%"
    style.width="{percent(years)}%"
  >
    <input
      type="radio"
      name="bar"
      aria-label={if bar.is_family { "{label}, the family's" } else { label }}
      aria-description={
        if is_picked_out { some("The same business as the chosen bar") } else { none }
      }
      checked={@chosen == bar.place}
      on.change={choose_on_chart(bar.place)}
      on.keydown={keys.keep_arrows(event)}
    />
    <span><Icon name={emblem(stay.business.trade)}/></span>
  </label>
}

// One bar ends just where the next begins, so a straight line would be upright, like a pin. This
// swings out of the one and back into the other. Each row is 26 units tall.
view MoveLine(move: Move) {
  (from, to) = (move.from.place.lot, move.to.place.lot)
  (start, end) = (26 * from + 13, 26 * to + 13)
  curve = "M0 {start} C30 {start} -36 {end} -7 {end}"

  <svg
    class="move"
    viewBox="-1 0 2 {26 * journal.road.buildings.size}"
    preserveAspectRatio="none"
    role="img"
    aria-label="Moved from mile {from + 1} to mile {to + 1}"
    style.left="{percent(move.to.stay.first - first_year)}%"
  >
    <path class="halo" d={curve}/>
    <path class="curve" d={curve}/>
    <path class="head" d="M0 {end} l-8 -5 v10 z"/>
  </svg>
}

view Record() {
  <div id="bar-record" class="entry">
    <p role="status">
      if @picked is some(bar) {
        <strong>{in_title_case(bar.stay.business.name)}</strong>
        ", mile {bar.place.lot + 1}. {bar.stay.owner}, {records.years(bar.stay)}. "
        {records.fate(bar.stay, journal.road.bypass_year)}
      } else if @bars.is_empty() {
        "Each sign that you read goes here, on its mile's row and over its years."
      } else {
        "Choose a bar for its record. The family's are dark green, and a red pin is a dated photograph."
      }
    </p>
    if @picked is some(bar) {
      <button class="small" on.click={go_to(bar.place)}>"Go to this coat"</button>
    }
  </div>
}

// The total's wording goes by the whole highway, so it doesn't hint at whose an unread sign is.
view CareerPlaces(career: Career) {
  <section id="career" class="career" aria-label="Career">
    <ol>
      for i, bar in career.bars {
        <li id="career-place-{i}">
          <button aria-current={@chosen == bar.place} on.click={choose(bar.place)}>
            <strong>"Mile {bar.place.lot + 1}"</strong>
            " {records.years(bar.stay)}"
          </button>
        </li>
      }
    </ol>
    <p>
      "{career.years.with_noun("year", "years")} in all"
      if @bars.size < journal.road.places().size { ", from the signs that you've read" }
    </p>
  </section>
}
