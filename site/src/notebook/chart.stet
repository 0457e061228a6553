// Drawing the chart: a row for each mile, with the years across it.
import icons { Icon }
import ../choosing
import ../dating
import ../journal
import ../keys
import ../panels/windshield
import ../rules/bars { Bar }
import ../rules/building { first_year, last_year }
import ../rules/careers { Career, Move }
import ../rules/photographs { Photograph }
import ../rules/records { in_title_case }
import ../scene/architecture { Shell }
import ../scene/lettering { emblem }
import ../steering
import ./chart_scrolling as scrolling
import ./shoebox { Clipped }

// A row's height, which chart.css gets as --row-height.
const row_rems = 1.6

// A move is drawn in sixteenths of a rem. Its rows are rounded to those, and then fitted to the
// chart.
const row_units = (16.0 * row_rems).round()

fn middle_of_row(lot: Size) -> F64 { (F64(lot) + 0.5) * row_units }

// How much of the chart's width this many years take up.
fn percent(years: Int) -> F64 { 100.0 * F64(years) / F64(last_year - first_year + 1) }

fn middle_of_year(year: Int) -> F64 { percent(year - first_year) + percent(1) / 2.0 }

pub view ChartPage() {
  <div class="spread">
    if dating.clipped is some(index) { <Clipped index={index}/> }
    <Chart/>
  </div>
}

view Chart() {
  // Choosing a bar, or following its business, changes nothing in her notes.
  claim never uses Storage.set

  <section class="chart" aria-label="Chart" style.--row-height="{row_rems}rem">
    <div class="decades" aria-hidden="true">
      for year in first_year..=last_year by 10 { <span>"{year}"</span> }
    </div>
    <div
      id={scrolling.miles_id}
      class="miles"
      role="radiogroup"
      aria-label="Signs that you've read"
    >
      for lot, building in journal.road.buildings key lot {
        <div class="mile">
          <b>"{lot + 1}"</b>
          <svg viewBox="-350 -440 700 450" role="img" aria-label={building.built_as.roof}>
            <Shell trade={building.built_as}/>
          </svg>
          <div class="years">
            for bar in journal.bars {
              if bar.place.lot == lot { <SignBar bar={bar}/> }
            }
            for photograph in journal.dated key photograph.year {
              if photograph.lot == lot { <Pin photograph={photograph}/> }
            }
          </div>
        </div>
      }
      if dating.entered is some(year) {
        <div class="overlay"><i class="ruler" style.left="{middle_of_year(year)}%"></i></div>
      }
      if choosing.career is some(career) {
        <div class="overlay moves">
          for move in career.moves key move.from.place { <MoveLine move={move}/> }
        </div>
      }
    </div>
    <Record/>
    if choosing.career is some(career) { <CareerPlaces career={career}/> }
  </section>
}

// The bars are radio buttons, so Tab stops at just one, and the arrows go through the rest.
view SignBar(bar: Bar) {
  stay = bar.stay
  years = stay.last - stay.first + 1
  label = "{in_title_case(stay.business.name)}, mile {bar.place.lot + 1}, {records.years(stay)}"
  is_same_business = choosing.is_same_business(bar)

  <label
    class="bar"
    class.family={bar.is_family}
    class.same-business={is_same_business}
    class.brief={years < 4}
    style.left="{percent(stay.first - first_year)}%"
    style.width="{percent(years)}%"
  >
    <input
      type="radio"
      name="bar"
      aria-label={if bar.is_family { "{label}, the family's" } else { label }}
      aria-description={
        if is_same_business { some("The same business as the chosen bar") } else { none }
      }
      checked={choosing.is_chosen(bar)}
      on.change={
        choosing.choose(bar)
        scrolling.show_record_and_career()
      }
      on.keydown={keys.keep_arrows(event)}
    />
    <span><Icon name={emblem(stay.business.trade)}/></span>
  </label>
}

// It starts on the row of the photograph's first mile, and hangs down over the other two.
view Pin(photograph: Photograph) {
  <i
    class="pin"
    role="img"
    aria-label="Photograph of {photograph.dateline()}"
    style.left="{middle_of_year(photograph.year)}%"
  ></i>
}

// One bar ends just where the next begins, so a straight line would be upright, like a pin. This
// swings out of the one and back into the other.
view MoveLine(move: Move) {
  (from, to) = (move.from.place.lot, move.to.place.lot)
  (start, end) = (middle_of_row(from), middle_of_row(to))
  curve = "M0 {start} C30 {start} -36 {end} -7 {end}"

  <svg
    class="move"
    viewBox="-1 0 2 {F64(journal.road.buildings.size) * row_units}"
    preserveAspectRatio="none"
    role="img"
    aria-label="Moved from mile {from + 1} to mile {to + 1}"
    style.left="{percent(move.to.stay.first - first_year)}%"
  >
    <path class="halo" d={curve}/>
    <path class="curve" d={curve}/>
    <path class="head" d="M0 {end} l-8 -5 v10 z"/>
  </svg>
}

view Record() {
  <div id={scrolling.record_id} class="entry">
    <p role="status">
      if choosing.chosen_bar is some(bar) {
        <strong>{in_title_case(bar.stay.business.name)}</strong>
        ", mile {bar.place.lot + 1}. {bar.stay.owner}, {records.years(bar.stay)}. "
        {records.fate(bar.stay, journal.road.bypass_year)}
      } else if journal.bars.is_empty() {
        "Each sign that you read goes here, on its mile's row and over its years."
      } else {
        "Choose a bar for its record. The family's are dark green, and a red pin is a dated photograph."
      }
    </p>
    if choosing.chosen_bar is some(bar) {
      <button
        class="small"
        on.click={
          steering.look_at_coat(bar.place)
          windshield.bring_into_sight()
        }
      >
        "Go to this coat"
      </button>
    }
  </div>
}

// The total's wording goes by the whole highway, so it doesn't hint at whose an unread sign is.
view CareerPlaces(career: Career) {
  <section id={scrolling.career_id} class="career" aria-label="Career">
    <ol>
      for i, bar in career.bars {
        <li id={if i == 0 { scrolling.first_place_id }}>
          <button
            aria-current={choosing.is_chosen(bar)}
            on.click={
              choosing.choose(bar)
              scrolling.show_record()
            }
          >
            <strong>"Mile {bar.place.lot + 1}"</strong>
            " {records.years(bar.stay)}"
          </button>
        </li>
      }
    </ol>
    <p>
      "{career.years.with_noun("year", "years")} in all"
      if journal.bars.size < journal.road.places().size { ", from the signs that you've read" }
    </p>
  </section>
}
