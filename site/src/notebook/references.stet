// The two references that she carries: the county directory, and a guide to roofs.
import icons { Icon }
import ../guessing
import ../journal
import ../lens
import ../rules/trades { Trade }
import ../scene/architecture { Shell }
import ../scene/lettering { emblem }
import ../trip

// At a wall, the directory falls open at the trade whose emblem is on the sign.
pub view Directory() {
  live open_at = if lens.is_reading { some(trip.layer.stay.business.trade) } else { none }
  live can_try = lens.is_reading and not journal.has_read(trip.place)
  live seen = journal.road.places()
    .filter(place => journal.has_read(place))
    .map(place => journal.road.layer(place).stay.business)

  // That trade is listed first. Where the notebook is below the road, its page doesn't scroll.
  task fall_open {
    run while lens.is_reading
    restart on trip.place, @open_at

    await next_draw()
    Window.scroll("notebook-panel", 0, 0)
  }

  <div class="directory">
    <h2>"County business directory"</h2>
    <p>"Every name licensed from 1930 to 1989. At a wall, press one to try it."</p>
    for trade in Trade.all.sorted_by(trade => (trade != @open_at, trade.heading)) {
      <section class.current={trade == @open_at}>
        <h3><Icon name={emblem(trade)}/>{trade.heading}</h3>
        for business in journal.road.directory key business.name {
          if business.trade != trade { continue }
          <button class="plain" disabled={not @can_try} on.click={try_name(business.name)}>
            {business.name}
            if @seen.has(business) { <Icon name={icons.check}/> }
          </button>
        }
      </section>
    }
  </div>
}

// On a phone the verdict appears above the notebook, so she's taken up to see it.
fn try_name(name: Str) {
  guessing.offer(name)
  Window.scroll_into_view("dashboard")

  // The right name disables its own button. The focus goes where it would had she typed it.
  if journal.has_read(trip.place) { Window.focus("dashboard") }
}

pub view RoofGuide() {
  <div class="roofs">
    <h2>"A guide to roadside roofs"</h2>
    <p>
      "Tenants change the paint, but never the roof. It tells you what a place was built to be."
    </p>
    <ul>
      for trade in Trade.all {
        <li>
          <svg viewBox="-350 -455 680 290" aria-hidden="true"><Shell trade={trade}/></svg>
          <strong>{trade.roof}</strong>
          <span>"Built as {trade.with_article()}"</span>
        </li>
      }
    </ul>
  </div>
}
