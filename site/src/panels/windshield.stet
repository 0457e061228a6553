// The picture, in a frame that can be swiped and zoomed.
import page
import ../keys
import ../lens { Lens }
import ../night
import ../scene/strip { Strip }
import ../journal
import ../trip

pub view Windshield() {
  <section
    id="windshield"
    class="windshield"
    on.keydown={if page.exists(".zoomable-frame:focus") { keys.keep_arrows(event) }}
  >
    <Lens>
      <Strip
        road={journal.road}
        notes={journal.notebook}
        camera={trip.car.position}
        is_heading_west={trip.is_heading_west}
        studied={if lens.is_reading { trip.place } else { none }}
        night_of={night.year}
      />
    </Lens>
    <header class.faded={lens.is_reading}>
      <p class="shield" aria-label="Highway {journal.road.number}">
        <small>"Old"</small>"{journal.road.number}"
      </p>
      <h1>"Signs on the Old Highway"</h1>
    </header>
  </section>
}
