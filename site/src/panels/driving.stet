// The dashboard while she's driving.
import icons { Icon }
import ../lens
import ../journal
import ../night
import ../relight
import ../rules/story
import ../steering
import ../trip
import ./relighting { YearBand }

pub view Driving() {
  <div class="driving">
    <div class="wheel">
      <hgroup aria-live="polite">
        <h2>"Mile {trip.stop + 1}"</h2>
        <p>
          "{trip.building.built_as.roof} · {trip.building.layers.size.with_noun("coat", "coats")} of paint"
        </p>
      </hgroup>
      <div class="pedals">
        <button disabled={trip.is_at_west_end} on.click={steering.drive_to(trip.stop - 1)}>
          <Icon name={icons.arrow_left}/>"West"
        </button>
        <button class="primary" on.click={lens.zoom_to_sign()}>
          <Icon name={icons.zoom_in}/>"Stop and look"
        </button>
        <button disabled={trip.is_at_east_end} on.click={steering.drive_to(trip.stop + 1)}>
          "East"<Icon name={icons.arrow_right}/>
        </button>
      </div>
    </div>
    <Progress/>
  </div>
}

view Progress() {
  places = journal.road.places()

  <div class="progress">
    <p>
      <span>
        <strong>"{places.count(place => journal.has_read(place))}"</strong>
        " of {places.size} signs read"
      </span>
      <span><strong>"{night.recovered.size}"</strong>" of 60 years recovered"</span>
    </p>
    <YearBand/>
    if not night.recovered.is_empty() {
      <button on.click={relight.the_strip()}>
        <Icon name={icons.moon_star}/>"Relight the strip"
      </button>
    } else {
      <small>
        "Your key is from the {story.name_in(journal.road, :motel)}. Find its sign, and you can "
        "relight the strip in its years."
      </small>
    }
  </div>
}
