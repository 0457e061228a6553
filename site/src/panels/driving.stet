// The dashboard while she's driving.
import icons { Icon }
import ../lens
import ../trip

pub view Driving() {
  <div class="driving">
    <hgroup aria-live="polite">
      <h2>"Mile {trip.stop + 1}"</h2>
      <p>
        "{trip.building.built_as.roof} · {trip.building.layers.size.with_noun("coat", "coats")} of paint"
      </p>
    </hgroup>
    <div class="pedals">
      <button disabled={trip.is_at_west_end} on.click={trip.drive_to(trip.stop - 1)}>
        <Icon name={icons.arrow_left}/>"West"
      </button>
      <button class="primary" on.click={lens.zoom_to_sign()}>
        <Icon name={icons.zoom_in}/>"Stop and look"
      </button>
      <button disabled={trip.is_at_east_end} on.click={trip.drive_to(trip.stop + 1)}>
        "East"<Icon name={icons.arrow_right}/>
      </button>
    </div>
  </div>
}
