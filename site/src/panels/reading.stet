// The dashboard while she's stopped at a wall.
import icons { Icon }
import ../lens
import ../rules/weathering
import ../scene/lettering { emblem }
import ../trip

pub view Reading() {
  <div class="reading">
    <Coats/>
    <div class="sign">
      <header>
        <h2>
          <Icon name={emblem(trip.layer.stay.business.trade)}/>
          "The emblem of {trip.layer.stay.business.trade.with_article()}"
        </h2>
        <button class="ghost small" on.click={lens.pull_back()}>
          <Icon name={icons.car_front}/>"Back to the car"
        </button>
      </header>
      <Rubbing letters={trip.layer.remains}/>
    </div>
  </div>
}

// The newest coat is listed first, as it's met from the outside.
view Coats() {
  count = trip.building.layers.size

  <div class="coats" role="group" aria-label="Coats of paint">
    for depth in reverse 0..count {
      <button class="plain" aria-pressed={depth == trip.place.depth} on.click={trip.peel_to(depth)}>
        <span>{coat_name(count - 1 - depth, count)}</span>
      </button>
    }
  </div>
}

fn coat_name(peeled: Int, count: Int) -> Text {
  if count == 1 { return "Only coat" }
  if peeled == 0 { return "Top coat" }
  if peeled == count - 1 { "Oldest coat" } else { "{peeled} down" }
}

// The sign as she copies it into her notebook, with a box for each letter.
view Rubbing(letters: [u8?]) {
  <p class="rubbing" role="img" aria-label="The sign reads {weathering.spell(letters)}">
    for at, mark in letters key at {
      <span class.gap={mark == ' '} class.lost={mark is none}>"{Char(mark else '_')}"</span>
    }
  </p>
}
