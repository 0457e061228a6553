// The picture, in a frame that can be swiped and zoomed.
import extra/zoomable { Zoomable }
import ../scene/strip { Strip }
import ../trip

pub view Windshield() {
  <section class="windshield">
    <Zoomable
      label="The roadside"
      fills
      most={6.0}
      index={trip.stop}
      count={trip.road.buildings.size}
      on.swipe={trip.drive_to(value)}
    >
      <Strip road={trip.road} camera={trip.car.position} is_heading_west={trip.is_heading_west}/>
    </Zoomable>
    <header>
      <p class="shield" aria-label="Highway {trip.road.number}">
        <small>"Old"</small>"{trip.road.number}"
      </p>
      <h1>"Signs on the Old Highway"</h1>
    </header>
  </section>
}
