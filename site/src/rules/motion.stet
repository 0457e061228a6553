// How the car pulls away and draws up.

const eagerness = 3.6

pub data Motion { position: F64 = 0.0, speed: F64 = 0.0 }

// The car moves like a critically damped spring, so it can be sent somewhere new at any moment
// without a jolt. This is the exact solution, which holds however long a frame takes.
pub fn Motion.toward(self, target: F64, seconds: F64) -> Motion {
  gap = @position - target
  drift = (@speed + eagerness * gap) * seconds
  decay = (-eagerness * seconds).exp()
  next = Motion {
    position: target + (gap + drift) * decay,
    speed: (@speed - eagerness * drift) * decay,
  }

  has_arrived = (next.position - target).abs() < 0.5 and next.speed.abs() < 5.0
  if has_arrived { Motion { position: target } } else { next }
}

test "the car stops exactly at its target, without passing it, at any frame rate" {
  seconds = each(0.008, 0.05, 3.0)
  var car = Motion {}
  for _ in 0..600 {
    car = car.toward(6570.0, seconds)
    expect 0.0 <= car.position <= 6570.0
  }

  expect car == Motion { position: 6570.0 }
}
