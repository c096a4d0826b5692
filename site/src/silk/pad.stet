// One link can't bear the pull of a sheet. So a pin presses on a pad of the cloth round it, whose
// friction shares the load among some forty threads.
import ../rules/loom { CrossingId, Grain, LinkId }
import ./band
import ./bead { Bead }
import ./cloth { Cloth }
import ./pins { Pin }
import ./space
import ./woven

// A pad is round. It reaches this many rows, at each distance in columns.
const reach = [10, 10, 9, 9, 9, 8, 8, 7, 6, 4, 1]

// This is the friction on a link at a pad's middle, as a change of speed in one tick. It fades
// toward the edge, and all that's on one thread adds up to less than the thread can bear.
const firmest_friction: F32 = 0.008

// A pin's hold on one link of its pad. `pin` is a position in the list of pins.
data Grip { link: LinkId, pin: Int, friction: F32 }

// All the pins' pads, as they lie in one step.
pub type Pads { grips: List<Grip> }

// Where pads overlap, the nearest pin has the cloth.
pub fn Pads.new(cloth: Cloth) -> Pads {
  var nearest = Map<CrossingId, (Int, F32)>()
  for pin in 0..cloth.pins.size {
    hole = cloth.pins[pin].hole else continue
    for id in band.around(cloth.weave, hole, reach: reach) {
      distance = woven.span(hole, id).length()
      edit best = nearest.get_or_insert(id, (pin, distance))
      if distance < best.1 { best = (pin, distance) }
    }
  }

  var grips = List<Grip>()
  for id, (pin, distance) in nearest {
    friction = firmest_friction * (1 - distance / F32(reach.size))
    for grain in Grain.all {
      grips.push(Grip { link: cloth.weave.crossings[id].link(grain), pin, friction })
    }
  }

  Pads { grips }
}

// Keeps each link moving with its pin, as far as friction can.
pub fn Pads.press(self, pins: [Pin], edit beads: [Bead]) {
  strides = pins.map(pin => pin.stride())
  for grip in @grips {
    edit bead = beads[grip.link]
    bead.nudge(space.at_most(strides[grip.pin] - bead.velocity, grip.friction))
  }
}
