// One link can't bear the pull of a sheet. So a pin presses on a pad of the cloth round it, whose
// friction shares the load among some forty threads.
import ../rules/loom { CrossingId, Grain, LinkId }
import ../rules/weave { Weave }
import ./band
import ./bead { Bead }
import ./hems
import ./pins { Pin }
import ./space
import ./woven

// A pad is round. It reaches this many rows, at each distance in columns.
const reach = [10, 10, 9, 9, 9, 8, 8, 7, 6, 4, 1]

// This is the friction on a link at a pad's middle, as a change of speed in one tick. It fades
// toward the edge, and all that's on one thread adds up to less than the thread can bear.
const firmest_friction: F32 = 0.008

// The crossing that a pin goes through, if it's in cloth. A corner has its strong hems instead.
pub fn hole_of(weave: Weave, pin: Pin) -> CrossingId? {
  if hems.corners.has(pin.link) { return none }
  for column in 0..loom.columns {
    id = loom.crossing_at(column, loom.row_of(pin.link))
    if weave.crossings[id].is_tied and weave.crossings[id].warp == pin.link { return id }
  }

  none
}

// A pin's hold on one link of its pad. `pin` is a position in the list of pins.
pub data Grip { link: LinkId, pin: Int, friction: F32 }

// `holes` has each pin's hole. Where pads overlap, the nearest pin has the cloth.
pub fn grips(weave: Weave, holes: [CrossingId?]) -> List<Grip> {
  var nearest = Map<CrossingId, (Int, F32)>()
  for pin, place in holes {
    hole = place else continue
    for id in band.around(weave, hole, reach: reach) {
      distance = woven.span(hole, id).length()
      edit best = nearest.get_or_insert(id, (pin, distance))
      if distance < best.1 { best = (pin, distance) }
    }
  }

  var found = List<Grip>()
  for id, (pin, distance) in nearest {
    friction = firmest_friction * (1 - distance / F32(reach.size))
    for grain in Grain.all {
      found.push(Grip { link: weave.crossings[id].link(grain), pin, friction })
    }
  }

  found
}

// Keeps each link moving with its pin, as far as friction can.
pub fn press(grips: [Grip], pins: [Pin], edit beads: [Bead]) {
  strides = pins.map(pin => pin.stride())
  for grip in grips {
    edit bead = beads[grip.link]
    bead.nudge(space.at_most(strides[grip.pin] - bead.velocity, grip.friction))
  }
}
