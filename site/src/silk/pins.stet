// Pins, each of which holds one link to the stage. The cloth round that is held by its pad.
import shading { Vec2, Vec3, vec2, vec3 }
import ../rules/loom { CrossingId, LinkId }
import ../rules/weave { Weave }
import ./bead { Bead }
import ./cloth { Cloth }
import ./hems
import ./press { Press }
import ./space { in_picture }

// How near a hand has to be to take hold of a pin or a corner.
const reach: F32 = 5.5

// A hand can jump, but a pin follows it no faster than this in a tick.
const top_speed: F32 = 0.15

// The most that a pin in cloth adds to its link's speed in one tick. Under a harder pull it gives
// way, until the hand is this many threads ahead and yanks it.
const firmest_hold: F32 = 0.1
const yanking_lead: F32 = 12

// Pins are kept inside these corners of the picture, where they can be seen.
const top_left = vec2(-86, -56)
const bottom_right = vec2(86, 32)

// `hole` is the crossing that a pin goes through, if it's in cloth, and only then has it a pad. A
// yank lasts until the pin has reached its goal.
pub data Pin {
  link: LinkId,
  at: Vec3,
  goal: Vec3,
  hole: CrossingId? = none,
  is_yanked: Bool = false,
}

pub fn at_corners() -> List<Pin> {
  hems.corners.map(link => {
    at = space.home_of(link) * vec3(1, 1.02, 1)
    Pin { link, at, goal: at }
  })
}

pub fn Pin.find_hole(edit self, weave: Weave) { @hole = hole_at(weave, @link) }

// A corner has its strong hems instead of a hole and a pad.
fn hole_at(weave: Weave, link: LinkId) -> CrossingId? {
  if hems.corners.has(link) { return none }
  for column in 0..loom.columns {
    id = loom.crossing_at(column, loom.row_of(link))
    if weave.crossings[id].is_tied and weave.crossings[id].warp == link { return id }
  }

  none
}

pub fn Pin.stride(self) -> Vec3 { space.at_most((@goal - @at) * 0.05, top_speed) }

pub fn Pin.hold(edit self, edit beads: [Bead]) {
  if (@goal - @at).length() < 1 { @is_yanked = false }
  stride = @stride()
  edit bead = beads[@link]
  pull = @at + stride - bead.at
  if @hole is not none and not @is_yanked and pull.length() > firmest_hold {
    bead.nudge(space.at_most(pull, firmest_hold))
    @at = bead.at
  } else {
    @at += stride
    (bead.at, bead.velocity) = (@at, stride)
  }
}

// One press, which changes nothing until it's a drag or the hand lifts. `link` has the pin that the
// hand is on, if there's one.
pub type Pinning { press: Press, link: LinkId? }

pub fn Pinning.new(cloth: Cloth, start: Vec2) -> Pinning {
  claim identical(result.press.start, start) and not result.press.is_drag

  Pinning { press: Press(start), link: pinned_near(cloth, start) }
}

// Whether the press is a drag, once the hand has got here.
pub spec fn Pinning.is_drag_at(self, at: Vec2) -> Bool {
  @press.is_drag or (at - @press.start).length() > 1.5
}

// A drag takes hold where it began, or else at the first pin or silk that it comes to.
pub fn Pinning.move(edit self, edit cloth: Cloth, to: Vec2) {
  claim identical(@press.start, old @press.start) and @press.is_drag == (old self).is_drag_at(to)
  claim @press.is_drag or identical(cloth, old cloth)

  was_drag = @press.is_drag
  @press.move(:pin, to)
  if not @press.is_drag { return }

  if @link is none and not was_drag { @link = take_hold(edit cloth, @press.start) }
  if @link is none { @link = take_hold(edit cloth, to) }
  for edit pin in cloth.pins {
    if pin.link != @link { continue }
    pin.goal = on_boards(to)
    if in_picture(pin.goal - pin.at).length() > yanking_lead { pin.is_yanked = true }
  }
}

// A tap pulls out the pin that it was on, or else puts one in.
pub fn Pinning.lift(self, edit cloth: Cloth) {
  if @press.is_drag { return }
  if @link is some(link) {
    cloth.pins.retain(pin => pin.link != link)
  } else {
    _ = take_hold(edit cloth, @press.start)
  }
}

fn pinned_near(cloth: Cloth, point: Vec2) -> LinkId? {
  nearest_in_reach(cloth.pins, point, pin => pin.at)?.link
}

// Returns the link of the pin at this point, having put in a new one if there's only silk there.
fn take_hold(edit cloth: Cloth, point: Vec2) -> LinkId? {
  if pinned_near(cloth, point) is some(pinned) { return pinned }
  corner = nearest_in_reach(hems.corners, point, link => cloth.beads[link].at)
  link = corner else try cloth.link_near(point, :warp)
  cloth.pins.push(Pin { link, at: cloth.beads[link].at, goal: cloth.beads[link].at })
  link
}

fn nearest_in_reach<T: Copy>(things: [T], hand: Vec2, place_of: fn(T) -> Vec3) -> T? {
  nearest = try things.min_by(thing => distance_to(place_of(thing), hand))
  if distance_to(place_of(nearest), hand) < reach { nearest } else { none }
}

// A pin's head stands a little above its point.
fn distance_to(place: Vec3, hand: Vec2) -> F32 { (in_picture(place) - vec2(0, 2) - hand).length() }

fn on_boards(point: Vec2) -> Vec3 { space.on_stage(point.max(top_left).min(bottom_right), 0) }
