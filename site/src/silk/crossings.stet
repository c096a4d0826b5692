// A crossing holds a warp and a weft together by friction. Under a harder pull it slides along
// either of them, unless it's held fast by a hem or in the band.
import shading { Vec3, abs, clamp }
import ../rules/loom { CrossingId, Grain, LinkId, crossing_count }
import ../rules/weave { Way, Weave }
import ./bead { Bead }
import ./cloth { Cloth }

// How far apart two threads can be pulled in one tick before they slide.
const most_play: F32 = 0.29

// Where a crossing lies on each of its threads, from half a link back to half a link forward of the
// link that the weave has for it.
pub data Slip { warp: F32 = 0, weft: F32 = 0 }

pub fn Slip.along(self, grain: Grain) -> edit F32 {
  if grain == :warp { @warp } else { @weft }
}

// A point on a thread, which is `share` of the way from one bead to its neighbor.
pub data Contact { near: LinkId, far: LinkId, share: F32 }

pub inline fn Contact.new(weave: Weave, link: LinkId, slip: F32) -> Contact {
  Contact { near: link, far: weave.neighbor(link, way_of(slip)) else link, share: abs(slip) }
}

inline fn Contact.at(self, beads: [Bead]) -> Vec3 { beads[@near].at.mix(beads[@far].at, @share) }

inline fn Contact.nudge(self, edit beads: [Bead], by: Vec3) {
  beads[@near].nudge(by * (1 - @share))
  beads[@far].nudge(by * @share)
}

// Whether a crossing is in a hem, or bound by a seam, a laced rim or a pin, and so can't slide.
pub fn is_held_fast(cloth: Cloth, id: CrossingId) -> Bool {
  loom.is_on_hem(id) or cloth.band.has(id)
}

fn way_of(slip: F32) -> Way {
  if slip < 0 { :back } else { :forward }
}

pub fn hold_all(edit cloth: Cloth) {
  claim cloth.weave.has_only_slid_from(old cloth.weave)

  for id in 0..crossing_count {
    if cloth.weave.crossings[id].is_tied and not hold_simply(edit cloth, id) {
      hold(edit cloth, id)
    }
  }
}

// Nearly every crossing has never slid and isn't about to, which takes far less work. This returns
// false for any other, and leaves it alone.
inline fn hold_simply(edit cloth: Cloth, id: CrossingId) -> Bool {
  (crossing, slip) = (cloth.weave.crossings[id], cloth.slips[id])
  gap = cloth.beads[crossing.weft].at - cloth.beads[crossing.warp].at
  if slip.warp != 0 or slip.weft != 0 or gap.length_squared() > most_play * most_play {
    return false
  }

  cloth.beads[crossing.warp].nudge(gap * 0.5)
  cloth.beads[crossing.weft].nudge(gap * -0.5)
  true
}

fn hold(edit cloth: Cloth, id: CrossingId) {
  claim cloth.weave.has_only_slid_from(old cloth.weave)

  (crossing, slip) = (cloth.weave.crossings[id], cloth.slips[id])
  warp = Contact(cloth.weave, crossing.warp, slip.warp)
  weft = Contact(cloth.weave, crossing.weft, slip.weft)
  var gap = weft.at(cloth.beads) - warp.at(cloth.beads)
  if gap.length_squared() > most_play * most_play and not is_held_fast(cloth, id) {
    gap -= give_way(edit cloth, id, :warp, gap)
    gap += give_way(edit cloth, id, :weft, -gap)
  }

  warp.nudge(edit cloth.beads, gap * 0.5)
  weft.nudge(edit cloth.beads, gap * -0.5)
}

// Slides along one thread by as much of the gap as friction can't hold, and returns that much.
fn give_way(edit cloth: Cloth, id: CrossingId, grain: Grain, gap: Vec3) -> Vec3 {
  heading = cloth.heading(cloth.weave.crossings[id].link(grain)).normalize_or_zero()
  pull = gap.dot(heading)
  excess = clamp(pull - clamp(pull, -most_play, most_play), -0.5, 0.5)
  slide(edit cloth, id, grain, excess)
  heading * excess
}

// Moves a crossing along one of its threads, by no more than a link.
pub fn slide(edit cloth: Cloth, id: CrossingId, grain: Grain, links: F32) {
  edit slip = cloth.slips[id].along(grain)
  slip += links
  if abs(slip) <= 0.5 { return }
  cloth.weave.slide(id, grain, way_of(slip))
  slip -= shading.sign(slip)
}
