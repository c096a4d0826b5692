// The stitches in motion. Each is a spring like a link, but longer and far stronger.
import ../rules/loom { CrossingId }
import ../rules/weave { Stitch, StitchId, Tension, stitch_count }
import ./bead { stiffness }
import ./cloth { Cloth }
import ./woven

// A stitch leaves the silk under it this much room to stretch over a wave.
const ease: F32 = 1.1

// The weave says which links a stitch ties. This has the holes that it goes through, and its
// length.
pub data Tack { from: CrossingId = 0, to: CrossingId = 0, length: F32 = 0 }

// Sews one stitch, unless the spool is empty.
pub fn sew(edit cloth: Cloth, from: CrossingId, to: CrossingId, seam: Int) {
  stitch = Stitch {
    from: cloth.weave.crossings[from].warp,
    to: cloth.weave.crossings[to].warp,
    seam,
  }

  id = cloth.weave.sew(stitch) else return
  length = max(distance_across(cloth, stitch), woven.span(from, to).length()) * ease
  cloth.tacks[id] = Tack { from, to, length }
}

fn distance_across(cloth: Cloth, stitch: Stitch) -> F32 {
  (cloth.beads[stitch.to].at - cloth.beads[stitch.from].at).length()
}

// The crossings that stitches go through. They're bound, so each stays on its stitch's link.
pub fn holes(cloth: Cloth) -> List<CrossingId> {
  var found = List<CrossingId>()
  for id, tack in cloth.tacks {
    if cloth.weave.stitches[id] is none { continue }
    if found.last() != tack.from { found.push(tack.from) }
    found.push(tack.to)
  }

  found
}

pub fn pull_all(edit cloth: Cloth) {
  for id in 0..stitch_count {
    stitch = cloth.weave.stitches[id] else continue
    span = cloth.beads[stitch.to].at - cloth.beads[stitch.from].at
    stretch = span.length() - cloth.tacks[id].length
    if stretch <= 0 { continue }

    pull = span.normalize_or_zero() * (stretch * stiffness * 0.5)
    cloth.beads[stitch.from].nudge(pull)
    cloth.beads[stitch.to].nudge(-pull)
  }
}

pub fn snap_overloaded(edit cloth: Cloth) {
  for id in 0..stitch_count {
    tension = tension_in(cloth, id)
    cloth.weave.pull_stitch(id, tension)
  }
}

fn tension_in(cloth: Cloth, id: StitchId) -> Tension {
  stitch = cloth.weave.stitches[id] else return 0
  stretch = distance_across(cloth, stitch) - cloth.tacks[id].length
  i32((stretch * 1000).to_int_clamped(0, 1_000_000))
}
