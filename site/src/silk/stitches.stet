// The stitches in motion. Each is a spring like a link, but longer and far stronger.
import shading { Vec3 }
import ../rules/loom { CrossingId }
import ../rules/weave { Stitch, StitchId, Tension, Weave, stitch_count }
import ./bead { stiffness }
import ./cloth { Cloth }
import ./lacing { Lace }
import ./woven

// A stitch leaves the silk under it this much room to stretch over a wave.
const ease: F32 = 1.1

// The weave says which links a stitch ties. This has the holes that it goes through, and its
// length. A lace is a stitch that bridges a gap, and gets shorter.
pub data Tack {
  from: CrossingId = 0,
  to: CrossingId = 0,
  length: F32 = 0,
  sewn_length: F32 = 0,
  is_lace: Bool = false,
}

// Sews one stitch, unless the spool is empty.
pub fn sew(edit cloth: Cloth, from: CrossingId, to: CrossingId, seam: Int, is_lace: Bool) {
  claim cloth.weave.is_sewn_from(old cloth.weave)

  stitch = Stitch {
    from: cloth.weave.crossings[from].warp,
    to: cloth.weave.crossings[to].warp,
    seam,
  }

  id = cloth.weave.sew(stitch) else return
  distance = span_of(cloth, stitch).length()
  length = if is_lace { distance } else { max(distance, woven.span(from, to).length()) * ease }
  cloth.tacks[id] = Tack { from, to, length, sewn_length: length, is_lace }
}

fn span_of(cloth: Cloth, stitch: Stitch) -> Vec3 {
  cloth.beads[stitch.to].at - cloth.beads[stitch.from].at
}

// The crossings that stitches go through. They're bound, so each stays on its stitch's link.
pub fn holes(cloth: Cloth) -> List<CrossingId> {
  var found = List<CrossingId>()
  for id, tack in cloth.tacks {
    if cloth.weave.stitches[id] is none { continue }
    if found.last() != tack.from { found.push(tack.from) }
    found.push(tack.to)
  }

  found
}

pub fn pull_all(edit cloth: Cloth, laces: [Lace]) {
  for id in 0..stitch_count {
    stitch = cloth.weave.stitches[id] else continue
    if cloth.tacks[id].is_lace { continue }
    pull = pull_of(cloth, id) * 0.5
    cloth.beads[stitch.from].nudge(pull)
    cloth.beads[stitch.to].nudge(-pull)
  }

  for lace in laces {
    pull = pull_of(cloth, lace.id)
    for link in lace.from { cloth.beads[link].nudge(pull / F32(lace.from.size)) }
    for link in lace.to { cloth.beads[link].nudge(-pull / F32(lace.to.size)) }
  }
}

// A slack stitch doesn't push back.
fn pull_of(cloth: Cloth, id: StitchId) -> Vec3 {
  span = span_of(cloth, cloth.weave.stitches[id] else return Vec3.zero())
  span.normalize_or_zero() * (max(span.length() - cloth.tacks[id].length, 0) * stiffness)
}

// Whether a stitch's links lie more than two and a half threads further apart than it's long.
pub spec fn is_overstretched(cloth: Cloth, id: StitchId, stitch: Stitch) -> Bool {
  if max(stitch.from, stitch.to) >= cloth.beads.size or id >= cloth.tacks.size { return false }
  distance = (cloth.beads[stitch.to].at - cloth.beads[stitch.from].at).length()
  (distance - cloth.tacks[id].length) * 1000 > 2500
}

// Whether no stitch has gone in since an earlier weave, and each that has come out is really
// overstretched now.
pub spec fn snapped_fairly(cloth: Cloth, earlier: Weave) -> Bool {
  every id in 0..stitch_count {
    cloth.weave.stitches[id] == earlier.stitches[id]
      or (cloth.weave.stitches[id] is none
        and earlier.stitches[id] is some(stitch)
        and is_overstretched(cloth, id, stitch))
  }
}

pub fn snap_overloaded(edit cloth: Cloth) {
  claim snapped_fairly(cloth, old cloth.weave)
  claim identical(cloth, Cloth { ..old cloth, weave: cloth.weave })
  claim cloth.weave.has_the_silk_of(old cloth.weave)

  for id in 0..stitch_count {
    tension = tension_in(cloth, id)
    cloth.weave.pull_stitch(id, tension)
  }
}

pub fn tension_in(cloth: Cloth, id: StitchId) -> Tension {
  claim if result > 2500 {
    cloth.weave.stitches[id] is some(sewn) and is_overstretched(cloth, id, sewn)
  }

  stitch = cloth.weave.stitches[id] else return 0
  stretch = span_of(cloth, stitch).length() - cloth.tacks[id].length
  i32((stretch * 1000).to_int_clamped(0, 1_000_000))
}
