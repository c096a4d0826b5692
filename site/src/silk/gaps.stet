// Decides which gaps the needle can bridge, and where a lace goes in on each side.
import shading { Vec3 }
import ../rules/loom { CrossingId }
import ./cloth { Cloth }
import ./sighting { is_aloft }
import ./space { in_picture }
import ./woven { place_of }

const widest_gap: F32 = 25

// An edge can lie this many threads behind the crest that hides it.
const hidden_edge = 12

// The needle left the cloth at `last`, and has met it again at `next`. This returns the hole on
// each side, in that order, or none if the gap is too wide.
pub fn holes_for_lace(
  cloth: Cloth,
  last: CrossingId,
  next: CrossingId,
) -> (CrossingId, CrossingId)? {
  seen_gap = gap_between(cloth, last, next, span => min(span.length(), in_picture(span).length()))
  if seen_gap > widest_gap { return none }

  // Nobody can tell how high a scrap is flying, so it's as near to the sheet as it looks.
  if is_aloft(cloth, last) or is_aloft(cloth, next) { return (last, next) }

  (near, far) = (edge_toward(cloth, last, next), edge_toward(cloth, next, last))
  if is_narrow(cloth, near, far) { (near, far) } else { none }
}

// Whether one stitch can reach from one crossing to the other, on the stage.
pub fn is_narrow(cloth: Cloth, one: CrossingId, other: CrossingId) -> Bool {
  gap_between(cloth, one, other, span => span.length()) <= widest_gap
}

// A crest may have hidden the edge of a gap from the needle, so this goes on through the cloth to
// it.
fn edge_toward(cloth: Cloth, from: CrossingId, other: CrossingId) -> CrossingId {
  var edge = from
  for step in 1..=min(woven.threads_between(from, other), hidden_edge) {
    next = woven.on_line(from, other, step)
    is_nearer = distance_between(cloth, next, other) < distance_between(cloth, edge, other)
    if not is_nearer or not woven.is_woven(cloth.weave, next) { break }
    edge = next
  }

  edge
}

fn distance_between(cloth: Cloth, one: CrossingId, other: CrossingId) -> F32 {
  (place_of(cloth, other) - place_of(cloth, one)).length()
}

// In threads, from fringe to fringe.
fn gap_between(
  cloth: Cloth,
  one: CrossingId,
  other: CrossingId,
  length_of: fn(Vec3) -> F32,
) -> F32 {
  (near, far) = (woven.place_and_tips(cloth, one), woven.place_and_tips(cloth, other))
  near.flat_map(from => far.map(to => length_of(to - from))).min() else panic("each has a place")
}
