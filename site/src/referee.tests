// A plain model of the spec's three rules and the spool's, which judges a cloth after each step. It
// shares no code with the rules or their claims, so it lays out and measures the threads for
// itself.
import ./hand { Hand, Tool }
import ./rules/census { Census }
import ./rules/weave { Weave }
import ./silk/cloth { Cloth }

const thread_lengths: List<Int> = List.filled(75, 160) + List.filled(160, 75)

// Expects all the rules of a step that began with this weave, and returns the true figures.
pub fn judge(before: Weave, hand: Hand?, cloth: Cloth) -> Census {
  judge_snaps(before, cloth)
  judge_stitches(before, hand, cloth)
  pieces = pieces_of(cloth.weave)
  is_held = held_pieces(cloth, pieces)
  flying = pieces.of_link.map(piece => not is_held[piece])
  expect flying == cloth.weave.is_flying

  Census {
    in_sheet: flying.count(flies => not flies),
    flying: flying.count(flies => flies),
    pieces: pieces.count,
    sewn: cloth.weave.stitches.count(place => place is not none),
    on_spool: cloth.weave.stitches.count(place => place is none),
  }
}

data Pieces { count: Int = 0, of_link: List<Int> = [] }

// Numbers the pieces that the threads are in, and expects each thread to have its full length.
fn pieces_of(weave: Weave) -> Pieces {
  var pieces = Pieces {}, lengths = List<Int>(), length = 0
  for joint in weave.joints {
    pieces.of_link.push(pieces.count)
    length += 1
    if joint is not :whole { pieces.count += 1 }
    if joint is :thread_end { lengths.push(replace(edit length, 0)) }
  }

  expect lengths == thread_lengths and length == 0
  pieces
}

// A piece is held if it has a pin in it, or a crossing or a stitch ties it to one that's held.
fn held_pieces(cloth: Cloth, pieces: Pieces) -> List<Bool> {
  var tied_to = List.filled(pieces.count, List<Int>())
  for crossing in cloth.weave.crossings {
    if not crossing.is_tied { continue }
    (warp, weft) = (pieces.of_link[crossing.warp], pieces.of_link[crossing.weft])
    tied_to[warp].push(weft)
    tied_to[weft].push(warp)
  }

  for place in cloth.weave.stitches {
    stitch = place else continue
    (from, to) = (pieces.of_link[stitch.from], pieces.of_link[stitch.to])
    tied_to[from].push(to)
    tied_to[to].push(from)
  }

  var is_held = List.filled(pieces.count, false)
  var waiting = cloth.pins.map(pin => pieces.of_link[pin.link])
  while waiting.pop() is some(piece) {
    if not replace(edit is_held[piece], true) { waiting.extend(tied_to[piece]) }
  }

  is_held
}

// A joint snaps only if it's stretched beyond its own thread's strength. And if any clearly is,
// just one snaps.
fn judge_snaps(before: Weave, cloth: Cloth) {
  expect cloth.weave.strengths == before.strengths

  var first = 0, snaps = 0, is_one_due = false
  for thread, length in thread_lengths {
    strength = F64(before.strengths[thread])
    for link in first..first + length - 1 {
      match (before.joints[link], cloth.weave.joints[link]) {
        (:whole, :whole) => if stretch_after(cloth, link) > strength + 2 { is_one_due = true }
        (:whole, :cut) => {}
        (:whole, :snapped(tension)) => {
          stretch = stretch_after(cloth, link)
          expect stretch > strength and (stretch - F64(tension)).abs() < 1.1
          snaps += 1
        }
        (parted, now) => expect now == parted
      }
    }

    first += length
  }

  expect Int(is_one_due) <= snaps <= 1
}

// Only a pressed needle puts a stitch in. It comes out by the shears, with the whole of one seam as
// a needle lifts, or just when it's stretched by more than two and a half threads.
fn judge_stitches(before: Weave, hand: Hand?, cloth: Cloth) {
  expect cloth.weave.stitches.size == 500

  var unpicked = Set<Int>()
  for id, now in cloth.weave.stitches {
    stitch = before.stitches[id] else {
      expect now is none or (hand?.tool == Tool.needle and hand?.is_pressed == true)
      continue
    }

    stretch = distance_between(cloth, stitch.from, stitch.to) - F64(cloth.tacks[id].length) * 1000
    if now is not none {
      expect now == stitch and stretch < 2502
    } else if stretch < 2500 and hand?.tool != Tool.shears {
      expect hand?.tool == Tool.needle and hand?.is_pressed == false
      unpicked.add(stitch.seam)
    }
  }

  expect unpicked.size <= 1
  expect not cloth.weave.stitches.any(place => place is some(left) and unpicked.has(left.seam))
}

// These are in thousandths of the gap between two threads.
fn stretch_after(cloth: Cloth, link: Int) -> F64 { distance_between(cloth, link, link + 1) - 880 }

fn distance_between(cloth: Cloth, one: Int, other: Int) -> F64 {
  (from, to) = (cloth.beads[one].at, cloth.beads[other].at)
  (x, y, z) = (F64(to.x) - F64(from.x), F64(to.y) - F64(from.y), F64(to.z) - F64(from.z))
  (x * x + y * y + z * z).sqrt() * 1000
}
