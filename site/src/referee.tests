// A plain model of the spec's three rules, which judges a cloth after each step. It shares no code
// with the rules or their claims, so it lays out the threads and measures them for itself.
import ./rules/census { Census }
import ./rules/weave { Weave }
import ./silk/cloth { Cloth }

const thread_lengths: List<Int> = List.filled(75, 160) + List.filled(160, 75)

// Expects all three rules of a step that began with this weave, and returns the true figures.
pub fn judge(before: Weave, cloth: Cloth) -> Census {
  judge_snaps(before, cloth)
  pieces = pieces_of(cloth.weave)
  is_held = held_pieces(cloth, pieces)
  flying = pieces.of_link.map(piece => not is_held[piece])
  expect flying == cloth.weave.is_flying

  Census {
    in_sheet: flying.count(flies => not flies),
    flying: flying.count(flies => flies),
    pieces: pieces.count,
    sewn: cloth.weave.stitches.count(place => place is not none),
    on_spool: cloth.weave.stitches.count(place => place is none),
  }
}

data Pieces { count: Int = 0, of_link: List<Int> = [] }

// Numbers the pieces that the threads are in, and expects each thread to have its full length.
fn pieces_of(weave: Weave) -> Pieces {
  var pieces = Pieces {}, lengths = List<Int>(), length = 0
  for joint in weave.joints {
    pieces.of_link.push(pieces.count)
    length += 1
    if joint is not :whole { pieces.count += 1 }
    if joint is :thread_end { lengths.push(replace(edit length, 0)) }
  }

  expect lengths == thread_lengths and length == 0
  pieces
}

// A piece is held if it has a pin in it, or a crossing or a stitch ties it to one that's held.
fn held_pieces(cloth: Cloth, pieces: Pieces) -> List<Bool> {
  var tied_to = List.filled(pieces.count, List<Int>())
  for crossing in cloth.weave.crossings {
    if not crossing.is_tied { continue }
    (warp, weft) = (pieces.of_link[crossing.warp], pieces.of_link[crossing.weft])
    tied_to[warp].push(weft)
    tied_to[weft].push(warp)
  }

  for place in cloth.weave.stitches {
    stitch = place else continue
    (from, to) = (pieces.of_link[stitch.from], pieces.of_link[stitch.to])
    tied_to[from].push(to)
    tied_to[to].push(from)
  }

  var is_held = List.filled(pieces.count, false)
  var waiting = cloth.pins.map(pin => pieces.of_link[pin.link])
  while waiting.pop() is some(piece) {
    if not replace(edit is_held[piece], true) { waiting.extend(tied_to[piece]) }
  }

  is_held
}

// A joint snaps only if it's stretched beyond its own thread's strength. And if any clearly is,
// just one snaps.
fn judge_snaps(before: Weave, cloth: Cloth) {
  expect cloth.weave.strengths == before.strengths

  var first = 0, snaps = 0, is_one_due = false
  for thread, length in thread_lengths {
    strength = F64(before.strengths[thread])
    for link in first..first + length - 1 {
      match (before.joints[link], cloth.weave.joints[link]) {
        (:whole, :whole) => if stretch_after(cloth, link) > strength + 2 { is_one_due = true }
        (:whole, :cut) => {}
        (:whole, :snapped(tension)) => {
          stretch = stretch_after(cloth, link)
          expect stretch > strength and (stretch - F64(tension)).abs() < 1.1
          snaps += 1
        }
        (parted, now) => expect now == parted
      }
    }

    first += length
  }

  expect Int(is_one_due) <= snaps <= 1
}

// In thousandths of the gap between two threads.
fn stretch_after(cloth: Cloth, link: Int) -> F64 {
  (from, to) = (cloth.beads[link].at, cloth.beads[link + 1].at)
  (x, y, z) = (F64(to.x) - F64(from.x), F64(to.y) - F64(from.y), F64(to.z) - F64(from.z))
  (x * x + y * y + z * z).sqrt() * 1000 - 880
}
