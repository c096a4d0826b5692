// A lace is a stitch that bridges a gap, and slowly draws its edges together.
import ../rules/loom { CrossingId, Grain, LinkId, ThreadId, link_count, thread_count }
import ../rules/weave { StitchId, Tension, Weave }
import ./band
import ./bead { step_seconds }
import ./cloth { Cloth }
import ./stitches { Tack }
import ./tearing
import ./woven

// Each end of a lace is a thread back from its edge, so the edges meet when it's this long.
const laced_length: F32 = 2.4

// A lace is drawn in over this long, however wide its gap.
const drawing_seconds: F32 = 5.5

// This is in threads a second.
const slip_speed: F32 = 15

// A lace waits while it's under this much pull, or any thread that it pulls on is this near to
// snapping. Nearer still, it slips back. Otherwise it would rip the silk somewhere else.
const firmest_draw: Tension = 1500
const safe_strain: F32 = 0.75
const unsafe_strain: F32 = 0.85

// Its pull spreads this many threads to each side.
const spread = 8

// It grips the whole band around each of its holes, which are these links, and pulls on `threads`.
pub data Lace { id: StitchId, from: List<LinkId>, to: List<LinkId>, threads: List<ThreadId> }

pub fn laces_in(cloth: Cloth) -> List<Lace> {
  var laces = List<Lace>()
  for id, tack in cloth.tacks {
    if cloth.weave.stitches[id] is none or not tack.is_lace { continue }
    (from, to) = (grip(cloth.weave, tack.from), grip(cloth.weave, tack.to))
    laces.push(Lace { id, from, to, threads: threads_along(cloth.weave, tack) })
  }

  laces
}

fn grip(weave: Weave, hole: CrossingId) -> List<LinkId> {
  band.around(weave, hole).flat_map(id => [weave.crossings[id].warp, weave.crossings[id].weft])
}

fn threads_along(weave: Weave, tack: Tack) -> List<ThreadId> {
  span = woven.span(tack.from, tack.to)
  (grain, across, down) = if span.x.abs() > span.y.abs() {
    (Grain.warp, 0, 1)
  } else {
    (Grain.weft, 1, 0)
  }

  var threads = List<ThreadId>()
  for hole in [tack.from, tack.to] {
    for aside in -spread..=spread {
      beside = woven.offset(hole, across * aside, down * aside) else continue
      threads.push(loom.thread_of(weave.crossings[beside].link(grain)))
    }
  }

  threads
}

// For each thread, whether a lace pulls on it.
pub fn laced_threads(laces: [Lace]) -> List<Bool> {
  var is_laced = List.filled(thread_count, false)
  for lace in laces {
    for thread in lace.threads { is_laced[thread] = true }
  }

  is_laced
}

pub fn draw_in(edit cloth: Cloth, laces: [Lace]) {
  if laces.is_empty() { return }
  strains = strains_of_threads(cloth)
  for lace in laces {
    strain = lace.threads.map(thread => strains[thread]).max() else panic("a lace has threads")
    tension = stitches.tension_in(cloth, lace.id)
    edit tack = cloth.tacks[lace.id]
    if strain > unsafe_strain and tension > 0 {
      tack.length = min(tack.length + slip_speed * step_seconds, tack.sewn_length)
    } else if strain < safe_strain and tension < firmest_draw and tack.length > laced_length {
      tack.length -= tack.sewn_length / drawing_seconds * step_seconds
    }
  }
}

// The greatest strain in each thread, as far as it's part of the sheet.
fn strains_of_threads(cloth: Cloth) -> List<F32> {
  var strains = List.filled(thread_count, F32(0))
  for link in 0..link_count {
    if cloth.weave.is_flying[link] { continue }
    edit strain = strains[loom.thread_of(link)]
    strain = max(strain, tearing.strain_after(cloth, link))
  }

  strains
}
