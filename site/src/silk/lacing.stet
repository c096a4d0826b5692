// A lace is a stitch that bridges a gap, and slowly draws its edges together. It binds the whole
// rim of that gap, as a seam would.
import ../rules/loom {
  CrossingId, Grain, LinkId, ThreadId, crossing_count, link_count, thread_count,
}
import ../rules/weave { StitchId, Tension, Weave }
import ./band
import ./bead { step_seconds }
import ./cloth { Cloth }
import ./stitches { Tack }
import ./tearing
import ./woven

// Each end of a lace is a thread back from its edge, so the edges meet when it's this long.
const laced_length: F32 = 2.4

// A lace is drawn in over this long, however wide its gap.
const drawing_seconds: F32 = 5.5

// This is in threads a second.
const slip_speed: F32 = 15

// A lace waits while it's under this much pull, or any thread that it pulls on is this near to
// snapping. Nearer still, it slips back. Otherwise it would rip the silk somewhere else.
const firmest_draw: Tension = 1500
const safe_strain: F32 = 0.75
const unsafe_strain: F32 = 0.85

// Its pull spreads this many threads to each side.
const spread = 8

// A lace that lies aslant also drags the edges of its gap past each other. That's once this share
// of its pull is along them, and it falls on this many threads to each side of its holes.
const least_slant: F32 = 0.5
const edge_spread = 3

// In the end, the hems take every lace's pull to the corner pins. The waves add less to their
// strain, so they can be taken this much nearer to snapping.
const hem_allowance: F32 = 0.1

// It's anchored in all the links round each of its holes, and pulls on `threads`.
pub data Lace { id: StitchId, from: List<LinkId>, to: List<LinkId>, threads: List<ThreadId> }

pub fn laces_in(cloth: Cloth) -> List<Lace> {
  var laces = List<Lace>()
  for id, tack in cloth.tacks {
    if cloth.weave.stitches[id] is none or not tack.is_lace { continue }
    (from, to) = (anchors_round(cloth.weave, tack.from), anchors_round(cloth.weave, tack.to))
    threads = threads_near(cloth.weave, tack, grain_of(tack), spread)
    laces.push(Lace { id, from, to, threads })
  }

  laces
}

fn anchors_round(weave: Weave, hole: CrossingId) -> List<LinkId> {
  band.around(weave, hole).flat_map(id => [weave.crossings[id].warp, weave.crossings[id].weft])
}

// The grain that a lace runs along in the weave.
fn grain_of(tack: Tack) -> Grain {
  span = woven.span(tack.from, tack.to)
  if span.x.abs() > span.y.abs() { :warp } else { :weft }
}

// The threads along the edges of its gap that a lace pulls on, which are none if it lies square.
fn dragged_edges(cloth: Cloth, tack: Tack) -> List<ThreadId> {
  way = (woven.place_of(cloth, tack.to) - woven.place_of(cloth, tack.from)).xy().normalize_or_zero()
  (edge, slant) = if grain_of(tack) == :warp { (Grain.weft, way.y) } else { (Grain.warp, way.x) }
  if slant.abs() < least_slant { [] } else { threads_near(cloth.weave, tack, edge, edge_spread) }
}

fn threads_near(weave: Weave, tack: Tack, grain: Grain, each_side: Int) -> List<ThreadId> {
  (across, down) = if grain == :warp { (0, 1) } else { (1, 0) }
  var threads = List<ThreadId>()
  for hole in [tack.from, tack.to] {
    for aside in -each_side..=each_side {
      beside = woven.offset(hole, across * aside, down * aside) else continue
      threads.push(loom.thread_of(weave.crossings[beside].link(grain)))
    }
  }

  threads
}

// The crossings at the edges of each gap that's laced in the sheet, out to the tips of its
// branches. The waves alone bring those near to snapping, and lacing shifts their load in ways that
// no lace can undo by slipping.
pub fn rims(cloth: Cloth, laces: [Lace]) -> List<CrossingId> {
  var waiting = List<CrossingId>()
  for lace in laces {
    Tack { from, to, .. } = cloth.tacks[lace.id]
    if cloth.weave.is_flying[cloth.weave.crossings[from].warp] { continue }
    for step in 0..=woven.threads_between(from, to) { waiting.push(woven.on_line(from, to, step)) }
  }

  var rim = List<CrossingId>(), is_seen = List.filled(crossing_count, false)
  while waiting.pop() is some(id) {
    if replace(edit is_seen[id], true) { continue }
    crossing = cloth.weave.crossings[id]
    if woven.is_woven(cloth.weave, id) {
      // A tear may start afresh just beyond the band, so this looks through that too.
      if not cloth.band.has(id) { continue }
    } else if crossing.is_tied and not cloth.weave.is_flying[crossing.warp] {
      rim.push(id)
    }

    for down in -1..=1 {
      for across in -1..=1 { waiting.push(woven.offset(id, across, down) else continue) }
    }
  }

  rim
}

// For each thread, whether a lace pulls on it.
pub fn laced_threads(laces: [Lace]) -> List<Bool> {
  var is_laced = List.filled(thread_count, false)
  for lace in laces {
    for thread in lace.threads { is_laced[thread] = true }
  }

  is_laced
}

pub fn draw_in(edit cloth: Cloth, laces: [Lace]) {
  if laces.is_empty() { return }
  strains = strains_of_threads(cloth)
  hem_strain = greatest_of(strains, loom.hem_threads) - hem_allowance
  for lace in laces {
    pulled = lace.threads + dragged_edges(cloth, cloth.tacks[lace.id])
    strain = max(greatest_of(strains, pulled), hem_strain)
    tension = stitches.tension_in(cloth, lace.id)
    edit tack = cloth.tacks[lace.id]
    if strain > unsafe_strain and tension > 0 {
      tack.length = min(tack.length + slip_speed * step_seconds, tack.sewn_length)
    } else if strain < safe_strain and tension < firmest_draw and tack.length > laced_length {
      tack.length -= tack.sewn_length / drawing_seconds * step_seconds
    }
  }
}

fn greatest_of(strains: [F32], threads: [ThreadId]) -> F32 {
  threads.map(thread => strains[thread]).max() else panic("there are threads to look at")
}

// The greatest strain in each thread, as far as it's part of the sheet.
fn strains_of_threads(cloth: Cloth) -> List<F32> {
  var strains = List.filled(thread_count, F32(0))
  for link in 0..link_count {
    if cloth.weave.is_flying[link] { continue }
    edit strain = strains[loom.thread_of(link)]
    strain = max(strain, tearing.strain_after(cloth, link))
  }

  strains
}
