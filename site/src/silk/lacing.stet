// A lace is a stitch that bridges a gap, and slowly draws its edges together. It binds the whole
// rim of that gap, as a seam would.
import ../rules/loom {
  CrossingId, Grain, LinkId, ThreadId, crossing_count, link_count, thread_count,
}
import ../rules/weave { StitchId, Tension, Weave }
import ./band
import ./bead { step_seconds }
import ./cloth { Cloth }
import ./stitches { Tack }
import ./tearing
import ./woven

// Each end of a lace is a thread back from its edge, so the edges meet when it's this long.
const laced_length: F32 = 2.4

// A lace is drawn in over this long, however wide its gap.
const drawing_seconds: F32 = 5.5

// This is in threads a second.
const slip_speed: F32 = 15

// A lace waits while it's under this much pull, or any thread that it pulls on is this near to
// snapping. Nearer still, it slips back. Otherwise it would rip the silk somewhere else.
const firmest_draw: Tension = 1500
const safe_strain: F32 = 0.75
const unsafe_strain: F32 = 0.85

// Its pull spreads this many threads to each side.
const spread = 8

// A lace that lies aslant also drags the edges of its gap past each other. That's once this share
// of its pull is along them, and it falls on this many threads to each side of its holes.
const least_slant: F32 = 0.5
const edge_spread = 3

// In the end, the hems take every lace's pull to the corner pins. The waves add less to their
// strain, so they can be taken this much nearer to snapping.
const hem_allowance: F32 = 0.1

// `from` and `to` are the links round a lace's two holes, in which it's anchored. It pulls on three
// kinds of thread: those that run along it, any edges that it drags aside, and the four hems.
pub data Lace {
  id: StitchId,
  from: List<LinkId>,
  to: List<LinkId>,
  threads_along: List<ThreadId>,
  dragged_edges: List<ThreadId>,
}

// The laces, as they lie in one step. `is_shortened` has a Bool for each thread, and the hems give
// at the ends of those that it marks.
pub type Laces { pub readonly all: List<Lace>, pub readonly is_shortened: List<Bool> }

pub fn Laces.new(cloth: Cloth) -> Laces {
  var all = List<Lace>()
  for id, tack in cloth.tacks {
    if cloth.weave.stitches[id] is none or not tack.is_lace { continue }
    all.push(Lace {
      id,
      from: anchors_round(cloth.weave, tack.from),
      to: anchors_round(cloth.weave, tack.to),
      threads_along: threads_near(cloth.weave, tack, grain_of(tack), spread),
      dragged_edges: dragged_edges(cloth, tack),
    })
  }

  is_shortened = shortened_threads(all)
  Laces { all, is_shortened }
}

// Only the threads along a lace cross its gap, so only their ends are drawn in as that closes. A
// dragged edge runs beside the gap and keeps its length, so it needs nothing from the hems.
fn shortened_threads(laces: [Lace]) -> List<Bool> {
  var is_shortened = List.filled(thread_count, false)
  for lace in laces {
    for thread in lace.threads_along { is_shortened[thread] = true }
  }

  is_shortened
}

fn anchors_round(weave: Weave, hole: CrossingId) -> List<LinkId> {
  band.around(weave, hole).flat_map(id => [weave.crossings[id].warp, weave.crossings[id].weft])
}

// The grain that a lace runs along in the weave.
fn grain_of(tack: Tack) -> Grain {
  span = woven.span(tack.from, tack.to)
  if span.x.abs() > span.y.abs() { :warp } else { :weft }
}

// The threads along the edges of its gap that a lace pulls on, which are none if it lies square.
fn dragged_edges(cloth: Cloth, tack: Tack) -> List<ThreadId> {
  way = (woven.place_of(cloth, tack.to) - woven.place_of(cloth, tack.from)).xy().normalize_or_zero()
  (edge, slant) = if grain_of(tack) == :warp { (Grain.weft, way.y) } else { (Grain.warp, way.x) }
  if slant.abs() < least_slant { [] } else { threads_near(cloth.weave, tack, edge, edge_spread) }
}

fn threads_near(weave: Weave, tack: Tack, grain: Grain, each_side: Int) -> List<ThreadId> {
  (across, down) = if grain == :warp { (0, 1) } else { (1, 0) }
  var threads = List<ThreadId>()
  for hole in [tack.from, tack.to] {
    for aside in -each_side..=each_side {
      beside = woven.offset(hole, across * aside, down * aside) else continue
      threads.push(loom.thread_of(weave.crossings[beside].link(grain)))
    }
  }

  threads
}

// The crossings at the edges of each gap that's laced in the sheet, out to the tips of its
// branches. The waves alone bring those near to snapping, and lacing shifts their load in ways that
// no lace can undo by slipping.
pub fn Laces.rims(self, cloth: Cloth) -> List<CrossingId> {
  var waiting = List<CrossingId>()
  for lace in @all {
    Tack { from, to, .. } = cloth.tacks[lace.id]
    if cloth.weave.is_flying[cloth.weave.crossings[from].warp] { continue }
    for step in 0..=woven.threads_between(from, to) { waiting.push(woven.on_line(from, to, step)) }
  }

  var rim = List<CrossingId>(), is_seen = List.filled(crossing_count, false)
  while waiting.pop() is some(id) {
    if replace(edit is_seen[id], true) { continue }
    crossing = cloth.weave.crossings[id]
    if woven.is_woven(cloth.weave, id) {
      // A tear may start afresh just beyond the band, so this looks through that too.
      if not cloth.band.has(id) { continue }
    } else if crossing.is_tied and not cloth.weave.is_flying[crossing.warp] {
      rim.push(id)
    }

    for down in -1..=1 {
      for across in -1..=1 { waiting.push(woven.offset(id, across, down) else continue) }
    }
  }

  rim
}

// Each lace shortens, waits or slips, by the greatest strain in any thread that it pulls on.
pub fn Laces.draw_in(self, edit cloth: Cloth) {
  if @all.is_empty() { return }
  strains = strains_of_threads(cloth)
  hem_strain = greatest_of(strains, loom.hem_threads) - hem_allowance
  for lace in @all {
    strain = max(greatest_of(strains, lace.threads_along + lace.dragged_edges), hem_strain)
    tension = stitches.tension_in(cloth, lace.id)
    edit tack = cloth.tacks[lace.id]
    if strain > unsafe_strain and tension > 0 {
      tack.length = min(tack.length + slip_speed * step_seconds, tack.sewn_length)
    } else if strain < safe_strain and tension < firmest_draw and tack.length > laced_length {
      tack.length -= tack.sewn_length / drawing_seconds * step_seconds
    }
  }
}

fn greatest_of(strains: [F32], threads: [ThreadId]) -> F32 {
  threads.map(thread => strains[thread]).max() else panic("there are threads to look at")
}

// The greatest strain in each thread, as far as it's part of the sheet.
fn strains_of_threads(cloth: Cloth) -> List<F32> {
  var strains = List.filled(thread_count, F32(0))
  for link in 0..link_count {
    if cloth.weave.is_flying[link] { continue }
    edit strain = strains[loom.thread_of(link)]
    strain = max(strain, tearing.strain_after(cloth, link))
  }

  strains
}
