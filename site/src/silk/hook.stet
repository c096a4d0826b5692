// A hook, which catches one thread and draws a loop of it out through the weave.
import shading { Vec2, Vec3, abs, saturate }
import ../rules/loom { Grain, LinkId, crossing_count }
import ../rules/weave { Way, Weave }
import ./bead { Bead }
import ./cloth { Cloth }
import ./crossings
import ./space
import ./tearing

// The hook's speed, and the most that it can add to a link's, in one tick. A tug is too gentle to
// snap a thread, but a yank isn't.
const top_speed: F32 = 0.1
const tug: F32 = 0.13
const yank: F32 = 1

// Below its top speed, the hook makes up this share of the hand's lead in each tick.
const catching_up: F32 = 0.03

// A thread has no more to give once it's this near to snapping. The hook then hangs back, until the
// hand is this many threads ahead and yanks it.
const spent_strain: F32 = 0.85
const yanking_lead: F32 = 18

// The most links that are fed into the loop in a step. None are until the hand is a thread ahead,
// and each thread more adds this share of that.
const quickest_feed: F32 = 0.16
const feed_per_thread: F32 = 0.3

// The hook holds `link`, of the piece of thread that runs from `first` to `last`. The band holds a
// thread as a hem does, so the piece also ends where it's bound.
pub data Snag {
  link: LinkId,
  first: LinkId,
  last: LinkId,
  velocity: Vec3,
  force: F32,
  bound_ends: List<Way>,
}

// The hook went in at `start`, and the hand is now at `to`.
pub fn draw_out(edit cloth: Cloth, start: Vec2, to: Vec2) {
  claim Weave.cut never called
  claim cloth.weave.has_only_slid_from(old cloth.weave)

  link = cloth.snag?.link else catch_thread(cloth, start, to) else return
  bound = cloth.band.crossings.map(id => cloth.weave.crossings[id].link(loom.grain_of(link)))
  (first, last) = (
    end_of_piece(cloth.weave, bound, link, :back),
    end_of_piece(cloth.weave, bound, link, :forward),
  )
  bound_ends = Way.all.filter(way => bound.has(if way == :back { first } else { last }))
  lead = to - space.in_picture(cloth.beads[link].at)
  is_spent = greatest_strain(cloth, first, last) > spent_strain
  speed = min(lead.length() * catching_up, top_speed)
  velocity = space.along_picture(lead).normalize_or_zero() * speed
  force = if is_spent and lead.length() > yanking_lead { yank } else { tug }
  var snag = Snag { link, first, last, velocity, force, bound_ends }
  if not is_spent {
    feed = saturate(lead.length() * feed_per_thread - feed_per_thread) * quickest_feed
    feed_loop(edit cloth, edit snag, feed)
  }

  cloth.snag = snag
}

pub fn Snag.pull(self, edit beads: [Bead]) {
  change = space.at_most(@velocity - beads[@link].velocity, @force)
  beads[@link].nudge(change)
}

fn end_of_piece(weave: Weave, bound: [LinkId], from: LinkId, way: Way) -> LinkId {
  var link = from
  while not bound.has(link) and weave.neighbor(link, way) is some(next) { link = next }
  link
}

pub fn Snag.has(self, link: LinkId) -> Bool { @first <= link <= @last }

// Whether that end of the piece is in a hem, or bound by a seam, a laced rim or a pin.
fn Snag.is_held_fast(self, way: Way) -> Bool {
  if @bound_ends.has(way) { return true }
  if way == :forward {
    loom.is_last_of_thread(@last)
  } else {
    @first == 0 or loom.is_last_of_thread(@first - 1)
  }
}

// It catches a thread that lies across its path, so it has to move a little first. If it went in
// beside the silk, it catches the first thread that it comes to.
fn catch_thread(cloth: Cloth, start: Vec2, to: Vec2) -> LinkId? {
  path = to - start
  if path.length() < 1 { return none }
  grain: Grain = if abs(path.y) > abs(path.x) * 0.5 { :warp } else { :weft }
  cloth.link_near(start, grain) else cloth.link_near(to, grain)
}

fn greatest_strain(cloth: Cloth, first: LinkId, last: LinkId) -> F32 {
  var greatest: F32 = 0
  for link in first..last { greatest = max(greatest, tearing.strain_after(cloth, link)) }
  greatest
}

// Slides the thread through every one of its crossings, toward the hook. A loose end just follows,
// but one that's held fast can't, and so the cloth gathers evenly along the whole line.
fn feed_loop(edit cloth: Cloth, edit snag: Snag, links: F32) {
  (hooked, grain) = (snag.link, loom.grain_of(snag.link))
  var loop_start = snag.first, loop_end = snag.last
  for id in 0..crossing_count {
    link = cloth.weave.crossings[id].link(grain)
    if not snag.has(link) or not cloth.weave.crossings[id].is_tied { continue }
    way: Way = if link < hooked { :back } else { :forward }
    if way == :back { loop_start = max(loop_start, link) } else { loop_end = min(loop_end, link) }
    if not crossings.is_held_fast(cloth, id) {
      crossings.slide(edit cloth, id, grain, links * snag.share_of_feed(link, way))
    }
  }

  // A whole thread runs over the hook as over a pulley.
  if snag.is_held_fast(:back) and snag.is_held_fast(:forward) {
    snag.link = (loop_start + loop_end + 1) / 2
  }
}

fn Snag.share_of_feed(self, link: LinkId, way: Way) -> F32 {
  if not @is_held_fast(way) {
    return if way == :back { -1 } else { 1 }
  }

  2 * F32((if way == :back { @first } else { @last }) - link) / F32(max(@last - @first, 1))
}
