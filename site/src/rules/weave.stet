// What holds the silk together, in whole numbers. Other modules can only change a Weave through
// these methods, so its rules hold whatever the wind and the tools do.
import ./loom { CrossingId, Grain, LinkId, crossing_count, link_count, thread_count, thread_of }

// A pull on a thread, measured by how far it stretches a link, in thousandths of the gap between
// two threads.
pub type Tension = i32

// What lies between a link and the next. A snapped joint remembers the pull that broke it.
pub type Joint = whole | thread_end | cut | snapped(Tension)

// The two links that lie on each other where a warp crosses a weft.
pub data Crossing { warp: LinkId, weft: LinkId, is_tied: Bool = true }

pub fn Crossing.link(self, grain: Grain) -> LinkId {
  if grain == :warp { @warp } else { @weft }
}

pub const stitch_count = 500
pub type StitchId = Int where 0 <= it < stitch_count

// The silk inside the border bears no more than 355.
pub const stitch_strength: Tension = 2500

// A stitch ties two links. Those that one drag has sewn have the same `seam`.
pub data Stitch { from: LinkId, to: LinkId, seam: Int }

// `stitches` has a place for each stitch, which is none while that one is on the spool.
pub type Weave {
  pub readonly strengths: List<Tension>,
  pub readonly joints: List<Joint>,
  pub readonly crossings: List<Crossing>,
  pub readonly stitches: List<Stitch?>,
  pub readonly is_flying: List<Bool>,
}
  claim @strengths.size == thread_count and @crossings.size == crossing_count
  // A thread can bear some pull, so a slack one can't snap.
  claim every strength in @strengths { strength > 0 }
  // No link is ever made or lost.
  claim @joints.size == link_count and @joints[link_count - 1] == :thread_end
  // Each thread ends where it was woven to, so none gains a link from another.
  claim every link in 0..link_count {
    (@joints[link] == :thread_end) == loom.is_last_of_thread(link)
  }
  // However far a crossing slides, it stays on its own warp and its own weft.
  claim every id in 0..crossing_count {
    thread_of(@crossings[id].warp) == loom.warp_through(id)
      and thread_of(@crossings[id].weft) == loom.weft_through(id)
  }
  // No thread has ever snapped at or below its own strength.
  claim every link in 0..link_count {
    if @joints[link] is :snapped(tension) { tension > @strengths[thread_of(link)] }
  }
  // No stitch is ever made or lost.
  claim @stitches.size == 500
  // Nothing that flies is joined, tied or sewn to anything that doesn't.
  claim stands_apart(@is_flying, @joints, @crossings, @stitches)

// Whether no whole joint, tied crossing or stitch leads from a marked link to an unmarked one.
spec fn stands_apart(
  marks: [Bool],
  joints: [Joint],
  crossings: [Crossing],
  stitches: [Stitch?],
) -> Bool {
  marks.size == link_count
    and joints.size == link_count
    and (every link in 0..link_count - 1 {
      if joints[link] == :whole { marks[link] == marks[link + 1] }
    })
    and (every crossing in crossings {
      if crossing.is_tied { marks[crossing.warp] == marks[crossing.weft] }
    })
    and (every place in stitches {
      if place is some(stitch) { marks[stitch.from] == marks[stitch.to] }
    })
}

// In any weave at all, a thread's end comes after its full length of links, and no sooner.
pub proof fn keeps_its_length(weave: Weave, thread: loom.ThreadId) {
  claim every along in 0..loom.length_of(thread) {
    (weave.joints[loom.first_link_of(thread) + along] == :thread_end)
      == (along == loom.length_of(thread) - 1)
  }
}

// Whether nothing is cut, snapped, untied, sewn or flying.
pub spec fn Weave.is_whole(self) -> Bool {
  (every joint in @joints { joint is :whole | :thread_end })
    and (every crossing in @crossings { crossing.is_tied })
    and (every place in @stitches { place is none })
    and (every flies in @is_flying { not flies })
}

// Whether this is an earlier weave after some wear, or none: its strengths are as they were, no
// parted joint has closed, and no undone crossing has been tied again.
pub spec fn Weave.is_worn_from(self, earlier: Weave) -> Bool {
  @strengths == earlier.strengths
    and (every link in 0..link_count {
      earlier.joints[link] == :whole or @joints[link] == earlier.joints[link]
    })
    and (every id in 0..crossing_count {
      earlier.crossings[id].is_tied or not @crossings[id].is_tied
    })
}

// The same, where each joint that has parted was cut.
pub spec fn Weave.is_worn_without_snaps_from(self, earlier: Weave) -> Bool {
  @is_worn_from(earlier) and every link in 0..link_count {
    @joints[link] == earlier.joints[link] or @joints[link] == :cut
  }
}

// The same, where nothing but its crossings has changed.
pub spec fn Weave.has_only_slid_from(self, earlier: Weave) -> Bool {
  @is_worn_from(earlier)
    and @joints == earlier.joints
    and @stitches == earlier.stitches
    and @is_flying == earlier.is_flying
}

// Whether every thread and crossing is just as it was, whatever has become of the stitches.
pub spec fn Weave.has_the_silk_of(self, earlier: Weave) -> Bool {
  @strengths == earlier.strengths and @joints == earlier.joints and @crossings == earlier.crossings
}

// Whether every stitch of an earlier weave is still in.
pub spec fn Weave.keeps_the_stitches_of(self, earlier: Weave) -> Bool {
  every id in 0..stitch_count {
    earlier.stitches[id] is none or @stitches[id] == earlier.stitches[id]
  }
}

// Whether this is an earlier weave with more stitches in it, or just the same.
pub spec fn Weave.is_sewn_from(self, earlier: Weave) -> Bool {
  @has_the_silk_of(earlier) and @keeps_the_stitches_of(earlier)
}

// Whether every stitch was in an earlier weave too.
pub spec fn Weave.adds_no_stitch_to(self, earlier: Weave) -> Bool {
  earlier.keeps_the_stitches_of(self)
}

pub spec fn Weave.has_the_cuts_of(self, earlier: Weave) -> Bool {
  every link in 0..link_count { (@joints[link] == :cut) == (earlier.joints[link] == :cut) }
}

pub fn Weave.new(take strengths: List<Tension>) -> Weave {
  require strengths.size == thread_count and strengths.all(strength => strength > 0)
  claim result.is_whole() and result.strengths == old strengths

  // No crossing has slid yet.
  claim every column in 0..loom.columns {
    every row in 0..loom.rows {
      result.crossings[loom.crossing_at(column, row)] == Crossing {
        warp: loom.link_at(:warp, column, row),
        weft: loom.link_at(:weft, column, row),
      }
    }
  }

  joints = List.filled_by(link_count, link => fresh_joint(link))
  crossings = List.filled_by(crossing_count, id => fresh_crossing(id))
  stitches: List<Stitch?> = List.filled(stitch_count, none)
  Weave { strengths, joints, crossings, stitches, is_flying: List.filled(link_count, false) }
}

fn fresh_joint(link: LinkId) -> Joint {
  if loom.is_last_of_thread(link) { :thread_end } else { :whole }
}

fn fresh_crossing(id: CrossingId) -> Crossing {
  (column, row) = (loom.column_of_crossing(id), loom.row_of_crossing(id))
  Crossing { warp: loom.link_at(:warp, column, row), weft: loom.link_at(:weft, column, row) }
}

pub type Way = back | forward

// The link that's joined to this one, or none at a loose end.
pub fn Weave.neighbor(self, link: LinkId, way: Way) -> LinkId? {
  spec beside = if way == :forward { link + 1 } else { link - 1 }

  claim (result is not none) == (beside >= 0 and @joints[min(link, beside)] == :whole)
  claim if result is some(next) { next == beside and thread_of(next) == thread_of(link) }

  match way {
    :forward if @joints[link] == :whole => link + 1
    :back if link > 0 and @joints[link - 1] == :whole => link - 1
    else => none
  }
}

// Parts a thread between this link and the next, as a blade does.
pub fn Weave.cut(edit self, link: LinkId) {
  claim @joints[link] == (if old @joints[link] == :whole { :cut } else { old @joints[link] })
  claim every other in 0..link_count { other == link or @joints[other] == (old @joints)[other] }
  claim identical(self, Weave { ..old self, joints: @joints })

  if @joints[link] == :whole { @joints[link] = :cut }
}

// Pulls on the joint after this link, which snaps if that's more than its thread can bear.
pub fn Weave.pull(edit self, link: LinkId, tension: Tension) {
  spec snaps = old @joints[link] == :whole and tension > old @strengths[thread_of(link)]

  claim @joints[link] == (if snaps { :snapped(tension) } else { old @joints[link] })
  claim every other in 0..link_count { other == link or @joints[other] == (old @joints)[other] }
  claim identical(self, Weave { ..old self, joints: @joints })

  if @joints[link] == :whole and tension > @strengths[thread_of(link)] {
    @joints[link] = :snapped(tension)
  }
}

// Slides a crossing one link along one of its threads. If the thread ends there, the crossing slips
// off it and is undone.
pub fn Weave.slide(edit self, id: CrossingId, along: Grain, way: Way) {
  spec before = old @crossings[id]
  spec next = old @neighbor(before.link(along), way)

  claim @crossings[id].is_tied == (before.is_tied and next is not none)
  claim if @crossings[id].is_tied { next == @crossings[id].link(along) }
  claim every grain: Grain {
    grain == along or @crossings[id].link(grain) == before.link(grain)
  }

  claim every other in 0..crossing_count {
    other == id or @crossings[other] == (old @crossings)[other]
  }

  claim identical(self, Weave { ..old self, crossings: @crossings })

  match (@neighbor(@crossings[id].link(along), way), along) {
    (some(link), :warp) => @crossings[id].warp = link
    (some(link), :weft) => @crossings[id].weft = link
    (none, _) => @crossings[id].is_tied = false
  }
}

// Takes a stitch from the spool, if there's one left. A scrap that it ties to the sheet stops
// flying.
pub fn Weave.sew(edit self, stitch: Stitch) -> StitchId? {
  claim (result is none) == every place in old @stitches { place is not none }
  claim if result is some(id) { (old @stitches)[id] is none and @stitches[id] == stitch }
  claim every other in 0..stitch_count {
    result == other or @stitches[other] == (old @stitches)[other]
  }

  claim identical(self, Weave { ..old self, stitches: @stitches, is_flying: @is_flying })

  id = try @stitches.find_where(place => place is none)
  @stitches[id] = stitch
  if @is_flying[stitch.from] != @is_flying[stitch.to] {
    hold_down(edit @is_flying, @joints, @crossings, @stitches)
  }

  id
}

// Cuts one stitch, as a blade does, which puts it back on the spool.
pub fn Weave.cut_stitch(edit self, id: StitchId) {
  claim @stitches[id] is none
  claim every other in 0..stitch_count { other == id or @stitches[other] == (old @stitches)[other] }
  claim identical(self, Weave { ..old self, stitches: @stitches })

  @stitches[id] = none
}

// Pulls on a stitch, which snaps and goes back on the spool if that's more than it can bear.
pub fn Weave.pull_stitch(edit self, id: StitchId, tension: Tension) {
  claim @stitches[id] == (if tension > stitch_strength { none } else { old @stitches[id] })
  claim every other in 0..stitch_count { other == id or @stitches[other] == (old @stitches)[other] }
  claim identical(self, Weave { ..old self, stitches: @stitches })

  if tension > stitch_strength { @stitches[id] = none }
}

// Puts all that's left of one seam back on the spool.
pub fn Weave.unpick(edit self, seam: Int) {
  claim every id, before in old @stitches {
    @stitches[id] == (if before?.seam == seam { none } else { before })
  }

  claim identical(self, Weave { ..old self, stitches: @stitches })

  @stitches = @stitches.map(place => if place?.seam == seam { none } else { place })
}

// The sheet is whatever hangs together with a pinned link. This lets all the rest fly.
pub fn Weave.release_scraps(edit self, pinned: [LinkId]) {
  claim every link in pinned { not @is_flying[link] }

  // Every scrap that has no tie to the rest, and no pin in it, does fly.
  claim every scrap: List<Bool> {
    if is_loose(scrap, pinned, @joints, @crossings, @stitches) { is_within(scrap, @is_flying) }
  }

  claim identical(self, Weave { ..old self, is_flying: @is_flying })

  var flying = List.filled(link_count, true)
  for link in pinned { flying[link] = false }
  hold_down(edit flying, @joints, @crossings, @stitches)
  @is_flying = flying
}

// For each link, whether it's part of the sheet, but would fly if there were no stitches.
pub fn Weave.sewn_on(self, pinned: [LinkId]) -> List<Bool> {
  var would_fly = List.filled(link_count, true)
  for link in pinned { would_fly[link] = false }
  hold_down(edit would_fly, @joints, @crossings, [])
  List.filled_by(link_count, link => would_fly[link] and not @is_flying[link])
}

// For each link, whether a chain of joints, crossings and stitches leads to it from a marked one.
pub fn Weave.pieces_with(self, marks: [Bool]) -> List<Bool> {
  var is_apart = marks.map(is_marked => not is_marked)
  hold_down(edit is_apart, @joints, @crossings, @stitches)
  is_apart.map(apart => not apart)
}

// Whether the links that fly are just those that hang from none of these. A Weave's own claim has
// the rest: whatever is joined, tied or sewn to a link that doesn't fly can't fly either.
pub spec fn Weave.hangs_from(self, pinned: [LinkId]) -> Bool {
  (every link in pinned { not @is_flying[link] })
    and (every scrap: List<Bool> {
      if is_loose(scrap, pinned, @joints, @crossings, @stitches) { is_within(scrap, @is_flying) }
    })
}

spec fn is_loose(
  scrap: [Bool],
  pinned: [LinkId],
  joints: [Joint],
  crossings: [Crossing],
  stitches: [Stitch?],
) -> Bool {
  stands_apart(scrap, joints, crossings, stitches) and every link in pinned { not scrap[link] }
}

spec fn is_within(part: [Bool], whole: [Bool]) -> Bool {
  part.size == whole.size and every link in 0..part.size {
    if part[link] { whole[link] }
  }
}

// Holds down each link that a chain of joints, crossings and stitches leads to from a held one.
fn hold_down(edit flying: [Bool], joints: [Joint], crossings: [Crossing], stitches: [Stitch?]) {
  loop {
    if not hold_neighbors(edit flying, joints, crossings, stitches) { break }
  }
}

// Holds down links that are joined, tied or sewn to a held one, and returns whether there were any.
// It runs along the threads both ways, so that a few calls reach everything.
fn hold_neighbors(
  edit flying: [Bool],
  joints: [Joint],
  crossings: [Crossing],
  stitches: [Stitch?],
) -> Bool {
  require flying.size == link_count and joints.size == link_count
  claim result or stands_apart(flying, joints, crossings, stitches)
  claim is_within(flying, old flying)
  claim every scrap: List<Bool> {
    if stands_apart(scrap, joints, crossings, stitches) and is_within(scrap, old flying) {
      is_within(scrap, flying)
    }
  }

  var found = false
  for link in 0..link_count - 1 {
    if joints[link] == :whole and hold_together(edit flying, link, link + 1) { found = true }
  }

  for link in reverse 0..link_count - 1 {
    if joints[link] == :whole and hold_together(edit flying, link, link + 1) { found = true }
  }

  for crossing in crossings {
    if crossing.is_tied and hold_together(edit flying, crossing.warp, crossing.weft) {
      found = true
    }
  }

  for place in stitches {
    if place is some(stitch) and hold_together(edit flying, stitch.from, stitch.to) { found = true }
  }

  found
}

fn hold_together(edit flying: [Bool], one: LinkId, other: LinkId) -> Bool {
  if flying[one] == flying[other] { return false }
  (flying[one], flying[other]) = (false, false)
  true
}
