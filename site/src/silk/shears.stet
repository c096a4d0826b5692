// Shears, which nick the silk with a tap, and in a drag cut each thread and stitch that meets their
// blades. As they lift from a loop, they cut the rest of the way round.
import shading { Vec2, vec2 }
import ../rules/loom { link_count }
import ../rules/weave { Stitch, Weave, stitch_count }
import ./cloth { Cloth }
import ./press { Press }
import ./scrap
import ./space { in_picture }

// A tap cuts this far to each side, which is just enough to start a tear in a fresh wind.
const nick = vec2(4, 0)

// A drag is a loop if it has been further than this from its start, and ends within the gap.
const smallest_loop: F32 = 10
const widest_gap: F32 = 8

// The blades are over a link that's drawn this near them.
const touch: F32 = 1.5

// The silk moves as well as the hand, so `offsets` keeps where each link last lay from the blades,
// and `first_offsets` where it lay as they began to cut. `turns` counts the times that they've gone
// round it since. `path` is where they've been in the picture.
pub type Shears {
  press: Press,
  path: List<Vec2>,
  offsets: List<Vec2>,
  first_offsets: List<Vec2>,
  turns: List<Int>,
}

pub fn Shears.new(cloth: Cloth, start: Vec2) -> Shears {
  claim identical(result.press.start, start) and identical(result.path, [start])

  (offsets, turns) = (offsets_from(cloth, start), List.filled(link_count, 0))
  Shears { press: Press(start), path: [start], offsets, first_offsets: offsets, turns }
}

pub fn Shears.move(edit self, edit cloth: Cloth, to: Vec2) {
  // The path only has places where the hand has been.
  claim identical(@press.start, old @press.start)
  claim identical(@path, old @path) or identical(@path, old @path + [to])

  @press.move(:shears, to)
  offsets = offsets_from(cloth, if @press.is_drag { to } else { @press.start })
  if @press.is_drag {
    snip(edit cloth, @offsets, offsets)
    for link, edit turns in @turns { turns += turn(@offsets[link], offsets[link]) }
    if @path.last() != to { @path.push(to) }
  } else {
    @first_offsets = offsets
  }

  @offsets = offsets
}

// Whether lifting from a drag has cut no more than it may. After a loop, that's only along it, and
// after any other drag it's nothing at all.
pub spec fn Shears.lifted_fairly(self, at: Vec2, earlier: Cloth, weave: Weave) -> Bool {
  if not @press.is_drag { return true }
  has_been_far = any point in @path { (point - @press.start).length() > 10 }
  if has_been_far and (at - @press.start).length() <= 8 {
    scrap.parted_only_along(@path + [at, @press.start], earlier, weave)
  } else {
    identical(weave, earlier.weave)
  }
}

pub fn Shears.lift(self, edit cloth: Cloth, at: Vec2) {
  claim @lifted_fairly(at, old cloth, cloth.weave)
  claim cloth.weave.is_worn_without_snaps_from(old cloth.weave)
  claim cloth.weave.adds_no_stitch_to(old cloth.weave)

  if not @press.is_drag {
    before = offsets_from(cloth, @press.start - nick)
    after = offsets_from(cloth, @press.start + nick)
    snip(edit cloth, before, after)
  } else if @is_loop(at) {
    scrap.cut_out(edit cloth, @surrounded(cloth, at), @path + [at, @press.start])
  }
}

fn Shears.is_loop(self, end: Vec2) -> Bool {
  (end - @press.start).length() <= widest_gap
    and @path.any(point => (point - @press.start).length() > smallest_loop)
}

// Whether the loop goes round each link. It's closed as each link sees it, by going back to its
// first offset, and so it meets the start of the cut wherever the waves have taken that.
fn Shears.surrounded(self, cloth: Cloth, end: Vec2) -> List<Bool> {
  last_offsets = offsets_from(cloth, end)
  (began_in, ended_in) = (pieces_under(cloth, @first_offsets), pieces_under(cloth, last_offsets))
  List.filled_by(link_count, link => {
    // Spray can circle the blades by itself, so flying silk counts only if the loop is drawn on it.
    if cloth.weave.is_flying[link] and not (began_in[link] and ended_in[link]) { return false }
    last = last_offsets[link]
    @turns[link] + turn(@offsets[link], last) + turn(last, @first_offsets[link]) != 0
  })
}

// For each link, whether it's in one piece with any silk that's under the blades at these offsets.
fn pieces_under(cloth: Cloth, offsets: [Vec2]) -> List<Bool> {
  cloth.weave.pieces_with(offsets.map(offset => offset.length() < touch))
}

fn offsets_from(cloth: Cloth, blades: Vec2) -> List<Vec2> {
  cloth.beads.map(bead => in_picture(bead.at) - blades)
}

// Cuts every joint and stitch that has swept over the blades, as its links went from one offset to
// another.
fn snip(edit cloth: Cloth, before: [Vec2], after: [Vec2]) {
  for link in 0..link_count - 1 {
    if surrounds_blades(before[link], before[link + 1], after[link + 1], after[link]) {
      cloth.weave.cut(link)
    }
  }

  for id in 0..stitch_count {
    Stitch { from, to, .. } = cloth.weave.stitches[id] else continue
    if surrounds_blades(before[from], before[to], after[to], after[from]) {
      cloth.weave.cut_stitch(id)
    }
  }
}

// A point is inside a shape if an odd number of its sides pass to the right of it.
fn surrounds_blades(a: Vec2, b: Vec2, c: Vec2, d: Vec2) -> Bool {
  (passes_right(a, b) != passes_right(b, c)) != (passes_right(c, d) != passes_right(d, a))
}

// A link that goes once round the blades passes to their right once more one way than the other.
fn turn(before: Vec2, after: Vec2) -> Int {
  if not passes_right(before, after) { 0 } else if before.y < after.y { 1 } else { -1 }
}

fn passes_right(one: Vec2, other: Vec2) -> Bool {
  (upper, lower) = if one.y < other.y { (one, other) } else { (other, one) }
  upper.y <= 0 < lower.y and upper.cross(lower) > 0
}
