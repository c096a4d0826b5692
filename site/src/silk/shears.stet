// Shears, which nick the silk with a tap, and in a drag cut each thread and stitch that meets their
// blades.
import shading { Vec2, vec2 }
import ../rules/loom { link_count }
import ../rules/weave { Stitch, stitch_count }
import ./cloth { Cloth }
import ./space { in_picture }

const shortest_drag: F32 = 1.5

// A tap cuts this far to each side, which is just enough to start a tear in a fresh wind.
const nick = vec2(4, 0)

// The silk moves as well as the hand, so `offsets` keeps where each link last lay from the blades.
pub type Shears { start: Vec2, offsets: List<Vec2>, is_dragging: Bool = false }

pub fn Shears.new(cloth: Cloth, start: Vec2) -> Shears {
  Shears { start, offsets: offsets_from(cloth, start) }
}

pub fn Shears.move(edit self, edit cloth: Cloth, to: Vec2) {
  if (to - @start).length() >= shortest_drag { @is_dragging = true }
  offsets = offsets_from(cloth, if @is_dragging { to } else { @start })
  if @is_dragging { snip(edit cloth, @offsets, offsets) }
  @offsets = offsets
}

pub fn Shears.put_down(self, edit cloth: Cloth) {
  if @is_dragging { return }
  (before, after) = (offsets_from(cloth, @start - nick), offsets_from(cloth, @start + nick))
  snip(edit cloth, before, after)
}

fn offsets_from(cloth: Cloth, blades: Vec2) -> List<Vec2> {
  cloth.beads.map(bead => in_picture(bead.at) - blades)
}

// Cuts every joint and stitch that has swept over the blades, as its links went from one offset to
// another.
fn snip(edit cloth: Cloth, before: [Vec2], after: [Vec2]) {
  for link in 0..link_count - 1 {
    if surrounds_blades(before[link], before[link + 1], after[link + 1], after[link]) {
      cloth.weave.cut(link)
    }
  }

  for id in 0..stitch_count {
    Stitch { from, to, .. } = cloth.weave.stitches[id] else continue
    if surrounds_blades(before[from], before[to], after[to], after[from]) {
      cloth.weave.cut_stitch(id)
    }
  }
}

// A point is inside a shape if an odd number of its sides pass to the right of it.
fn surrounds_blades(a: Vec2, b: Vec2, c: Vec2, d: Vec2) -> Bool {
  (passes_right(a, b) != passes_right(b, c)) != (passes_right(c, d) != passes_right(d, a))
}

fn passes_right(one: Vec2, other: Vec2) -> Bool {
  (upper, lower) = if one.y < other.y { (one, other) } else { (other, one) }
  upper.y <= 0 < lower.y and upper.cross(lower) > 0
}
