// Shears, which follow a drag in short straight snips.
import shading { Vec2, vec2 }
import ../rules/loom { link_count }
import ./cloth { Cloth }
import ./space { in_picture }

const shortest_snip: F32 = 1.5

// A tap cuts this far to each side, which is just enough to start a tear in a fresh wind.
const nick = vec2(4, 0)

pub type Shears { at: Vec2, has_snipped: Bool = false }

pub fn Shears.new(at: Vec2) -> Shears { Shears { at } }

pub fn Shears.move(edit self, edit cloth: Cloth, to: Vec2) {
  if (to - @at).length() < shortest_snip { return }

  // The silk has moved since the last snip, so the two overlap.
  snip(edit cloth, @at - (to - @at).normalize_or_zero(), to)
  (@at, @has_snipped) = (to, true)
}

pub fn Shears.put_down(self, edit cloth: Cloth) {
  if not @has_snipped { snip(edit cloth, @at - nick, @at + nick) }
}

// Cuts every thread that's drawn across the line from one point of the picture to another.
pub fn snip(edit cloth: Cloth, from: Vec2, to: Vec2) {
  for link in 0..link_count - 1 {
    (here, next) = (in_picture(cloth.beads[link].at), in_picture(cloth.beads[link + 1].at))
    if separates(from, to, here, next) and separates(here, next, from, to) { cloth.weave.cut(link) }
  }
}

// Whether two points are on opposite sides of a line.
fn separates(from: Vec2, to: Vec2, one: Vec2, other: Vec2) -> Bool {
  ((to - from).cross(one - from) > 0) != ((to - from).cross(other - from) > 0)
}
