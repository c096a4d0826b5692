// The four hems, which are stretched between the pins at the corners of the sheet.
import shading { vec3 }
import ../rules/loom { LinkId, columns, link_at, rows }
import ./cloth { Cloth }
import ./space

// An edge of the sheet: the links of its thread, and the corner links that are pinned at its ends.
data Hem { first: LinkId, last: LinkId, from: LinkId, to: LinkId }

const back_left = link_at(:warp, 0, 0)
const back_right = link_at(:warp, columns - 1, 0)
const front_left = link_at(:warp, 0, rows - 1)
const front_right = link_at(:warp, columns - 1, rows - 1)
pub const corners: List<LinkId> = [back_left, back_right, front_left, front_right]

const hems = [
  Hem { first: back_left, last: back_right, from: back_left, to: back_right },
  Hem { first: front_left, last: front_right, from: front_left, to: front_right },
  side_hem(0, back_left, front_left),
  side_hem(columns - 1, back_right, front_right),
]

fn side_hem(column: loom.Column, from: LinkId, to: LinkId) -> Hem {
  Hem { first: link_at(:weft, column, 0), last: link_at(:weft, column, rows - 1), from, to }
}

// A hem holds its line on the stage firmly, but gives enough to rise and fall with the waves.
const hem_stiffness = vec3(0.12, 0.12, 0.002)

// A hem pulls harder the further it's drawn from its line, up to this far.
const firm_reach: F32 = 1.3

// A tear has lost the threads that frayed out of it, and lacing would have to stretch the rest to
// breaking if the hems didn't give.
const laced_reach: F32 = 0.3

// A real hem is a cord far stiffer than the silk, and would need far shorter ticks. So its links
// are simply drawn to the line between its pins, for as long as it has both of them and is in one
// piece.
// `is_shortened` says, for each thread, whether a lace is drawing its ends in.
pub fn stretch(edit cloth: Cloth, is_shortened: [Bool]) {
  for hem in hems {
    from = cloth.pins.first_where(pin => pin.link == hem.from) else continue
    to = cloth.pins.first_where(pin => pin.link == hem.to) else continue
    if cloth.weave.joints[hem.first..hem.last].any(joint => joint is not :whole) { continue }

    line = (to.at - from.at).normalize_or_zero()
    for link in hem.first..=hem.last {
      place = from.at.mix(to.at, F32(link - hem.first) / F32(hem.last - hem.first))
      reach = if is_shortened[loom.thread_across(link)] { laced_reach } else { firm_reach }
      edit bead = cloth.beads[link]
      offset = place - bead.at - bead.velocity * 2
      bead.velocity += space.at_most(offset - line * line.dot(offset), reach) * hem_stiffness
    }
  }
}
