// Where a thread has been drawn through the weave, its crossings are crowded onto less of it, and
// the cloth beside it has to buckle. Beads on springs are too limp to buckle, so this ruffles them
// by as much as the thread has gathered.
import shading { abs, sin, smoothstep }
import ../rules/loom { Column, Grain, Row, columns, crossing_at, rows }
import ./cloth { Cloth }

// A pucker reaches this many threads to each side.
const reach = 6
const ruffling: F32 = 0.016

pub fn ruffle_gathered_threads(edit cloth: Cloth) {
  for edit bead in cloth.beads { bead.pleat = 0 }
  for row in 1..rows - 1 {
    for column in 1..columns - 1 {
      for grain in Grain.all {
        depth = smoothstep(0.008, 0.07, gather(cloth, grain, column, row))
        if depth > 0 { ruffle_beside(edit cloth, grain, column, row, depth) }
      }
    }
  }

  for edit bead in cloth.beads { bead.push.z += bead.pleat * ruffling }
}

// How much less than one link of a thread there is between this crossing and the next.
pub fn gather(cloth: Cloth, grain: Grain, column: Column, row: Row) -> F32 {
  id = crossing_at(column, row)
  next = if grain == :warp { crossing_at(column + 1, row) } else { crossing_at(column, row + 1) }
  (here, there) = (cloth.weave.crossings[id], cloth.weave.crossings[next])
  (slip, next_slip) = (cloth.slips[id].along(grain), cloth.slips[next].along(grain))
  if slip == 0 or next_slip == 0 or not here.is_tied or not there.is_tied { return 0 }
  1 - (F32(there.link(grain) - here.link(grain)) + next_slip - slip)
}

// The pleats slant away from the thread on both sides, like a feather's barbs.
fn ruffle_beside(edit cloth: Cloth, grain: Grain, column: Column, row: Row, depth: F32) {
  along = F32(if grain == :warp { column } else { row })
  for offset in -reach..=reach {
    beside_column = Column.of(if grain == :warp { column } else { column + offset }) else continue
    beside_row = Row.of(if grain == :warp { row + offset } else { row }) else continue
    crossing = cloth.weave.crossings[crossing_at(beside_column, beside_row)]
    if not crossing.is_tied or cloth.weave.is_flying[crossing.warp] { continue }

    distance = abs(F32(offset))
    pleat = sin(along * 1.3 + sin(along * 0.37) + distance * 0.4)
      * smoothstep(F32(reach + 1), 0, distance)
    cloth.beads[crossing.warp].pleat = pleat * depth
    cloth.beads[crossing.weft].pleat = pleat * depth
  }
}
