// Finds the way about cloth that's still woven, from crossing to crossing. A needle can't hold in
// anything else, such as a fringe or a loose thread.
import shading { Vec2, Vec3, vec2 }
import ../rules/loom { Column, CrossingId, Grain, LinkId, Row, column_of_crossing, row_of_crossing }
import ../rules/weave { Way, Weave }
import ./cloth { Cloth }

// Even a gale leaves no more links than this between woven cloth and a loose end.
const deepest_fringe = 8

// The crossing that was woven this many columns and rows from another, unless that's off the sheet.
pub fn offset(id: CrossingId, across: Int, down: Int) -> CrossingId? {
  (column, row) = (column_of_crossing(id) + across, row_of_crossing(id) + down)
  loom.crossing_at(try Column.of(column), try Row.of(row))
}

// How many columns and rows it is from one crossing to another.
inline fn columns_and_rows(from: CrossingId, to: CrossingId) -> (Int, Int) {
  (column_of_crossing(to) - column_of_crossing(from), row_of_crossing(to) - row_of_crossing(from))
}

fn next_to(id: CrossingId, grain: Grain, way: Way) -> CrossingId? {
  step = if way == :forward { 1 } else { -1 }
  if grain == :warp { offset(id, step, 0) } else { offset(id, 0, step) }
}

// The next crossing along a thread, if it's tied and the thread is whole as far as that.
pub fn neighbor(weave: Weave, id: CrossingId, grain: Grain, way: Way) -> CrossingId? {
  next = try next_to(id, grain, way)
  if not weave.crossings[next].is_tied { return none }
  (here, there) = (weave.crossings[id].link(grain), weave.crossings[next].link(grain))
  for link in min(here, there)..max(here, there) {
    if weave.joints[link] is not :whole { return none }
  }

  next
}

// Whether a crossing has cloth on every side where the loom gave it some.
pub fn is_woven(weave: Weave, id: CrossingId) -> Bool {
  weave.crossings[id].is_tied and Grain.all.all(grain => Way.all.all(way => {
    next_to(id, grain, way) is none or neighbor(weave, id, grain, way) is not none
  }))
}

// Where a crossing is on the stage.
pub fn place_of(cloth: Cloth, id: CrossingId) -> Vec3 {
  cloth.beads[cloth.weave.crossings[id].warp].at
}

// How far it is from one crossing to another when the sheet is spread out flat.
pub fn span(from: CrossingId, to: CrossingId) -> Vec2 {
  (columns, rows) = columns_and_rows(from, to)
  vec2(F32(columns), F32(rows))
}

// How many threads a straight line between two crossings meets, in the grain that has more.
pub fn threads_between(from: CrossingId, to: CrossingId) -> Int {
  (columns, rows) = columns_and_rows(from, to)
  max(columns.abs(), rows.abs())
}

// The crossing that's this many steps along a straight line, which has one for each thread.
pub fn on_line(from: CrossingId, to: CrossingId, step: Int) -> CrossingId {
  steps = max(threads_between(from, to), 1)
  (columns, rows) = columns_and_rows(from, to)
  across = (2 * step * columns + steps).floor_div(2 * steps)
  down = (2 * step * rows + steps).floor_div(2 * steps)
  offset(from, across, down) else panic("the step is beyond the line's end")
}

// Whether there's woven cloth all along the line from one crossing to another.
pub fn is_unbroken(weave: Weave, from: CrossingId, to: CrossingId) -> Bool {
  for step in 0..=threads_between(from, to) {
    if not is_woven(weave, on_line(from, to, step)) { return false }
  }

  true
}

// A crossing's place, and the tips of any fringe that stands out from it.
pub fn place_and_tips(cloth: Cloth, id: CrossingId) -> List<Vec3> {
  var places: List<Vec3> = [place_of(cloth, id)]
  for grain in Grain.all {
    for way in Way.all {
      tip = end_nearby(cloth.weave, cloth.weave.crossings[id].link(grain), way) else continue
      places.push(cloth.beads[tip].at)
    }
  }

  places
}

fn end_nearby(weave: Weave, from: LinkId, way: Way) -> LinkId? {
  var link = from
  for _ in 0..=deepest_fringe { link = weave.neighbor(link, way) else return link }
  none
}
