// The helpers for these tests are in ../sea.tests.
import shading { vec2 }
import ../rules/loom { Grain }

test "hooking one warp puckers its whole line and no other, and the pucker stays" {
  var sea = new_sea(0.6)
  sea.drag(:hook, vec2(-15, 5), vec2(-15, -18), steps: 120)
  row = loom.row_of(sea.hooked())
  sea.blow(120)
  expect sea.cloth.snag is none and sea.census().pieces == 235
  expect sea.gathers_in_row(row) > 140 and sea.gathers_in_row(row + 1) < 5

  pleats = links_where(link => sea.cloth.beads[link].pleat > 0.5)
  expect spread(pleats.map(link => Int(loom.column_of(link)))) > 145
}

test "a pucker ends at the cloth that a pin binds, and otherwise reaches both hems" {
  set_time_limit(5m)
  var sea = new_sea(0)
  is_pinned = each(true, false)
  if is_pinned { sea.tap(:pin, sea.seen_at(loom.link_at(:warp, 100, 44))) }
  sea.blow(30)
  at = sea.seen_at(loom.link_at(:warp, 64, 44))
  sea.stroke(:hook, at, at - vec2(0, 15), 90)
  sea.blow(60)

  pleats = links_where(link => sea.cloth.beads[link].pleat != 0)
  columns = pleats.map(link => Int(loom.column_of(link))).sorted()
  [left, .., right] = columns else panic("nothing is puckered")
  expect left <= 2 and (if is_pinned { 93 <= right <= 97 } else { right >= 157 })
  expect sea.census().pieces == 235
}

test "a sideways pull catches a weft, and snaps it if it goes too far" {
  var sea = new_sea(0.3)
  distance: F32 = each(8, 35)
  sea.drag(:hook, vec2(10, 0), vec2(10 + distance, 0), steps: 120)
  expect loom.thread_of(sea.hooked()) - loom.rows is 88..=91
  expect sea.snapped(:weft).is_empty() == (distance == 8)
  expect sea.snapped(:weft).all(link => loom.thread_of(link) == loom.thread_of(sea.hooked()))
}

// The referee measures each joint as it snaps.
test "a yank of the hook snaps a warp or a weft by stretching it" {
  set_time_limit(5m)
  var sea = new_sea(0.3)
  (grain, to) = each((Grain.warp, vec2(10, -55)), (Grain.weft, vec2(55, 0)))
  sea.drag(:hook, vec2(10, 0), to, steps: 180)
  expect not sea.snapped(grain).is_empty()
}

// The referee measures each joint as it snaps.
test "a thread in a flying scrap snaps when it's stretched, and not before" {
  set_time_limit(5m)
  var sea = new_sea(1)
  for corner in corners { sea.tap(:pin, corner) }
  sea.blow(60)
  expect sea.snaps() == 0 and sea.census().flying == 24_000

  sea.drag(:hook, sea.seen_at(loom.link_at(:warp, 80, 37)), vec2(90, 20), steps: 120)
  expect sea.snaps() > 0 and sea.census().flying == 24_000
}
