// The helpers for these tests are in ../sea.tests.
import random
import shading { vec2 }
import ../rules/loom { Grain }

// --- What the blades cut ---

test "the shears cut only the threads that they cross" {
  var sea = new_sea(0)
  sea.drag(:shears, vec2(20, 0), vec2(23, 0), steps: 1)
  sea.blow(120)
  expect 3 <= sea.census().pieces - 235 <= 5
  for link, joint in sea.cloth.weave.joints {
    if joint == :cut {
      expect 97 <= loom.column_of(link) <= 104 and 33 <= loom.row_of(link) <= 40
    }
  }
}

test "shears that cross the sheet cut every thread, at their blades, however both are moving" {
  set_time_limit(5m)
  var dice = random.new(each(0..10)), sea = flat_sea()
  (grain, side, threads) = each((Grain.warp, vec2(0, 40), 75), (Grain.weft, vec2(95, 0), 160))
  from = side * (if dice.below(2) == 0 { 1 } else { -1 }) + between(edit dice, -8, 8)
  (steps, heave) = (3 + dice.below(20).pow(2), between(edit dice, 0, 2.5))
  for step in 0..=steps {
    for link, edit bead in sea.cloth.beads {
      home = space.home_of(link)
      wave = shading.sin(F32(step) * 0.06 + home.x * 0.1 + home.y * 0.2)
      bead.at = home + shading.vec3(0.5, 0, 1) * (wave * heave)
    }

    (at, joints) = (from.mix(-from, F32(step) / F32(steps)), sea.cloth.weave.joints)
    sea.follow(Hand { tool: :shears, at, is_pressed: true })
    for link in links_where(link => sea.cloth.weave.joints[link] != joints[link]) {
      expect (sea.seen_at(link) - at).length() < from.length() * 2 / F32(steps) + 4
    }
  }

  cut = links_where(link => loom.grain_of(link) == grain and sea.cloth.weave.joints[link] == :cut)
  expect Set.of(cut.map(loom.thread_of)).size == threads
}

test "a patch that's cut all round flies off, still woven and spread out" {
  var sea = new_sea(0)
  sea.cut_along(brisk_loop(vec2(0, 0), vec2(14, 10), 26))
  sea.blow(240)
  middle = loom.link_at(:warp, 80, 37)
  expect sea.cloth.weave.is_flying[middle] and sea.cloth.beads[middle].bareness == 0
  expect sea.seen_at(middle).y < -22
  expect sea.seen_at(middle + 6).x - sea.seen_at(middle - 6).x > 6
}

test "a patch that's cut round slowly flies off too" {
  set_time_limit(5m)
  var sea = new_sea(0.3)
  angles = List.filled_by(301, step => F32(step) / 300 * 7)
  sea.cut_along(angles.map(angle => on_oval(vec2(20, 0), angle)))
  sea.blow(60)
  expect sea.flying().count(link => sea.cloth.beads[link].bareness == 0) > 200
}

// --- What counts as a loop ---

test "a loop goes more than 10 threads from its start, and lifts within 8, as they're seen" {
  set_time_limit(5m)
  (furthest, gap, is_loop) = each(
    (F32(10), F32(4), false),
    (F32(10.25), F32(4), true),
    (F32(20), F32(8), true),
    (F32(20), F32(8.25), false),
  )

  (out, side) = each((vec2(1, 0), vec2(0, 1)), (vec2(0, -1), vec2(1, 0)))
  (start, end) = (vec2(0.25, 0.25), vec2(0.25, 0.25) + side * gap)
  var sea = flat_sea()
  sea.trace_out([start, start + out * furthest])

  // What counts is where the hand lifts, which needn't be where it was last seen pressed.
  sea.trace_out([end + side * each(0, 4)])
  expect sea.lift_shears(end).is_empty() != is_loop
}

test "six threads out and back isn't a loop, and the lift cuts nothing" {
  set_time_limit(5m)
  var sea = new_sea(0)
  sea.drag(:shears, vec2(0, 0), vec2(6, 0))
  sea.drag(:shears, vec2(6, 0), vec2(0, 0))
  expect sea.lift_shears(vec2(0, 0)) == []
}

test "three quarters of an oval leaves its middle in the sheet" {
  set_time_limit(5m)
  var sea = new_sea(0)
  sea.cut_along(oval(0.75))
  expect sea.lift_shears(vec2(10, -10)) == []
  sea.blow(300)
  expect not sea.cloth.weave.is_flying[oval_center]
}

test "a loop isn't finished if it's broken off, or if the tool changes partway" {
  set_time_limit(5m)
  var sea = new_sea(0)
  path = oval(nearly)
  fan = Hand { tool: :gust, at: path[45], is_pressed: true }
  shears = Hand { ..fan, tool: :shears }
  (before, after): (List<Hand?>, List<Hand?>) = each(
    ([], [none, Hand { ..shears, is_pressed: false }]),
    ([], [fan, Hand { ..fan, is_pressed: false }]),
    ([], [fan, shears, Hand { ..shears, is_pressed: false }]),
    ([Hand { ..fan, at: path[0] }], [Hand { ..shears, is_pressed: false }]),
  )

  for hand in before { sea.follow(hand) }
  sea.cut_along(path)
  held = sea.cloth
  for hand in after { sea.follow(hand) }
  expect sea.cloth == held and not sea.cloth.weave.is_flying[oval_center]
}

// --- What a loop frees ---

test "an oval that ends where it began frees its scrap, at any moment of the waves" {
  set_time_limit(5m)
  var sea = sea_after(each(0..12) * 25, 0)
  sea.cut_loop(oval(1), 4)
  sea.expect_the_oval_flies()
}

test "an oval that ends five threads short frees its scrap, in a wind, slowly and either way" {
  set_time_limit(5m)
  var sea = new_sea(each(0.0, 0.3, 0.6))
  path = oval(each(nearly, -nearly), steps: each(45, 120))
  expect ((path[path.size - 1] - path[0]).length() - 5).abs() < 0.1
  sea.cut_loop(path, 8)
  sea.expect_the_oval_flies()
}

test "a loop is closed in the silk, however far the waves move it while the hand rests" {
  set_time_limit(5m)
  var sea = new_sea(0.6)
  (path, (before, after)) = (oval(nearly), each((100, 0), (0, 60)))
  sea.cut_loop(List.filled(before, path[0]) + path + List.filled(after, path[45]), 12)
  sea.expect_the_oval_flies()
}

test "a square of the arrows' strides frees its middle, at any pace" {
  set_time_limit(5m)
  var sea = sea_after(each(0, 160), 0), path: List<Vec2> = [Vec2.zero()]
  pause = each(1, 6, 20)
  for (stride, times) in [(vec2(2, 0), 10), (vec2(0, 2), 7), (vec2(-2, 0), 10), (vec2(0, -2), 5)] {
    for _ in 0..times { path += List.filled(pause, path[path.size - 1] + stride) }
  }

  sea.cut_loop(path, 8)
  sea.blow(30)
  middle = loom.link_at(:warp, 90, 47)
  expect sea.cloth.weave.is_flying[middle] and sea.cloth.beads[middle].bareness == 0
}

test "a figure of eight, or two laps of a spiral, frees all that it goes round" {
  set_time_limit(5m)
  eight: List<Vec2> = [
    vec2(12, 7), vec2(20, 0), vec2(12, -7), vec2(-20, 10), vec2(-20, -10), vec2(6, 4),
  ]
  lap = oval(1, center: vec2(0, 0))
  spiral = List.filled_by(91, step => lap[step % 45] * (1.5 - F32(step) / 180))
  path = each(eight, spiral)
  var sea = flat_sea()
  sea.trace_out(path)
  expect not sea.lift_shears(path[path.size - 1]).is_empty()
  sea.blow(1)
  expect [68, 91].all(column => sea.cloth.weave.is_flying[loom.link_at(:warp, column, 37)])
}

test "a loop cuts a seam that runs through its gap, and the scrap keeps its own stitches" {
  set_time_limit(5m)
  var sea = sea_after(each(0, 100, 200), 0)
  sea.sew([vec2(-85, -2.4), vec2(85, -2.4)])
  sewn = sea.stitches()
  sea.cut_loop(oval(nearly), 4)
  sea.expect_the_oval_flies()

  // The oval reaches from column 75.5 to 103.5, and the seam crosses it once on each side.
  (left, is_flying) = (sea.stitches(), sea.cloth.weave.is_flying)
  expect sea.census().on_spool == 500 - sewn.size + 2
  for stitch in sewn {
    (from, to) = (loom.column_of(stitch.from), loom.column_of(stitch.to))
    expect left.has(stitch) == (is_flying[stitch.from] == is_flying[stitch.to])
    if from >= 79 and to <= 100 { expect is_flying[stitch.from] and is_flying[stitch.to] }
    if to < 74 or from > 105 {
      expect not is_flying[stitch.from] and not is_flying[stitch.to]
    }
  }
}

test "a loose thread that runs through a loop's gap is cut there, and doesn't hold the scrap" {
  set_time_limit(5m)
  var sea = frayed_sea()

  // This goes round the slit's left end, which is 45 threads from the gap.
  sea.trace_out([
    vec2(-15, 2), vec2(-15, 9), vec2(-70, 9), vec2(-70, -9), vec2(-15, -9), vec2(-15, -2),
  ])
  expect sea.lift_shears(vec2(-15, -2)).filter(link => loom.thread_of(link) == 37)
    == [loom.link_at(:warp, 64, 37)]
  sea.blow(1)
  expect sea.cloth.weave.is_flying[loom.link_at(:warp, 15, 37)]
}

test "a loop that's drawn on flying silk cuts a scrap out of it" {
  set_time_limit(5m)
  var sea = new_sea(0.3)
  for corner in corners { sea.tap(:pin, corner) }
  sea.blow(each(0, 30))
  sea.cut_loop(oval(nearly, steps: 20, center: sea.seen_at(oval_center)), 8)

  // If it's a piece of its own, a pin in it holds nothing else.
  sea.cloth.weave.release_scraps([oval_center])
  expect 800 <= sea.census().in_sheet < 3000
}

// --- What finishing a loop spares ---

test "in still silk, finishing a loop cuts just what the blades would on their way back" {
  set_time_limit(5m)
  var dice = random.new(each(0..6)), finished = flat_sea(), by_hand = flat_sea()

  // Some of these loops cross a hem.
  center = vec2(between(edit dice, -80, 80), between(edit dice, -25, 25))
  path = oval(each(nearly, -nearly), steps: 5 + dice.below(20), center: center)
  finished.trace_out(path)
  _ = finished.lift_shears(path[path.size - 1])
  by_hand.trace_out(path + [path[0]])
  expect finished.cloth == by_hand.cloth
}

test "finishing a loop follows the start of its cut for up to 20 threads, and no further" {
  set_time_limit(5m)
  var sea = flat_sea()
  sea.trace_out([vec2(0, 0.3), vec2(-12, 0.3), vec2(-12, -7), vec2(0, -7)])

  // A joint is seen at the link to its left.
  (drift, expected) = each((F32(15), F32(13.5)), (F32(40), F32(19.5)))
  for edit bead in sea.cloth.beads { bead.at.x += drift }
  furthest = sea.lift_shears(vec2(0, -7)).map(link => sea.seen_at(link).x).max() else 0
  expect furthest == expected
}

test "a loose thread that streams past the start of a loop isn't cut by finishing it" {
  set_time_limit(5m)
  var sea = frayed_sea()
  sea.cloth.weave.cut(loom.link_at(:warp, 60, 37))
  tail = links_where(link => loom.thread_of(link) == 37 and 20 <= loom.column_of(link) <= 60)
  expect sea.loop_as_they_pass(tail, 26) == []
}

test "finishing a slow loop spares the threads that have streamed out of its own tear" {
  set_time_limit(5m)
  var sea = sea_after(each(62, 155, 248), each(0.0, 0.3))
  sea.cut_loop(oval(nearly, steps: 120), 7)
  sea.expect_the_oval_flies()
}

test "a scrap that flies past a loop isn't cut by finishing it, even if the loop began on it" {
  set_time_limit(5m)
  var (sea, patch) = sea_with_patch(vec2(-38, each(4, -12)))
  expect sea.loop_as_they_pass(patch, 27) == []
}

test "a scrap that has flown before the hand lifts is left whole" {
  set_time_limit(5m)
  var sea = new_sea(0)
  path = oval(1.08)
  sea.cut_along(path + List.filled(each(20, 60, 150), path[45]))
  expect sea.cloth.weave.is_flying[oval_center]
  expect not sea.lift_shears(path[45]).any(link => sea.cloth.weave.is_flying[link])
}
