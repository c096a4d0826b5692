// The helpers for these tests are in ../sea.tests.
import math { tau }
import random
import shading { vec2 }
import ../rules/loom

// --- Putting pins in, and pulling them out ---

test "a pin in the middle holds the silk still there, without tearing it" {
  var sea = new_sea(0.6)
  at = each(vec2(10, 4), vec2(-30, -6))
  sea.tap(:pin, at)
  pinned_at = sea.seen_at(sea.cloth.pins[4].link)
  expect (pinned_at - at).length() < 1

  sea.blow(300)
  expect sea.seen_at(sea.cloth.pins[4].link) == pinned_at and sea.census().pieces == 235
}

test "18 pins hold whole silk through a gale without tearing it, and Mend takes them out" {
  set_time_limit(5m)
  var sea = new_sea(1)
  for y in [F32(-12), 0, 12] {
    for x in [F32(-55), -33, -11, 11, 33, 55] { sea.tap(:pin, vec2(x, y)) }
  }

  sea.blow(1200)
  expect sea.cloth.pins.size == 22 and sea.census().pieces == 235

  sea.mend()
  expect sea.snapshot().pins.size == 4
}

test "a drag from the sky puts in a pin where it meets the silk" {
  var sea = flat_sea()
  sea.stroke(:pin, vec2(0, -50), vec2(0, -20), 30)
  expect sea.cloth.pins.size == 5 and loom.row_of(sea.cloth.pins[4].link) < 3
}

test "a drag from the sky that ends at a pin doesn't pull it out" {
  var sea = new_sea(0.3)
  sea.stroke(:pin, vec2(40, -50), vec2(77, -32), 60)
  expect sea.cloth.pins.size == 4
}

test "a tap on the head of a pin pulls out that one, and not its neighbor" {
  var sea = new_sea(0.3)
  sea.tap(:pin, vec2(0, 0))
  sea.drag(:pin, vec2(7, 0), vec2(4, 0))
  sea.blow(60)
  [.., neighbor, tapped] = sea.cloth.pins else panic("it has six pins")
  sea.tap(:pin, in_picture(tapped.at) - vec2(0, 4))
  expect sea.cloth.pins[4..].map(pin => pin.link) == [neighbor.link]
}

test "a corner that's unpinned goes slack, and can be pinned out again" {
  var sea = new_sea(0.3)
  sea.tap(:pin, corners[0])
  sea.blow(180)
  expect (sea.seen_at(front_right) - corners[0]).length() > 6

  slack = sea.seen_at(front_right)
  sea.drag(:pin, slack + vec2(2, 2), corners[0], steps: 60)
  sea.blow(60)
  expect (sea.seen_at(front_right) - corners[0]).length() < 0.1 and sea.census().pieces == 235
}

test "the sheet flies when its last pin is pulled, and not before" {
  var sea = new_sea(0.3)
  for corner in corners[..3] { sea.tap(:pin, corner) }
  expect sea.census().flying == 0
  sea.tap(:pin, corners[3])
  expect sea.census().flying == 24_000
}

// --- Dragging a pin ---

test "a corner follows its pin, and takes the hem with it" {
  var sea = new_sea(0.3)
  sea.drag(:pin, corners[0], vec2(65, 5))
  sea.blow(120)
  expect (sea.seen_at(front_right) - vec2(65, 5)).length() < 0.1
  expect 10 < sea.seen_at(loom.link_at(:warp, 80, 74)).y < 20
  expect sea.cloth.pins.size == 4 and sea.census().pieces == 235
}

test "a corner's pin that's dragged off the stage stops in sight, and tears nothing" {
  set_time_limit(5m)
  var sea = new_sea(0)
  sea.stroke(:pin, corners[0], vec2(91, 44), 60)
  sea.blow(240)
  expect (sea.seen_at(front_right) - vec2(86, 32)).length() < 0.1 and sea.census().pieces == 235
}

test "a pin in taut silk hangs back from a hand that's near, and one that's far yanks it" {
  set_time_limit(5m)
  var sea = new_sea(0.3)
  sea.tap(:pin, vec2(0, 0))
  sea.blow(30)
  to = vec2(each(10, 25), 0)
  sea.stroke(:pin, vec2(0, 0), to, 60)
  sea.blow(240)
  (at, threads) = (sea.snapshot().pins[4], sea.census().pieces)
  if to.x == 10 {
    expect 2 < at.x < 5 and threads == 235
  } else {
    expect (at - to).length() < 0.1 and threads > 300
  }
}

// The referee measures each joint as it snaps.
test "a dragged pin snaps threads by stretching them, from a corner or from the middle" {
  set_time_limit(5m)
  var sea = new_sea(0.3)
  (from, to) = each((corners[2], vec2(86, -56)), (vec2(0, 0), vec2(60, 0)))
  sea.drag(:pin, from, to, steps: 120)
  expect sea.snaps() > 0
}

// --- The cloth that a pin keeps ---

test "a scrap with a pin in it is cut out, and flies once that's pulled" {
  set_time_limit(5m)
  var sea = flat_sea()
  sea.tap(:pin, vec2(10, 0))
  path = oval(nearly)
  sea.trace_out(path)
  expect not sea.lift_shears(path[45]).is_empty()
  sea.blow(1)
  expect not sea.cloth.weave.is_flying[oval_center]
  sea.tap(:pin, vec2(10, 0))
  sea.expect_the_oval_flies()
}

test "a pin keeps the scrap that's cut out round it in the waves, until it's pulled" {
  set_time_limit(5m)
  var sea = pinned_in_the_oval(each(0.0, 0.3, 0.6), each(0, 80, 160))
  path = oval(nearly)
  sea.cut_along(path)
  _ = sea.lift_shears(path[45])
  sea.blow(300)
  scrap = sea.on_last_pin()
  expect 600 <= scrap.size < 1800 and not scrap.any(link => sea.cloth.weave.is_flying[link])

  sea.tap(:pin, vec2(10, 0))
  expect scrap.all(link => sea.cloth.weave.is_flying[link])
}

test "with a pin in, a step that skips the search for sewn scraps ends as one that makes it" {
  set_time_limit(5m)
  var sea = pinned_in_the_oval(0.3, 0)
  path = oval(nearly)
  hands = path.map(at => some(Hand { tool: :shears, at, is_pressed: true }))
    + [some(Hand { tool: :shears, at: path[45] }), none, none]
    + [true, false].map(is_pressed => some(Hand { tool: :pin, at: vec2(10, 0), is_pressed }))
    + [none, none]

  var searching = Sea { cloth: sea.cloth, air: sea.air }
  for hand in hands {
    sea.judged_step(0.3, hand)
    searching.follow(hand)
    searching.cloth.step(sea.air, is_untouched: false)
    expect searching.cloth == sea.cloth
  }

  expect sea.cloth.weave.is_flying[oval_center]
}

test "a pin stays in the sheet, and in its place, when that's cut 14 threads away" {
  set_time_limit(5m)
  var sea = pinned_in_the_oval(each(0.0, 0.3, 0.6), each(0, 120))
  sea.stroke(:shears, vec2(24, -10), vec2(24, 10), 20)
  sea.blow(300)
  expect sea.on_last_pin().has(front_right)
  sea.expect_cloth_round_last_pin()
  expect (sea.snapshot().pins[4] - vec2(10, 0)).length() < 2
}

// These are the ways of throwing a load on a pin, short of yanking it or cutting right up to it.
type Upset = slit_across | slit_along | small_loop | corners_unpinned | gust | nudge

test "a standing pin keeps the cloth round it, wherever it is and whatever pulls on the silk" {
  set_time_limit(5m)
  upset = each(Upset.all)
  var dice = random.new(Int(upset) * 10 + each(0, 1))
  var sea = sea_after(dice.below(200), between(edit dice, 0.3, 0.6))
  sea.tap(:pin, vec2(between(edit dice, -50, 50), between(edit dice, -8, 8)))
  sea.blow(30)
  at = sea.snapshot().pins[4]
  aside = between(edit dice, 8, 14) * (if dice.below(2) == 0 { 1 } else { -1 })
  match upset {
    :slit_across => sea.stroke(:shears, vec2(at.x + aside, -34), vec2(at.x + aside, 34), 30)
    :slit_along => sea.stroke(:shears, vec2(-85, at.y + aside), vec2(85, at.y + aside), 30)
    :small_loop => sea.cut_loop(oval(1, center: Vec2.zero()).map(point => at + point * 0.7), 8)
    :corners_unpinned => for corner in corners { sea.tap(:pin, corner) }
    :gust => sea.stroke(:gust, at + vec2(aside, 0), at, 120)
    :nudge => sea.stroke(:pin, at, at + shading.direction(between(edit dice, 0, tau)) * 6, 40)
  }

  sea.blow(240)
  sea.expect_cloth_round_last_pin()
  expect sea.on_last_pin().size > 200

  // Nor does the pin itself tear whole silk, even as it's pulled out.
  if upset is :corners_unpinned | :gust | :nudge {
    sea.tap(:pin, sea.snapshot().pins.last() else panic("there's no pin"))
    sea.blow(60)
    expect sea.cloth.pins.size is 0 | 4 and sea.census().pieces == 235
  }
}
