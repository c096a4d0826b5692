// The helpers for these tests are in ../sea.tests.
import shading { vec2 }

test "lifting the hand changes the silk after a tap, and never after a straight drag from anywhere" {
  (tool, to) = each((Tool.pin, corners[2]), (Tool.shears, vec2(0, 0)))
  from = each(to, to + vec2(-3, 0), vec2(0, -50), vec2(-30, 10))
  steps = each(1, 3, 40)
  var sea = flat_sea()

  // A press can also outlast a mending, which ignores it.
  if from != to and each(false, true) { sea.mend() }
  for step, at in line(from, to, steps) {
    if step == steps { sea.mending = none }
    sea.follow(Hand { tool, at, is_pressed: true })
  }

  held = sea.cloth
  sea.follow(Hand { tool, at: to })
  expect (sea.cloth != held) == (from == to)
}

test "a press of Pins that drifts exactly a thread and a half is still a tap" {
  var sea = new_sea(0)
  (drift, pins_left) = each((F32(1.25), 3), (F32(1.5), 3), (F32(1.75), 4))
  sea.stroke(:pin, corners[0], corners[0] - vec2(drift, 0), 1)
  expect sea.cloth.pins.size == pins_left
}

test "a press of the shears that drifts exactly a thread and a half is a drag" {
  var sea = new_sea(0)
  (drift, cuts) = each((F32(1.25), 9), (F32(1.5), 2), (F32(1.75), 2))
  sea.stroke(:shears, vec2(0, 0), vec2(-drift, 0), 1)
  expect sea.cloth.weave.joints.count(joint => joint == :cut) == cuts
}

test "a press of the needle that drifts exactly a thread and a half is a drag" {
  var sea = new_sea(0)
  sea.sew_across(0)
  sewn = sea.stitches()
  (drift, is_tap) = each((F32(1.25), true), (F32(1.5), false), (F32(1.75), false))
  sea.stroke(:needle, vec2(0, 0), vec2(-drift, 0), 1)
  expect sewn.size == 25 and sea.stitches() == (if is_tap { [] } else { sewn })
}

test "an interrupted press leaves the silk as if untouched, but an interrupted drag leaves its pin" {
  set_time_limit(5m)
  var sea = new_sea(0.6), untouched = new_sea(0.6)
  (from, drift) = (each(vec2(0, 0), corners[0]), each(F32(0), 1.4, 1.6))
  sea.drag(:pin, from, from - vec2(drift, 0), steps: 10)
  untouched.blow(11)
  sea.follow(each(none, some(Hand { tool: :gust, at: from, is_pressed: true })))
  sea.follow(Hand { tool: :pin, at: from })
  expect (sea.cloth == untouched.cloth) == (drift < 1.5)
  expect sea.cloth.pins.size == (if drift > 1.5 and from == vec2(0, 0) { 5 } else { 4 })
}

test "a still press that Pins takes over isn't a tap" {
  var sea = flat_sea()
  at = each(vec2(0, 0), corners[0])
  for tool in [Tool.gust, Tool.pin] { sea.follow(Hand { tool, at, is_pressed: true }) }
  sea.follow(Hand { tool: :pin, at })
  expect sea.cloth == Cloth()
}

test "no tool harms the new sheet while it's being woven" {
  var sea = new_sea(0.6)
  tool = each(Tool.hook, Tool.shears, Tool.pin, Tool.needle)
  sea.drag(tool, vec2(0, 0), vec2(0, 0), steps: 1)
  sea.mend()
  sea.drag(tool, vec2(0, 0), vec2(60, -30), steps: 200)
  sea.blow(15)
  expect sea.mending is none and sea.cloth.pins.size == 4
  expect sea.census() == whole_with(0)
}
