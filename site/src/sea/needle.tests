// The helpers for these tests are in ../sea.tests.
import random
import shading { vec2 }
import ../rules/loom
import ../rules/weave { stitch_strength }
import ../silk/pins { Pin }

// --- Sewing whole silk ---

test "a seam from hem to hem takes 20 to 35 stitches at any pace, and a gale then does no harm" {
  set_time_limit(5m)
  var sea = new_sea(0.6)
  sea.sew_across(10, steps: each(12, 300))
  sewn = sea.stitches()
  expect 20 <= sewn.size <= 35
  expect sewn.all(stitch => 87 <= loom.column_of(stitch.to) <= 92)
  expect spread(sewn.map(stitch => Int(loom.row_of(stitch.to)))) > 68

  for _ in 0..1200 { sea.judged_step(1, none) }
  expect sea.stitches() == sewn and sea.census() == whole_with(sewn.size)
}

test "a seam has about one stitch to three threads, however the waves move under the needle" {
  set_time_limit(5m)
  (from, to, threads) = each((vec2(-60, 0), vec2(60, 0), 120), (vec2(-30, -34), vec2(-30, 34), 75))
  var sea = new_sea(each(0.0, 1.0))
  steps = each(1, 40, 600)
  for at in line(from, to, steps) {
    sea.step(sea.air.strength, Hand { tool: :needle, at, is_pressed: true })
  }

  expect threads * 10 / 36 <= sea.census().sewn <= threads * 10 / 24
}

test "a needle sews nothing in the sky, or while it's held still on the waves" {
  set_time_limit(5m)
  var sea = new_sea(0.6)
  sea.sew([vec2(-70, -50), vec2(70, -45)])
  sea.sew([vec2(0, 0), vec2(0, 0)], steps: 120)
  expect sea.census() == whole_with(0)
}

test "a needle that strays over a hem and comes back doesn't gather the silk" {
  set_time_limit(5m)
  var sea = new_sea(0)
  width: F32 = each(20, 40)
  sea.sew([vec2(0, 15), vec2(0, 35), vec2(width, 35), vec2(width, 15)], steps: 4)
  long = sea.stitches()
    .filter(stitch => (sea.seen_at(stitch.to) - sea.seen_at(stitch.from)).length() > 6)
  expect long.size == (if width == 20 { 1 } else { 0 }) and sea.census().sewn < 14

  sea.blow(240)
  expect sea.seen_at(loom.link_at(:warp, 100, 74)).x - sea.seen_at(loom.link_at(:warp, 80, 74)).x
    > 19.5
}

test "a whole spool of seams doesn't harm whole silk in a gale" {
  set_time_limit(5m)
  var dice = random.new(11), sea = new_sea(1)
  while sea.census().on_spool > 0 {
    sea.sew(
      [anywhere(edit dice), anywhere(edit dice), anywhere(edit dice)],
      steps: 1 + dice.below(20),
    )
  }

  sea.blow(600)
  expect sea.census() == whole_with(500)
}

test "a seam along a pucker of either grain snaps nothing" {
  set_time_limit(5m)
  var sea = sea_after(240, each(0.0, 0.3, 0.6))
  (hooked_at, drawn_to, from, to) = each(
    (vec2(-15, 5), vec2(-15, -15), vec2(-70, 5), vec2(70, 5)),
    (vec2(-15, 5), vec2(-15, -10), vec2(-70, 5), vec2(70, 5)),
    (vec2(10, 0), vec2(20, 0), vec2(10, -24), vec2(10, 24)),
  )

  sea.stroke(:hook, hooked_at, drawn_to, 90)
  sea.blow(120)
  expect sea.cloth.beads.count(bead => bead.pleat > 0.5) > 100
  sea.stroke(:needle, from, to, 60)
  sewn = sea.census().sewn
  sea.blow(300)
  expect sewn > 18 and sea.census() == whole_with(sewn)
}

// Each of these leaves the silk whole, but tauter than it was woven.
type Tautening = warp_hooked | weft_hooked | corners_pulled

test "sewing snaps nothing in whole silk, however it's been puckered or stretched" {
  set_time_limit(5m)
  var dice = random.new(each(14, 15, 16))
  var sea = sea_after(dice.below(200), between(edit dice, 0, 0.6))
  at = vec2(between(edit dice, -40, 40), between(edit dice, -8, 8))
  along = match each(Tautening.all) {
    :warp_hooked => {
      sea.stroke(:hook, at, at - vec2(0, between(edit dice, 12, 28)), 120)
      vec2(1, 0)
    }
    :weft_hooked => {
      sea.stroke(:hook, at, at + vec2(between(edit dice, 6, 18), 0), 90)
      vec2(0, 1)
    }
    :corners_pulled => {
      for corner in corners[..2] {
        sea.stroke(:pin, corner, corner * vec2(1.08, between(edit dice, 1.1, 1.2)), 60)
      }

      vec2(1, 0)
    }
  }

  sea.blow(30)
  expect sea.census() == whole_with(0)

  // This wanders along the taut threads, and then all over the sheet.
  reach = along * vec2(between(edit dice, 40, 70), between(edit dice, 12, 20))
  sea.sew(List.filled_by(5, leg => at + reach * (F32(leg) / 2 - 1) + between(edit dice, -1, 1)))
  sea.sew(List.filled_by(10, _ => anywhere(edit dice)), steps: 4)
  sewn = sea.census().sewn
  sea.blow(180)
  expect sewn > 50 and sea.census() == whole_with(sewn)
}

test "stitches are drawn where their links are, and fade away in a mending" {
  set_time_limit(5m)
  var sea = new_sea(0.6)
  sea.sew([vec2(-60, 0), vec2(60, 10)])
  sea.blow(30)
  drawn = sea.snapshot().stitches
  expect drawn.map(posed => (posed.from, posed.to))
    == sea.stitches().map(stitch => (sea.seen_at(stitch.from), sea.seen_at(stitch.to)))

  sea.mend()
  expect sea.snapshot().stitches == drawn
  sea.blow(190)
  expect sea.snapshot().stitches.all(posed => posed.presence == 0)
  sea.blow(25)
  expect sea.snapshot().stitches.is_empty() and sea.census() == whole_with(0)
}

// --- What a seam holds ---

test "a seam binds a band five to seven threads wide, in which nothing slides" {
  set_time_limit(5m)
  var sea = new_sea(0.3)
  sea.sew_across(20)
  sea.drag(:hook, vec2(-15, 5), vec2(-15, -12), steps: 120)
  row = loom.row_of(sea.hooked())
  expect 5 <= sea.cloth.band.crossings.count(id => loom.row_of_crossing(id) == row) <= 7

  // The pucker ends at the seam, as it would at a hem.
  expect 80 < sea.gathers_in_row(row) < 97 and sea.census().pieces == 235
  for column in 97..160 {
    expect sea.cloth.weave.crossings[loom.crossing_at(column, row)].warp
      == loom.link_at(:warp, column, row)
  }
}

test "a tear stops between two seams" {
  set_time_limit(5m)
  sea = torn_between_seams(0.6, each(0, 70))
  (left, right) = sea.ends_of_tear()
  expect 55 <= left < 66 and 94 < right <= 104
}

test "a seam stops a tear that has run most of the sheet, even if it lies aslant" {
  set_time_limit(5m)
  var sea = new_sea(0.6)
  sea.sew([vec2(each(45, 15), -34), vec2(45, 34)])
  sea.tap(:shears, vec2(-35, 0))
  sea.blow(600)
  (left, right) = sea.ends_of_tear()
  expect left < 20 and 95 < right <= 125
}

test "a tear across the sheet stops or turns at seams that run along it" {
  set_time_limit(5m)
  var sea = new_sea(0.6)
  sea.blow(each(0, 110))
  for y in [F32(-10), 10] { sea.sew([vec2(-85, y), vec2(85, y)]) }
  (from, to) = (loom.link_at(:warp, 90, 32), loom.link_at(:warp, 90, 43))
  sea.drag(:shears, sea.seen_at(from), sea.seen_at(to), steps: 4)
  sea.blow(400)
  expect not sea.snapped(:warp).is_empty()

  holes = sea.stitches().map(stitch => stitch.to)
  for link in sea.parted(:warp) {
    beside = holes.filter(hole => (Int(loom.column_of(hole)) - loom.column_of(link)).abs() <= 3)
    expect beside.any(hole => loom.row_of(hole) < loom.row_of(link))
    expect beside.any(hole => loom.row_of(hole) > loom.row_of(link))
  }
}

// --- Taking stitches out ---

test "a tap unpicks one seam, and the tear that it was holding runs on" {
  set_time_limit(5m)
  var sea = torn_between_seams(0.3, each(0, 148))
  left_seam = sea.stitches().filter(stitch => loom.column_of(stitch.to) < 80)
  sea.tap(:needle, vec2(21, 12))
  expect sea.stitches() == left_seam and sea.census().on_spool == 500 - left_seam.size

  sea.blow(600)
  (left, right) = sea.ends_of_tear()
  expect left >= 55 and right > 130
}

test "a tap unpicks the nearest seam in reach, and only as the hand lifts from it" {
  set_time_limit(5m)
  var sea = new_sea(0)
  sea.sew_across(0)
  sea.sew_across(5)
  (x, is_lifted, unpicked) = each(
    (F32(2), true, 1),
    (F32(3), true, 2),
    (F32(-3), true, 1),
    (F32(11), true, 0),
    (F32(0), false, 0),
  )

  at = sea.seen_at(sea.stitches()[12].to) + vec2(x, 0)
  expected = sea.stitches().filter(stitch => stitch.seam != unpicked)
  sea.drag(:needle, at, at, steps: 5)
  sea.judged_step(0, if is_lifted { Hand { tool: :needle, at } } else { none })
  expect sea.stitches() == expected and sea.census() == whole_with(expected.size)
}

test "a drag that starts on a seam leaves it in, and keeps what it has sewn if it's broken off" {
  set_time_limit(5m)
  var sea = new_sea(0)
  sea.sew_across(0)
  first = sea.stitches()
  sea.drag(:needle, vec2(0, 0), vec2(31, 0), steps: 10)
  sea.judged_step(0, each(none, some(Hand { tool: :needle, at: vec2(31, 0) })))
  expect sea.stitches()[..first.size] == first and sea.census().sewn == first.size + 10
}

test "the shears cut just the stitch that they cross, and a tap unpicks both halves of its seam" {
  set_time_limit(5m)
  var sea = new_sea(0)
  sea.sew_across(0)
  sewn = sea.stitches()
  middle = sea.seen_at(sewn[12].from).mix(sea.seen_at(sewn[12].to), 0.5)
  if each(true, false) {
    sea.tap(:shears, middle)
  } else {
    sea.drag(:shears, middle - vec2(2, 0), middle + vec2(2, 0), steps: 1)
  }

  sea.blow(1)
  expect sea.stitches() == sewn[..12] + sewn[13..]

  sea.tap(:needle, vec2(0, -15))
  expect sea.census().on_spool == 500
}

test "a stitch is stronger than the silk inside the border, but two pins can pull it apart" {
  set_time_limit(5m)
  inside = spun_strengths[17..58] + spun_strengths[75 + 21..75 + 139]
  expect inside.all(strength => strength < stitch_strength)

  var sea = new_sea(0)
  sea.sew([vec2(-30, 0), vec2(10, 0)])
  sewn = sea.stitches()
  for link in [sewn[4].to, sewn[8].to] {
    sea.cloth.pins.push(Pin { link, at: sea.cloth.beads[link].at, goal: sea.cloth.beads[link].at })
  }

  sea.drag(:pin, sea.seen_at(sewn[8].to), vec2(40, 0), steps: 120)
  expect 0 < sea.census().sewn < sewn.size
}

// --- Lacing a tear ---

test "one stitch bridges a gap of up to 25 threads, from behind each fringe, and none a wider one" {
  set_time_limit(5m)
  gap: F32 = each(1, 12, 24.9, 25.5, 40)
  var sea = parted_sea(gap)
  (steps, way) = (each(1, 90), each(F32(1), -1))
  for step in 0..=steps {
    at = vec2(0.5, 12 + way * (F32(step) / F32(steps) * 90 - 45))
    sea.follow(Hand { tool: :needle, at, is_pressed: true })
  }

  rows = sea.stitches().map(stitch => [loom.row_of(stitch.from), loom.row_of(stitch.to)].sorted())
  expect rows.count(ends => ends[1] <= 34) >= 9 and rows.count(ends => ends[0] >= 41) >= 9
  expect rows.filter(ends => ends[1] > 34 and ends[0] < 41)
    == (if gap <= 25 { [[33, 42]] } else { [] })
}

test "one lace across a wide tear pulls at it without ripping anything" {
  set_time_limit(5m)
  var sea = new_sea(0.6)
  sea.tap(:shears, vec2(0, 0))
  sea.blow(300)
  (back, front) = sea.edges_of_tear()[60]
  (parted, gap) = (sea.parted(:weft), sea.gaps()[60].width)
  sea.sew([sea.seen_at(back - 5), sea.seen_at(front + 5)], steps: 2)
  sewn = sea.stitches()
  sea.blow(480)
  expect sea.gaps()[60].width < gap - 4
  expect sea.stitches() == sewn and sea.parted(:weft) == parted
}

test "a close zigzag laces a tear shut, and rejoins no thread" {
  set_time_limit(5m)
  var sea = new_sea(0.3)
  sea.tap(:shears, vec2(0, 0))
  sea.blow(300)
  torn = sea.census()
  expect sea.gaps().count(gap => gap.width > 10) > 110

  sea.zigzag(each(2, 15))
  expect sea.gaps().any(gap => gap.width > 10)
  sea.blow(600)
  gaps = sea.gaps()
  expect gaps.count(gap => gap.width <= 2) * 10 >= gaps.size * 9
  expect sea.census().on_spool > 0 and sea.census().pieces >= torn.pieces
  expect sea.parted(:weft).size < 140
}

// This begins with the README's first play, and expects the figures that it gives.
test "a tear that's been laced shut gapes again once its seam is unpicked" {
  set_time_limit(5m)
  var sea = new_sea(0.3)
  sea.tap(:shears, vec2(0, 0))
  sea.blow(300)
  torn = sea.census()
  expect 350 <= torn.pieces <= 420
  sea.zigzag_blindly(0.3)
  sea.blow(600)
  expect 300 <= sea.census().sewn <= 450 and sea.census().pieces >= torn.pieces
  expect sea.gaps().count(gap => gap.width > 10) <= 5

  sewn = sea.stitches()
  sea.tap(:needle, sea.seen_at(sewn[sewn.size / 2].to))
  expect sea.stitches().is_empty()
  sea.blow(300)
  expect sea.gaps().count(gap => gap.width > 10) > 110
}

test "a zigzag laces a tear across the sheet too" {
  set_time_limit(5m)
  var sea = new_sea(0.3)
  sea.drag(:shears, vec2(10, -5), vec2(10, 5), steps: 4)
  sea.blow(300)
  tear = sea.parted(:warp).filter(link => 16 < loom.row_of(link) < 58)
  expect tear.count(link => sea.seen_at(link + 1).x - sea.seen_at(link).x > 8) > 30

  sea.sew(List.filled_by(19, leg => vec2(if leg % 2 == 0 { -10 } else { 30 }, F32(leg) * 2 - 18)))
  sea.blow(600)
  expect tear.count(link => sea.seen_at(link + 1).x > sea.seen_at(link).x) * 10 < tear.size
}

test "a zigzag over a tear that has turned a corner shuts it, and opens no second one" {
  set_time_limit(5m)

  // A nick turns a corner at few moments of the waves, and lacing once ripped the sheet at these.
  // They replay the page, which takes two or three steps at its opening wind before the slider
  // moves, and then waits 3.9 or 5.6 seconds, give or take a frame or two.
  (opening, wind, wait) = each((2, F32(0.3), 233), (3, F32(0.3), 236), (2, F32(0.6), 335))
  var sea = sea_after(opening, 0.6)
  for _ in 0..wait { sea.step(wind, none) }
  for is_pressed in [true, false] {
    sea.judged_step(wind, Hand { tool: :shears, at: vec2(0, 0), is_pressed })
  }

  for _ in 0..300 { sea.judged_step(wind, none) }
  expect spread(sea.snapped(:warp).map(link => Int(loom.row_of(link)))) > 20

  torn = sea.cloth
  sea.zigzag_blindly(wind)
  sea.blow(600)

  // The waves alone take the ends of such a tear a few threads further.
  expect sea.ripped_since(torn).size <= 5
  gaps = sea.gaps()
  expect gaps.count(gap => gap.across <= 2) * 100 > gaps.size * 85
}

type Rent = crosswise | slanting | lengthwise

test "lacing starts no new tear, wherever the old one runs and however the waves lie" {
  set_time_limit(10m)
  rent = each(Rent.all)
  var dice = random.new(each(17, 21, 29))
  var sea = sea_after(dice.below(300), between(edit dice, 0.3, 0.6))
  at = vec2(between(edit dice, -35, 35), 0)
  match rent {
    :lengthwise => sea.tap(:shears, at)
    :crosswise => sea.stroke(:shears, at - vec2(0, 5), at + vec2(0, 5), 4)
    :slanting => sea.stroke(:shears, at - vec2(12, 8), at + vec2(12, 8), 12)
  }

  sea.blow(250)
  torn = sea.cloth
  expect sea.snaps() > 20
  zigzag = if rent == :crosswise {
    List.filled_by(21, leg => at + vec2(if leg % 2 == 0 { -18 } else { 18 }, F32(leg) * 2 - 20))
  } else {
    blind_zigzag
  }

  sea.sew(if dice.below(2) == 0 { zigzag } else { zigzag.reversed() }, steps: 2 + dice.below(4))
  expect sea.cloth.tacks.count(tack => tack.is_lace) > 5
  sea.blow(500)

  // The waves still snap a thread here and there at the old tear's tips. A tear is a run of them.
  ripped = sea.ripped_since(torn)
  for link in ripped {
    expect ripped.count(other => (space.home_of(other) - space.home_of(link)).length() < 8) <= 5
    expect loom.threads_from_edge(loom.thread_of(link)) > 0
  }
}

// --- Sewing scraps ---

test "a flying scrap that's sewn to the sheet counts as sheet, until its last tie goes" {
  set_time_limit(5m)
  var sea = new_sea(0)
  middle = sea.cut_scrap(80, 37)
  sea.blow(each(20, 100))
  (flying, from) = (sea.flying(), sea.seen_at(middle))
  sea.sew([from, vec2(from.x - 14, -18)])

  // A few threads had already come loose from it.
  scrap = flying.filter(link => not sea.cloth.weave.is_flying[link])
  expect scrap.has(middle) and scrap.size > flying.size * 3 / 4

  sea.blow(330)
  expect not scrap.any(link => sea.cloth.weave.is_flying[link])
  expect (sea.seen_at(middle + 3) - sea.seen_at(middle - 3)).length() > 4

  ties = sea.stitches().filter(stitch => scrap.has(stitch.from) != scrap.has(stitch.to))
  [tie] = ties else panic("one long stitch ties it")
  (start, end) = (sea.seen_at(tie.from), sea.seen_at(tie.to))
  expect (end - start).length() < 4
  (at, across) = (start.mix(end, 0.5), (end - start).normalize_or_zero().perpendicular())
  if each(true, false) {
    sea.tap(:needle, at)
  } else {
    sea.drag(:shears, at - across, at + across, steps: 1)
  }

  expect sea.cloth.weave.is_flying[middle]
}

test "flying scraps that are sewn only to each other fly on together" {
  set_time_limit(5m)
  var sea = new_sea(0)
  (one, other) = (sea.cut_scrap(66, 25), sea.cut_scrap(88, 25))
  sea.blow(120)
  sea.sew([sea.seen_at(one), sea.seen_at(other)], steps: 3)
  expect sea.census().sewn > 0

  sea.blow(600)
  expect sea.cloth.weave.is_flying[one] and sea.cloth.weave.is_flying[other]
  expect (sea.seen_at(one) - sea.seen_at(other)).length() < 18
}
