// The helpers for all of the sea's tests come first. The tests of the wind, of tears, of mending
// and of wild play follow them. Those of the other tools, and of presses, are in sea/.
import math { tau }
import random
import shading { vec2 }
import ./hand { Tool }
import ./referee
import ./rules/loom { Grain, LinkId, link_count }
import ./rules/weave { Stitch, stitch_strength }
import ./silk/bead { link_length }
import ./silk/pucker

// --- Places and paths ---

// Where the corner pins are seen. The first holds the link `front_right`.
const corners = [vec2(79, 25), vec2(-79, 25), vec2(79, -25), vec2(-79, -25)]
const front_right = loom.link_at(:warp, 159, 74)

fn anywhere(edit dice: random.Rng) -> Vec2 {
  vec2(F32(dice.float()) * 200 - 100, F32(dice.float()) * 100 - 60)
}

fn between(edit dice: random.Rng, low: F32, high: F32) -> F32 {
  shading.mix(low, high, F32(dice.float()))
}

// Where a hand is at each step of a straight move, which includes both of its ends.
fn line(from: Vec2, to: Vec2, steps: Int) -> List<Vec2> {
  List.filled_by(steps + 1, step => from.mix(to, F32(step) / F32(steps)))
}

// A point of an oval that's 28 threads wide and 20 tall, at an angle from its right end.
fn on_oval(center: Vec2, angle: F32) -> Vec2 { center + shading.direction(angle) * vec2(14, 10) }

// A path round that oval, from its right end.
fn oval(laps: F32, steps: Int = 45, center: Vec2 = vec2(10, 0)) -> List<Vec2> {
  List.filled_by(steps + 1, step => on_oval(center, laps * tau * F32(step) / F32(steps)))
}

// This much of a lap ends five threads short of the start.
const nearly: F32 = 0.922

const oval_center = loom.link_at(:warp, 90, 37)

// A path round an oval of any size, at about a 24th of a lap to each step.
fn brisk_loop(center: Vec2, radii: Vec2, steps: Int) -> List<Vec2> {
  List.filled_by(steps + 1, step => center + shading.direction(F32(step) * 0.26) * radii)
}

// A zigzag of 44 legs from end to end of a tear through the middle, wherever its edges are.
const blind_zigzag: List<Vec2> =
  List.filled_by(45, leg => vec2(F32(leg) * 3 - 66, if leg % 2 == 0 { -14 } else { 14 }))

// --- Playing ---

// The referee judges each step that's taken by this, and the figures that the page would show.
fn Sea.judged_step(edit self, wind: F32, hand: Hand?) {
  (before, torn_before) = (@cloth.weave, @mending?.torn.weave)
  @step(wind, hand)
  var figures = referee.judge(before, hand, @cloth)
  if @mending is some(repair) {
    figures = referee.judge(torn_before else panic("a step began a mending"), none, repair.torn)
  }

  expect @census() == figures
}

// Lets time pass with no hand on the stage.
fn Sea.blow(edit self, steps: Int) {
  for _ in 0..steps { @judged_step(@air.strength, none) }
}

// A mending takes 210 steps, so it's surely over after this many.
const mending_steps = 215

fn Sea.tap(edit self, tool: Tool, at: Vec2) {
  @judged_step(@air.strength, Hand { tool, at, is_pressed: true })
  @judged_step(@air.strength, Hand { tool, at })
}

// The hand is still pressed at the end.
fn Sea.drag(edit self, tool: Tool, from: Vec2, to: Vec2, steps: Int = 30) {
  for at in line(from, to, steps) {
    @judged_step(@air.strength, Hand { tool, at, is_pressed: true })
  }
}

// Drags a tool in a straight line, and lifts it.
fn Sea.stroke(edit self, tool: Tool, from: Vec2, to: Vec2, steps: Int) {
  @drag(tool, from, to, steps: steps)
  @judged_step(@air.strength, Hand { tool, at: to })
}

// These are all the tools but the needle, which has its own test of wild play.
const spoilers = [Tool.gust, Tool.hook, Tool.shears, Tool.pin]

// One stroke of any of these tools, in any wind. Mend may be pressed at any moment of it, and the
// hand may lift, vanish, or jump to the next stroke without letting go.
fn Sea.play_wildly(edit self, edit dice: random.Rng, mends: Bool, tools: [Tool]) {
  (tool, wind) = (tools[dice.below(tools.size)], F32(dice.below(5)) / 4)
  from = match dice.below(3) {
    0 => anywhere(edit dice)
    1 => corners[dice.below(corners.size)]
    else => @seen_at(dice.below(link_count))
  }

  (to, steps) = (anywhere(edit dice), if dice.below(4) == 0 { 1 } else { 2 + dice.below(60) })
  mending_step = dice.below(steps)
  for step in 0..steps {
    @judged_step(wind, Hand { tool, at: from.mix(to, F32(step) / F32(steps)), is_pressed: true })
    if mends and step == mending_step { @mend() }
  }

  pause = dice.below(4) * 5
  for _ in 0..pause {
    @judged_step(wind, if pause == 5 { none } else { Hand { tool, at: to } })
  }
}

// --- Seas to start from ---

// What a tool does depends on how the waves lie, so many tests wait for several moments of them. In
// a calm, the longest take about 300 steps to pass. Unless a test says why it waits so long, its
// numbers are only spread over that time. The referee has nothing to judge meanwhile.
fn sea_after(steps: Int, wind: F32) -> Sea {
  var sea = new_sea(wind)
  for _ in 0..steps { sea.step(wind, none) }
  sea
}

// The tools can be tried on this by `follow` alone, so that nothing tears or frays.
fn flat_sea() -> Sea { Sea { cloth: Cloth(), air: Air(0) } }

// A flat sheet whose middle warp has frayed out of a slit, from column 20 to column 139.
fn frayed_sea() -> Sea {
  var sea = flat_sea()
  for column in 20..140 {
    sea.cloth.weave.cut(loom.link_at(:weft, column, 37))
    sea.cloth.weave.slide(loom.crossing_at(column, 37), :weft, :forward)
  }

  sea
}

// A flat sheet that's been cut in two after row 37, with three threads of fringe on each side.
fn parted_sea(gap: F32) -> Sea {
  var sea = flat_sea()
  for column in 0..loom.columns {
    sea.cloth.weave.cut(loom.link_at(:weft, column, 37))
    for row in 35..=40 {
      for _ in 0..3 {
        sea.cloth.weave.slide(
          loom.crossing_at(column, row),
          :weft,
          if row <= 37 { :forward } else { :back },
        )
      }
    }
  }

  for link, edit bead in sea.cloth.beads {
    if loom.row_of(link) > 37 { bead.at.y += gap - 1 }
  }

  sea
}

// A flat sheet with a patch cut out of it, and the links of that patch.
fn sea_with_patch(center: Vec2) -> (Sea, List<LinkId>) {
  var sea = flat_sea()
  sea.trace_out(oval(1, center: Vec2.zero()).map(point => center + point * 0.4))
  _ = sea.lift_shears(center + vec2(5.6, 0))
  sea.cloth.weave.release_scraps(sea.cloth.pins.map(pin => pin.link))
  patch = sea.flying()
  expect patch.size > 150
  (sea, patch)
}

// The seams are in columns 60 and 100. The waves have rolled for `wait` steps before they're sewn.
fn torn_between_seams(wind: F32, wait: Int) -> Sea {
  var sea = new_sea(wind)
  sea.blow(wait)
  sea.sew_across(-20)
  sea.sew_across(20)
  sea.tap(:shears, vec2(0, 0))
  sea.blow(600)
  sea
}

fn pinned_in_the_oval(wind: F32, wait: Int) -> Sea {
  var sea = sea_after(wait, wind)
  sea.tap(:pin, vec2(10, 0))
  sea.blow(60)
  sea
}

// --- Looking at the silk ---

// The figures of whole silk that has this many stitches in it.
fn whole_with(sewn: Int) -> Census {
  Census { in_sheet: 24_000, flying: 0, pieces: 235, sewn, on_spool: 500 - sewn }
}

fn links_where(is_wanted: fn(LinkId) -> Bool) -> List<LinkId> {
  var links = List<LinkId>()
  for link in 0..link_count {
    if is_wanted(link) { links.push(link) }
  }

  links
}

fn spread(numbers: [Int]) -> Int { (numbers.max() else 0) - (numbers.min() else 0) }

fn Sea.seen_at(self, link: LinkId) -> Vec2 { in_picture(@cloth.beads[link].at) }

fn Sea.flying(self) -> List<LinkId> { links_where(link => @cloth.weave.is_flying[link]) }

fn Sea.snapped(self, grain: Grain) -> List<LinkId> {
  links_where(link => loom.grain_of(link) == grain and @cloth.weave.joints[link] is :snapped(_))
}

fn Sea.snaps(self) -> Int { @snapped(:warp).size + @snapped(:weft).size }

fn Sea.parted(self, grain: Grain) -> List<LinkId> {
  links_where(
    link => loom.grain_of(link) == grain and @cloth.weave.joints[link] is :cut | :snapped(_)
  )
}

// The joints that have snapped in what was woven cloth, as against its fringes and loose threads.
fn Sea.ripped_since(self, earlier: Cloth) -> List<LinkId> {
  (@snapped(:warp) + @snapped(:weft)).filter(
    link => earlier.weave.joints[link] == :whole and earlier.beads[link].bareness == 0
  )
}

fn Sea.expect_it_holds_together(self) {
  expect links_where(link => not (@seen_at(link).length() < 200)).is_empty()
  expect @cloth.weave.crossings.all(crossing => {
    not crossing.is_tied
      or (@cloth.beads[crossing.warp].at - @cloth.beads[crossing.weft].at).length() < 4
  })

  // A stitch is sewn through cloth, and never slides out of it.
  for id, tack in @cloth.tacks {
    stitch = @cloth.weave.stitches[id] else continue
    for (hole, link) in [(tack.from, stitch.from), (tack.to, stitch.to)] {
      expect @cloth.weave.crossings[hole].is_tied and @cloth.weave.crossings[hole].warp == link
    }
  }
}

// --- Measuring a tear ---

// The first and last columns in which a crosswise thread has parted.
fn Sea.ends_of_tear(self) -> (Int, Int) {
  columns = @parted(:weft).map(link => Int(loom.column_of(link)))
  (columns.min() else panic("nothing is torn"), columns.max() else panic("nothing is torn"))
}

// The last woven link behind a lengthwise tear, and the first in front of it, in each torn column.
fn Sea.edges_of_tear(self) -> List<(LinkId, LinkId)> {
  var edges = List<(LinkId, LinkId)>()
  for column in 0..loom.columns {
    parted =
      @cloth.weave.joints[loom.link_at(:weft, column, 0)..].find_where(joint => joint != :whole)
    end = loom.link_at(:weft, column, parted else panic("a thread has an end"))
    if @cloth.weave.joints[end] == :thread_end { continue }
    tied = List
      .filled_by(loom.rows, row => @cloth.weave.crossings[loom.crossing_at(column, row)])
      .filter_map(crossing => if crossing.is_tied { crossing.weft } else { none })
    edges.push(
      (
        tied.last_where(link => link <= end) else continue,
        tied.first_where(link => link > end) else continue,
      )
    )
  }

  edges
}

// How many threads' room there is between the woven edges of a torn column. `width` is from edge to
// edge, so it's the one to use for a straight tear. A tear that has turned a corner lets its edges
// slide past each other as they meet, and `across` leaves that out.
data Gap { width: F32, across: F32 }

// The gap in each column of a lengthwise tear.
fn Sea.gaps(self) -> List<Gap> {
  @edges_of_tear().map(((back, front)) => {
    span = @cloth.beads[front].at - @cloth.beads[back].at
    Gap { width: span.length() - 1, across: span.y - 1 }
  })
}

// --- Helpers for the hook ---

fn Sea.hooked(self) -> LinkId { @cloth.snag?.link else panic("the hook caught nothing") }

// How many of a warp's crossings are crowded together.
fn Sea.gathers_in_row(self, row: loom.Row) -> Int {
  var count = 0
  for column in 1..loom.columns - 1 {
    count += Int(pucker.gather(@cloth, :warp, column, row) > 0.04)
  }

  count
}

// --- Helpers for the shears ---

// The shears are still pressed at the end.
fn Sea.cut_along(edit self, path: [Vec2]) {
  for at in path {
    @judged_step(@air.strength, Hand { tool: :shears, at, is_pressed: true })
  }
}

// Moves the shears through each point in turn, on silk that keeps still.
fn Sea.trace_out(edit self, path: [Vec2]) {
  for at in path { @follow(Hand { tool: :shears, at, is_pressed: true }) }
}

// Lifts the shears, and returns the joints that this cuts. The silk doesn't move meanwhile.
fn Sea.lift_shears(edit self, at: Vec2) -> List<LinkId> {
  joints = @cloth.weave.joints
  @follow(Hand { tool: :shears, at })
  links_where(link => @cloth.weave.joints[link] != joints[link])
}

// Expects that the lift cuts nothing that's seen further than `slack` from a point of the path.
fn Sea.cut_loop(edit self, path: [Vec2], slack: F32) {
  @cut_along(path)
  for link in @lift_shears(path[path.size - 1]) {
    expect path.any(point => (@seen_at(link) - point).length() <= slack)
  }
}

// Cuts out a scrap that's 15 threads across, and returns the link in its middle.
fn Sea.cut_scrap(edit self, column: loom.Column, row: loom.Row) -> LinkId {
  middle = loom.link_at(:warp, column, row)
  @cut_along(brisk_loop(@seen_at(middle), vec2(7.5, 5.1), 28))
  @blow(1)
  expect @cloth.weave.is_flying[middle]
  middle
}

// Cuts a loop from its left end, at (-34, -12). While the blades are at its right end, these links
// blow upstage by `rise`. This returns those of them that the lift cuts.
fn Sea.loop_as_they_pass(edit self, links: [LinkId], rise: F32) -> List<LinkId> {
  path = oval(nearly, center: vec2(20, 12)).map(point => -point)
  @trace_out(path[..25])
  for link in links { @cloth.beads[link].at += space.on_stage(vec2(0, -rise), 0) }
  @trace_out(path[25..])
  cut = @lift_shears(path[45])
  expect not cut.is_empty()
  cut.filter(link => links.has(link))
}

fn Sea.expect_the_oval_flies(edit self) {
  @blow(30)
  expect 800 <= @census().flying < 1800
  expect @cloth.weave.is_flying[oval_center] and @cloth.beads[oval_center].bareness == 0
}

// --- Helpers for pins ---

// The links that are in one piece with the newest pin.
fn Sea.on_last_pin(self) -> List<LinkId> {
  pin = @cloth.pins.last() else panic("there's no pin")
  is_on_pin = @cloth.weave.pieces_with(List.filled_by(link_count, link => link == pin.link))
  links_where(link => is_on_pin[link])
}

// Expects that the five by five crossings round the newest pin are tied, with no thread parted.
fn Sea.expect_cloth_round_last_pin(self) {
  pin = @cloth.pins.last() else panic("there's no pin")
  for column in loom.column_of(pin.link) - 2..=loom.column_of(pin.link) + 2 {
    for row in loom.row_of(pin.link) - 2..=loom.row_of(pin.link) + 2 {
      crossing = @cloth.weave.crossings[loom.crossing_at(column, row)]
      expect crossing.is_tied
      expect [crossing.warp, crossing.weft].all(link => @cloth.weave.joints[link] == :whole)
    }
  }
}

// --- Helpers for the needle ---

// Drags the needle through each point in turn, taking this many steps for each leg, and lifts it.
fn Sea.sew(edit self, points: [Vec2], steps: Int = 12) {
  for leg in 1..points.size { @drag(:needle, points[leg - 1], points[leg], steps: steps) }
  @judged_step(@air.strength, Hand { tool: :needle, at: points[points.size - 1] })
}

// Sews from the back hem to the front hem, this many threads to the right of the middle.
fn Sea.sew_across(edit self, x: F32, steps: Int = 12) {
  @sew([vec2(x, -34), vec2(x, 34)], steps: steps)
}

// Drags the needle along `blind_zigzag`, with eight steps to each leg, and lifts it.
fn Sea.zigzag_blindly(edit self, wind: F32) {
  for leg in 1..blind_zigzag.size {
    for at in line(blind_zigzag[leg - 1], blind_zigzag[leg], 8)[if leg == 1 { 0 } else { 1 }..] {
      @judged_step(wind, Hand { tool: :needle, at, is_pressed: true })
    }
  }

  @judged_step(wind, Hand { tool: :needle, at: blind_zigzag[44] })
}

// Crosses the tear at every third column, going five threads into the cloth on each side.
fn Sea.zigzag(edit self, steps: Int) {
  edges = @edges_of_tear()
  var at = @seen_at(edges[0].0 - 5)
  for column in 0..edges.size by 3 {
    (from, aim) = (at, if column % 2 == 0 { edges[column].0 - 5 } else { edges[column].1 + 5 })
    for step in 1..=steps {
      at = from.mix(@seen_at(aim), F32(step) / F32(steps))
      @judged_step(@air.strength, Hand { tool: :needle, at, is_pressed: true })
    }
  }
}

fn Sea.stitches(self) -> List<Stitch> { @cloth.weave.stitches.filter_map(place => place) }

// --- Tests of the wind and of Gust ---

test "a gale alone never tears whole silk" {
  set_time_limit(5m)
  var sea = new_sea(1)
  sea.blow(3600)
  expect sea.census() == whole_with(0)
}

test "the wind follows its slider, and jumps between a calm and a gale don't tear whole silk" {
  set_time_limit(5m)
  var sea = new_sea(0)
  for wind in [F32(1), 0, 1] {
    for _ in 0..240 { sea.judged_step(wind, none) }
    expect (sea.air.strength - wind).abs() < 0.03 and sea.census().pieces == 235
  }
}

test "a gust lifts the silk under the hand, and not across the stage" {
  var blown = new_sea(0.3), still = new_sea(0.3)
  blown.drag(:gust, vec2(-40, 0), vec2(-40, 0), steps: 59)
  still.blow(60)
  (near, far) = (loom.link_at(:warp, 40, 40), loom.link_at(:warp, 120, 40))
  expect still.seen_at(near).y - blown.seen_at(near).y > 8
  expect (still.seen_at(far) - blown.seen_at(far)).length() < 0.5
}

test "sweeping a fresh wind about doesn't tear whole silk" {
  var sea = new_sea(0.6)
  steps = each(15, 50, 120)
  sea.drag(:gust, vec2(-70, 5), vec2(70, -5), steps: steps)
  sea.drag(:gust, vec2(70, -5), vec2(0, 0), steps: steps)
  sea.drag(:gust, vec2(0, 0), vec2(0, 0), steps: 120)
  expect sea.census().pieces == 235
}

// --- Tests of tears ---

test "a nick runs into a long, straight tear along the sheet" {
  var sea = new_sea(0.6)
  sea.tap(:shears, each(vec2(0, 0), vec2(-35, 9), vec2(30, -8)))
  sea.blow(200)
  tear = sea.snapped(:weft)
  expect spread(tear.map(link => Int(loom.column_of(link)))) > 110
  expect spread(tear.map(link => Int(loom.row_of(link)))) < 12
}

test "a short cut across the warps runs across the sheet" {
  var sea = new_sea(0.6)
  sea.drag(:shears, vec2(10, -5), vec2(10, 5), steps: 4)
  sea.blow(90)
  tear = sea.snapped(:warp)
  expect spread(tear.map(link => Int(loom.row_of(link)))) > 45
  expect spread(tear.map(link => Int(loom.column_of(link)))) < 6
}

test "each thread that snaps in a tear was really stretched beyond its own strength" {
  var sea = new_sea(0.8), seen = Set<LinkId>()
  sea.tap(:shears, vec2(0, 0))
  for _ in 0..300 {
    for link in sea.snapped(:warp) + sea.snapped(:weft) {
      if seen.has(link) { continue }
      seen.add(link)
      stretch = (sea.cloth.beads[link + 1].at - sea.cloth.beads[link].at).length() - link_length
      expect stretch * 1000 > F32(sea.cloth.weave.strengths[loom.thread_of(link)])
    }

    sea.blow(1)
  }

  expect seen.size > 120
}

test "both edges of a tear fray into a fringe, and the cloth beyond stays woven" {
  var sea = new_sea(0.5)
  sea.tap(:shears, vec2(0, 0))
  sea.blow(400)
  tear = sea.snapped(:weft).filter(link => 30 < loom.column_of(link) < 130)
  expect tear.size > 80
  for link in tear {
    expect sea.cloth.beads[link - 1..link + 3].all(bead => bead.bareness == 1)
    expect sea.cloth.beads[link - 14].bareness == 0 and sea.cloth.beads[link + 14].bareness == 0
  }
}

test "threads that fray out of a tear fly above the waves, and stay in sight" {
  set_time_limit(5m)
  var sea = new_sea(0.6)
  sea.tap(:shears, vec2(0, 0))
  sea.blow(1200)
  spray = sea.flying().map(link => sea.seen_at(link))
  expect spray.size > 600
  expect spray.all(point => point.x.abs() < 92 and point.y > -69)
  expect spray.count(point => point.y < -24) > spray.size * 3 / 4
}

// --- Tests of mending and of the ship ---

test "mending starts from where each link is, and ends with a whole sheet" {
  set_time_limit(5m)
  var sea = new_sea(0.8)
  sea.tap(:shears, vec2(0, 0))
  sea.blow(500)
  stray = sea.flying()[0]
  before = sea.cloth.beads[stray].at
  sea.mend()
  expect pose.unpack(sea.snapshot().packed_poses, stray).at == before

  sea.blow(mending_steps)
  expect sea.census() == whole_with(0)
}

test "the ship rides the silk, sinks in a tear, and is back after mending" {
  set_time_limit(5m)
  var sea = new_sea(0.5)
  sea.blow(60)
  keel = loom.link_at(:warp, (sea.ship.at.x + 80).to_int_clamped(0, 159), ship.row)
  expect sea.ship.afloat == 1 and (sea.ship.at - sea.seen_at(keel)).length() < 2

  sea.tap(:shears, sea.seen_at(keel))
  sea.blow(400)
  expect sea.ship.afloat == 0

  sea.mend()
  sea.blow(mending_steps)
  expect sea.ship.afloat == 1
}

// --- Tests of wild play ---

test "wild play never flings a link far from the stage, or pulls a tied crossing apart" {
  set_time_limit(5m)
  var dice = random.new(each(1, 2, 3, 4)), sea = new_sea(1)
  for _ in 0..40 {
    tool = spoilers[dice.below(spoilers.size)]
    from = if dice.below(4) == 0 { sea.seen_at(front_right) } else { anywhere(edit dice) }
    sea.drag(tool, from, anywhere(edit dice), steps: 1 + dice.below(50))
    sea.blow(5)
    sea.expect_it_holds_together()
  }

  expect sea.census().pieces > 400
}

test "the three rules hold through wild play, with mendings and a changing wind" {
  set_time_limit(5m)
  var dice = random.new(each(5, 6, 7)), sea = new_sea(0.6), figures = List<Census>()
  for stroke in 0..45 {
    // The second Mend comes while the first is still under way.
    sea.play_wildly(edit dice, stroke is 14 | 16 | 37, spoilers)
    sea.expect_it_holds_together()
    figures.push(sea.census())
  }

  expect figures.any(counts => counts.pieces > 400 and counts.flying > 0 and counts.in_sheet > 0)
  expect (figures[15..].map(counts => counts.pieces).min() else 0) < figures[14].pieces
}

test "the rules hold through wild play in which nearly half the strokes are sewing" {
  set_time_limit(10m)
  var dice = random.new(each(8, 9, 10)), sea = new_sea(0.6), figures = List<Census>()

  // The play may soon leave little cloth to sew, so there are two seams in it from the start.
  for x in [F32(-40), 40] { sea.sew_across(x) }
  for stroke in 0..50 {
    sea.play_wildly(edit dice, stroke == 35, Tool.all + [Tool.needle, Tool.needle])
    sea.expect_it_holds_together()
    figures.push(sea.census())
  }

  expect figures.any(counts => counts.sewn > 100 and counts.pieces > 300)
}

test "the rules hold through wild play with loops, in silk that's torn, sewn and flying" {
  set_time_limit(5m)
  var dice = random.new(each(12, 13)), sea = new_sea(0.6), finished = 0
  for _ in 0..12 {
    sea.play_wildly(edit dice, false, Tool.all + [Tool.needle, Tool.needle])
    sea.blow(1)
    (center, laps) = (sea.seen_at(dice.below(link_count)), between(edit dice, 0.9, 1.1))
    path = oval(
      if dice.below(2) == 0 { laps } else { -laps },
      steps: 20 + dice.below(40),
      center: center,
    )
    sea.cut_along(path)
    pieces = sea.census().pieces
    sea.judged_step(sea.air.strength, Hand { tool: :shears, at: path[path.size - 1] })
    if sea.census().pieces > pieces + 1 { finished += 1 }
    sea.expect_it_holds_together()
  }

  expect finished >= 4
}
