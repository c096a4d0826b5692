// The silk in motion. The weave says what's joined to what, and the beads say where it all is.
import shading { Vec2, Vec3, clamp, random }
import ../rules/loom { Grain, LinkId, ThreadId, link_count }
import ../rules/weave { Tension, Weave, stitch_count }
import ./air { Air }
import ./band { Band }
import ./bead { Bead, tick_seconds, ticks_per_step }
import ./crossings { Slip }
import ./fraying
import ./hems
import ./hook { Snag }
import ./lacing { Laces }
import ./pad { Pads }
import ./pins { Pin }
import ./pucker
import ./space
import ./spray
import ./stitches { Tack }
import ./tearing

// These are accelerations, for each unit of the cushion's height, of a link's distance from where
// it was spread out, and of speed.
const cushion_lift: F32 = 240
const spreading: F32 = 1
const drag: F32 = 5

pub const spun_strengths: List<Tension> =
  List.filled_by(loom.thread_count, thread => strength_of(thread))

pub data Cloth {
  weave: Weave,
  beads: List<Bead>,
  slips: List<Slip>,
  tacks: List<Tack>,
  band: Band,
  pins: List<Pin>,
  snag: Snag? = none,
}

pub spec fn Cloth.hangs_from_its_pins(self) -> Bool {
  @weave.hangs_from(@pins.map(pin => pin.link))
}

pub spec fn Cloth.has_the_pins_of(self, earlier: Cloth) -> Bool {
  @pins.map(pin => pin.link) == earlier.pins.map(pin => pin.link)
}

pub fn Cloth.new() -> Cloth {
  claim result.weave.is_whole() and result.weave.strengths == spun_strengths

  Cloth {
    weave: Weave(spun_strengths),
    beads: List.filled_by(link_count, link => Bead { at: space.home_of(link) }),
    slips: List.filled(loom.crossing_count, Slip {}),
    tacks: List.filled(stitch_count, Tack {}),
    band: Band(),
    pins: pins.at_corners(),
  }
}

// No two threads are quite alike. Warps are spun stronger than wefts, and both are much stronger
// toward the border, so that a tear stops short of the hem.
fn strength_of(thread: ThreadId) -> Tension {
  (spun, border_width) = if loom.is_warp(thread) { (325, 18) } else { (305, 22) }
  border = max(border_width - loom.threads_from_edge(thread), 0).pow(2) * 3
  i32(spun + border + (random(thread) * 30).to_int_clamped(0, 30))
}

// `is_untouched` says that no tool has had the cloth since its last step, which saves some work.
pub fn Cloth.step(edit self, air: Air, is_untouched: Bool = false) {
  // The wind and the pins can only part a thread by pulling on it.
  claim Weave.cut never called
  claim @weave.has_the_cuts_of(old @weave)
  claim tearing.snap_weakest called
  claim tearing.snapped_fairly(self, old @weave)
  claim stitches.snapped_fairly(self, old @weave)
  claim @weave.is_worn_from(old @weave)

  // Just those links fly that hang from none of the pins, and no pin comes out by itself.
  claim @hangs_from_its_pins()
  claim @has_the_pins_of(old self)

  // The wind never carries off a link that's still part of the sheet.
  claim before spray.carry(link, _, _) { (old @weave).is_flying[link] }

  @mark_sewn_scraps(is_untouched)
  @catch_wind(air)

  // What holds the silk is found once, and stays the same for every tick.
  for edit pin in @pins { pin.find_hole(@weave) }
  (pads, laces) = (Pads(self), Laces(self))
  band.bind(edit self, laces)

  laces.draw_in(edit self)
  pucker.ruffle_gathered_threads(edit self)
  for _ in 0..ticks_per_step { @tick(pads, laces) }

  tearing.snap_weakest(edit self)
  stitches.snap_overloaded(edit self)
  fraying.step(edit self, air)
  fraying.mark_bare_links(edit self)
  @weave.release_scraps(@pins.map(pin => pin.link))
}

fn Cloth.tick(edit self, pads: Pads, laces: Laces) {
  hems.stretch(edit self, laces.is_shortened)
  @band.bear(@weave, edit @beads)
  @move_beads()
  stitches.pull_all(edit self, laces.all)
  crossings.hold_all(edit self)
  @band.adjust(@weave, edit @beads)
  pads.press(@pins, edit @beads)
  for edit pin in @pins { pin.hold(edit @beads) }
  if @snag is some(snag) { snag.pull(edit @beads) }
}

// Marks the silk that would fly but for stitches. Silk that a tool has just freed isn't flying yet,
// so it's marked too. It keeps that mark for one step, or while nothing at all is sewn or bound.
fn Cloth.mark_sewn_scraps(edit self, is_untouched: Bool) {
  has_stitches = @weave.stitches.any(place => place is not none)
  if not has_stitches and @band.crossings.is_empty() { return }

  if has_stitches or not is_untouched {
    is_sewn_on = @weave.sewn_on(@pins.map(pin => pin.link))
    for link, edit bead in @beads { bead.is_sewn_on = is_sewn_on[link] }
  } else {
    // The last step let every scrap fly, so a search would find none.
    for edit bead in @beads { bead.is_sewn_on = false }
  }
}

fn Cloth.catch_wind(edit self, air: Air) {
  for link in 0..link_count {
    @beads[link].push = @wind_on(link, air) * (tick_seconds * tick_seconds)
  }
}

fn Cloth.wind_on(self, link: LinkId, air: Air) -> Vec3 {
  bead = @beads[link]
  if @weave.is_flying[link] { return spray.carry(link, bead, air) }
  billowing = billow(bead, space.home_of(link), air)
  if bead.is_sewn_on and bead.exposure == 0 { return billowing + spray.unfurl(link, bead) }
  if bead.bareness == 0 or (@snag is some(snag) and snag.has(link)) { return billowing }
  sheltered = billowing + spray.ruffle(link, bead, air) * bead.bareness
  sheltered.mix(spray.stream(link, bead, air), bead.exposure)
}

fn billow(bead: Bead, home: Vec3, air: Air) -> Vec3 {
  cushion = air.cushion_at(bead.at)
  pressure = Vec3.of(
    cushion.xy() + (home - bead.at).xy() * spreading,
    clamp(cushion.z - bead.at.z, -4, 4) * cushion_lift,
  )
  pressure - bead.velocity * (drag / tick_seconds)
}

fn Cloth.move_beads(edit self) {
  var from_behind = Vec3.zero()
  for link in 0..link_count {
    is_joined = @weave.joints[link] is :whole
    from_ahead = if is_joined { @beads[link].pull_from(@beads[link + 1]) } else { Vec3.zero() }
    edit bead = @beads[link]
    bead.velocity += from_ahead + from_behind + bead.push
    bead.at += bead.velocity
    from_behind = -from_ahead
  }
}

// The way that a link's thread runs there, and about one link long.
pub fn Cloth.heading(self, link: LinkId) -> Vec3 {
  behind = @weave.neighbor(link, :back) else link
  ahead = @weave.neighbor(link, :forward) else link
  (@beads[ahead].at - @beads[behind].at) / F32(max(ahead - behind, 1))
}

// The link that's drawn at a point of the picture. Where a crest hides a trough, that's the one in
// front.
pub fn Cloth.link_near(self, point: Vec2, grain: Grain) -> LinkId? {
  var nearby = List<(LinkId, F32)>()
  for link in 0..link_count {
    distance = (space.in_picture(@beads[link].at) - point).length()
    if distance < 2.5 and loom.grain_of(link) == grain { nearby.push((link, distance)) }
  }

  (try nearby.min_by(((link, distance)) => distance - @beads[link].at.y * 0.1)).0
}
