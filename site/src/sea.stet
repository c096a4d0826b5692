// The whole simulation, as the page sees it. This module runs as Wasm, so the Sea stays there, and
// only what's drawn is copied out.
import shading { Vec2 }
import ./hand { Hand, Tool }
import ./rules/census { Census }
import ./rules/loom { link_count }
import ./rules/weave { Weave }
import ./ship { Ship }
import ./silk/air { Air }
import ./silk/bead { step_seconds }
import ./silk/cloth { Cloth, spun_strengths }
import ./silk/hook
import ./silk/mending { Mending }
import ./silk/needle { Sewing }
import ./silk/pins { Pinning }
import ./silk/pose { StitchPose }
import ./silk/shears { Shears }
import ./silk/space { in_picture }
import ./silk/stitches
import ./silk/tearing

part sea/hook, sea/needle, sea/pins, sea/shears

// What the hand has been doing since it was pressed.
type Gesture =
  | blowing(last_at: Vec2)
  | hooking(start: Vec2)
  | cutting(Shears)
  | pinning(Pinning)
  | sewing(Sewing)

table tool_of(gesture: Gesture) -> Tool {
  :blowing(_) => :gust
  :hooking(_) => :hook
  :cutting(_) => :shears
  :pinning(_) => :pin
  :sewing(_)  => :needle
}

pub unique type Sea {
  cloth: Cloth,
  air: Air,
  ship: Ship = Ship {},
  hand: Hand? = none,
  gesture: Gesture? = none,
  has_whole_press: Bool = false,
  mending: Mending? = none,
  time: F64 = 0.0,
}
  // A thread is always as strong as it was spun, before, during and after a mending.
  claim @cloth.weave.strengths == spun_strengths
  claim if @mending is some(repair) { repair.torn.weave.strengths == spun_strengths }
  // A thread stays on the hook no longer than the gesture that caught it.
  claim @cloth.snag is none or @gesture is some(:hooking(_))

// The wind has been blowing for a moment already, so that the first picture has waves.
export fn new_sea(wind: F32) -> Sea {
  var sea = Sea { cloth: Cloth(), air: Air(wind) }
  for _ in 0..45 { sea.step(wind, none) }
  sea
}

// Moves everything on by a sixtieth of a second. `wind` runs from 0 for a calm to 1 for a gale.
export fn Sea.step(edit self, wind: F32, hand: Hand?) {
  claim @cloth.hangs_from_its_pins() and @cloth.weave.is_worn_from(old @cloth.weave)
  claim tearing.snapped_fairly(@cloth, old @cloth.weave)
  claim Cloth.step called

  // The same goes for the torn sheet that's still on stage during a mending, which no tool touches.
  claim if @mending is some(repair) {
    repair.torn.hangs_from_its_pins()
      and old @mending is some(earlier)
      and repair.torn.weave.is_worn_from(earlier.torn.weave)
      and tearing.snapped_fairly(repair.torn, earlier.torn.weave)
      and stitches.snapped_fairly(repair.torn, earlier.torn.weave)
      and repair.torn.weave.has_the_cuts_of(earlier.torn.weave)
      and repair.torn.has_the_pins_of(earlier.torn)
  }

  // Only the shears cut and only the hook holds a thread, each while it's in the hand.
  claim never uses Weave.cut except [Shears.move, Shears.put_down]
  claim may_cut(hand) or @cloth.weave.has_the_cuts_of(old @cloth.weave)
  claim may_hook(hand) or @cloth.snag is none

  // A pin goes in or comes out only in a drag, or as the hand lifts from a press that was all its
  // own.
  claim may_pin(hand, old @gesture, old @has_whole_press) or @cloth.has_the_pins_of(old @cloth)

  // Only a pressed needle puts a stitch in. One comes out only by the shears, as a needle lifts, or
  // by a pull above its strength.
  claim never uses Weave.sew except [Sewing.move]
  claim never uses Weave.unpick except [Sewing.put_down]
  claim never uses Weave.cut_stitch except [Shears.move, Shears.put_down]
  claim may_sew(hand) or @cloth.weave.adds_no_stitch_to(old @cloth.weave)
  claim may_unsew(hand) or every id, place in old @cloth.weave.stitches {
    if place is some(stitch) {
      @cloth.weave.stitches[id] == stitch or stitches.is_overstretched(@cloth, id, stitch)
    }
  }

  @follow(hand)
  @time += step_seconds
  @air.step(step_seconds, wind)
  for pin in @cloth.pins { @air.flatten(pin.at) }
  @cloth.step(@air)
  @ship.sail(@cloth, @air.strength)
  if edit @mending is some(repair) {
    repair.step(@air)
    if repair.is_done() { @mending = none }
  }
}

export fn Sea.mend(edit self) {
  claim Weave.pull never called
  claim if old @mending is none {
    @cloth.weave.is_whole()
      and @mending is some(repair)
      and identical(repair.torn.weave, old @cloth.weave)
      and repair.torn.has_the_pins_of(old @cloth)
  } else {
    identical(self, old self)
  }

  if @mending is not none { return }
  @drop_gesture()
  @mending = Mending(replace(edit @cloth, Cloth()))
}

fn Sea.follow(edit self, hand: Hand?) {
  claim @cloth.weave.is_worn_from(old @cloth.weave) and identical(@mending, old @mending)
  claim may_cut(hand) or @cloth.weave.has_the_cuts_of(old @cloth.weave)
  claim may_hook(hand) or @cloth.snag is none
  claim may_pin(hand, old @gesture, old @has_whole_press) or @cloth.has_the_pins_of(old @cloth)

  // A press that's broken off or taken over is forgotten, so no later lift can finish it.
  claim if @gesture is some(gesture) {
    hand is some(held) and held.is_pressed and held.tool == tool_of(gesture)
  }

  claim may_sew(hand) or @cloth.weave.adds_no_stitch_to(old @cloth.weave)
  claim may_unsew(hand) or @cloth.weave.keeps_the_stitches_of(old @cloth.weave)

  // The needle itself does nothing to a thread or a crossing.
  claim if hand?.tool == Tool.needle { @cloth.weave.has_the_silk_of(old @cloth.weave) }

  // As the shears lift from a drag, they cut only if it's a loop, and then only along it.
  claim if old @gesture is some(:cutting(blades)) and hand is some(lifted) {
    lifted.is_pressed or blades.lifted_fairly(lifted.at, old @cloth, @cloth.weave)
  }

  // No tool snaps a thread, except by stretching it as the cloth moves.
  claim every link in 0..link_count {
    if (old @cloth.weave.joints)[link] == :whole { @cloth.weave.joints[link] is :whole | :cut }
  }

  if @gesture is some(gesture) and hand?.tool != tool_of(gesture) { @drop_gesture() }
  match hand {
    some(lifted) if not lifted.is_pressed => @finish_gesture(lifted.at)
    some(held) if @mending is none => {
      if @gesture is none { @begin_gesture(held) }
      @continue_gesture(held)
    }
    else => @drop_gesture()
  }

  @hand = hand
}

fn Sea.begin_gesture(edit self, hand: Hand) {
  proved require @gesture is none

  // A gesture may begin partway through a press, as when the tool changes or a mending ends.
  @has_whole_press = @hand?.is_pressed != true
  @gesture = match hand.tool {
    :gust => :blowing(hand.at)
    :hook => :hooking(hand.at)
    :shears => :cutting(Shears(@cloth, hand.at))
    :pin => :pinning(Pinning(@cloth, hand.at))
    :needle => :sewing(Sewing(@cloth, hand.at))
  }
}

fn Sea.continue_gesture(edit self, hand: Hand) {
  claim @cloth.weave.is_worn_without_snaps_from(old @cloth.weave)
  claim old @gesture is some(:sewing(_)) or @cloth.weave.adds_no_stitch_to(old @cloth.weave)

  match edit @gesture {
    some(:blowing(last_at)) => {
      @air.puff(last_at, hand.at)
      last_at = hand.at
    }
    some(:hooking(start)) => hook.draw_out(edit @cloth, start, hand.at)
    some(:cutting(blades)) => blades.move(edit @cloth, hand.at)
    some(:pinning(grasp)) => grasp.move(edit @cloth, hand.at)
    some(:sewing(thread)) => thread.move(edit @cloth, hand.at)
    none => {}
  }
}

// A tap or a loop takes effect as the hand lifts, if one gesture has had the whole press.
fn Sea.finish_gesture(edit self, at: Vec2) {
  match @gesture {
    some(:cutting(blades)) if @has_whole_press => blades.put_down(edit @cloth, at)
    some(:pinning(grasp)) if @has_whole_press => grasp.let_go(edit @cloth)
    some(:sewing(thread)) if @has_whole_press => thread.put_down(edit @cloth)
    else => {}
  }

  @drop_gesture()
}

fn Sea.drop_gesture(edit self) {
  @gesture = none
  @cloth.snag = none
}

// All that's needed to draw a frame.
pub data Snapshot {
  time: F32,
  wind: F32,
  ship: Ship,
  packed_poses: List<F32>,
  stitches: List<StitchPose>,
  pins: List<Vec2>,
  hand: Hand?,
  hooked_at: Vec2?,
}

export fn Sea.snapshot(self) -> Snapshot {
  // Every link that's counted is sent to be drawn. Unless it's gliding home, that's where it lies.
  claim result.packed_poses.size == 24_000 * pose.floats_per_pose
  claim if @mending is none {
    every link in 0..24_000 {
      pose.is_packed_at(result.packed_poses, link, @cloth.beads[link].at)
        and pose.is_packed_with_joint(
          result.packed_poses,
          link,
          @cloth.weave.joints[link] == :whole,
        )
    }
  }

  // So is every stitch.
  claim if @mending is none {
    result.stitches.size == @cloth.weave.stitches.count(place => place is not none)
  }

  poses = if @mending is some(repair) { repair.poses(@cloth) } else { pose.of_links(@cloth) }
  Snapshot {
    time: F32(@time),
    wind: @air.strength,
    ship: @ship,
    packed_poses: pose.pack(poses),
    stitches: if @mending is some(repair) {
      repair.stitches(poses)
    } else {
      pose.of_stitches(@cloth, poses)
    },
    pins: @cloth.pins.map(pin => in_picture(pin.at)),
    hand: @hand,
    hooked_at: @cloth.snag.map(snag => in_picture(@cloth.beads[snag.link].at)),
  }
}

export fn Sea.census(self) -> Census {
  // A torn sheet is counted until its mending is over.
  spec counted = if @mending is some(repair) { repair.torn.weave } else { @cloth.weave }

  claim result.in_sheet + result.flying == 24_000
  claim result.flying == counted.is_flying.count(flies => flies)
  claim result.pieces == counted.joints.count(joint => joint != :whole)
  claim result.sewn + result.on_spool == 500
  claim result.sewn == counted.stitches.count(place => place is not none)

  if @mending is some(repair) { Census.of(repair.torn.weave) } else { Census.of(@cloth.weave) }
}
