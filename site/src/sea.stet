// The whole simulation, as the page sees it. This module runs as Wasm, so the Sea stays there, and
// only what's drawn is copied out.
import shading { Vec2 }
import ./hand { Hand, Tool }
import ./rules/census { Census }
import ./rules/loom { link_count }
import ./rules/weave { Weave }
import ./ship { Ship }
import ./silk/air { Air }
import ./silk/bead { step_seconds }
import ./silk/cloth { Cloth, spun_strengths }
import ./silk/hook
import ./silk/mending { Mending }
import ./silk/needle { Sewing }
import ./silk/pins { Pinning }
import ./silk/pose { StitchPose }
import ./silk/shears { Shears }
import ./silk/space { in_picture }
import ./silk/stitches
import ./silk/tearing

part sea/gesture, sea/hook, sea/needle, sea/pins, sea/shears

pub unique type Sea {
  cloth: Cloth,
  air: Air,
  ship: Ship = Ship {},
  hand: Hand? = none,
  gesture: Gesture? = none,
  mending: Mending? = none,
  time: F64 = 0.0,
}
  // A thread is always as strong as it was spun, before, during and after a mending.
  claim @cloth.weave.strengths == spun_strengths
  claim if @mending is some(repair) { repair.torn.weave.strengths == spun_strengths }
  // A thread stays on the hook no longer than the gesture that caught it.
  claim @cloth.snag is none or @gesture?.work is some(:hooking(_))

// The wind has been blowing for a moment already, so that the first picture has waves.
export fn new_sea(wind: F32) -> Sea {
  var sea = Sea { cloth: Cloth(), air: Air(wind) }
  for _ in 0..45 { sea.step(wind, none) }
  sea
}

// Moves everything on by a sixtieth of a second. `wind` runs from 0 for a calm to 1 for a gale.
export fn Sea.step(edit self, wind: F32, hand: Hand?) {
  claim @cloth.hangs_from_its_pins() and @cloth.weave.is_worn_from(old @cloth.weave)
  claim tearing.snapped_fairly(@cloth, old @cloth.weave)
  claim Cloth.step called

  // The same goes for the torn sheet that's still on stage during a mending, which no tool touches.
  claim if @mending is some(repair) {
    repair.torn.hangs_from_its_pins()
      and old @mending is some(earlier)
      and repair.torn.weave.is_worn_from(earlier.torn.weave)
      and tearing.snapped_fairly(repair.torn, earlier.torn.weave)
      and stitches.snapped_fairly(repair.torn, earlier.torn.weave)
      and repair.torn.weave.has_the_cuts_of(earlier.torn.weave)
      and repair.torn.has_the_pins_of(earlier.torn)
  }

  // Only the shears cut and only the hook holds a thread, each while it's in the hand.
  claim never uses Weave.cut except [Shears.move, Shears.lift]
  claim may_cut(hand) or @cloth.weave.has_the_cuts_of(old @cloth.weave)
  claim may_hook(hand) or @cloth.snag is none

  // A pin goes in or comes out only in a drag, or as the hand lifts from a press that was all its
  // own.
  claim may_pin(hand, old @gesture) or @cloth.has_the_pins_of(old @cloth)

  // Only a pressed needle puts a stitch in. One comes out only by the shears, as a needle lifts, or
  // by a pull above its strength.
  claim never uses Weave.sew except [Sewing.move]
  claim never uses Weave.unpick except [Sewing.lift]
  claim never uses Weave.cut_stitch except [Shears.move, Shears.lift]
  claim may_sew(hand) or @cloth.weave.adds_no_stitch_to(old @cloth.weave)
  claim may_unsew(hand) or every id, place in old @cloth.weave.stitches {
    if place is some(stitch) {
      @cloth.weave.stitches[id] == stitch or stitches.is_overstretched(@cloth, id, stitch)
    }
  }

  is_untouched = @gesture is none and hand?.is_pressed != true
  @follow(hand)
  @time += step_seconds
  @air.step(step_seconds, wind)
  for pin in @cloth.pins { @air.flatten(pin.at) }
  @cloth.step(@air, is_untouched: is_untouched)
  @ship.sail(@cloth, @air.strength)
  if edit @mending is some(repair) {
    repair.step(@air)
    if repair.is_done() { @mending = none }
  }
}

export fn Sea.mend(edit self) {
  claim Weave.pull never called
  claim if old @mending is none {
    @cloth.weave.is_whole()
      and @mending is some(repair)
      and identical(repair.torn.weave, old @cloth.weave)
      and repair.torn.has_the_pins_of(old @cloth)
  } else {
    identical(self, old self)
  }

  if @mending is not none { return }
  @drop_gesture()
  @mending = Mending(replace(edit @cloth, Cloth()))
}

// All that's needed to draw a frame.
pub data Snapshot {
  time: F32,
  wind: F32,
  ship: Ship,
  packed_poses: List<F32>,
  stitches: List<StitchPose>,
  pins: List<Vec2>,
  hand: Hand?,
  hooked_at: Vec2?,
}

export fn Sea.snapshot(self) -> Snapshot {
  // Every link that's counted is sent to be drawn. Unless it's gliding home, that's where it lies.
  claim result.packed_poses.size == 24_000 * pose.floats_per_pose
  claim if @mending is none {
    every link in 0..24_000 {
      pose.is_packed_at(result.packed_poses, link, @cloth.beads[link].at)
        and pose.is_packed_with_joint(
          result.packed_poses,
          link,
          @cloth.weave.joints[link] == :whole,
        )
    }
  }

  // So is every stitch.
  claim if @mending is none {
    result.stitches.size == @cloth.weave.stitches.count(place => place is not none)
  }

  poses = if @mending is some(repair) { repair.poses(@cloth) } else { pose.of_links(@cloth) }
  Snapshot {
    time: F32(@time),
    wind: @air.strength,
    ship: @ship,
    packed_poses: pose.pack(poses),
    stitches: if @mending is some(repair) {
      repair.stitches(poses)
    } else {
      pose.of_stitches(@cloth, poses)
    },
    pins: @cloth.pins.map(pin => in_picture(pin.at)),
    hand: @hand,
    hooked_at: @cloth.snag.map(snag => in_picture(@cloth.beads[snag.link].at)),
  }
}

export fn Sea.census(self) -> Census {
  // A torn sheet is counted until its mending is over.
  spec counted = if @mending is some(repair) { repair.torn.weave } else { @cloth.weave }

  claim result.in_sheet + result.flying == 24_000
  claim result.flying == counted.is_flying.count(flies => flies)
  claim result.pieces == counted.joints.count(joint => joint != :whole)
  claim result.sewn + result.on_spool == 500
  claim result.sewn == counted.stitches.count(place => place is not none)

  if @mending is some(repair) { Census.of(repair.torn.weave) } else { Census.of(@cloth.weave) }
}
