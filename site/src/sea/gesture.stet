// How the sea follows the hand, from the start of a press to its end.
part of sea

// What the hand has been doing since it was pressed.
type Gesture =
  | blowing(last_at: Vec2)
  | hooking(start: Vec2)
  | cutting(Shears)
  | pinning(Pinning)
  | sewing(Sewing)

table tool_of(gesture: Gesture) -> Tool {
  :blowing(_) => :gust
  :hooking(_) => :hook
  :cutting(_) => :shears
  :pinning(_) => :pin
  :sewing(_)  => :needle
}

fn Sea.follow(edit self, hand: Hand?) {
  claim @cloth.weave.is_worn_from(old @cloth.weave) and identical(@mending, old @mending)
  claim may_cut(hand) or @cloth.weave.has_the_cuts_of(old @cloth.weave)
  claim may_hook(hand) or @cloth.snag is none
  claim may_pin(hand, old @gesture, old @has_whole_press) or @cloth.has_the_pins_of(old @cloth)

  // A press that's broken off or taken over is forgotten, so no later lift can finish it.
  claim if @gesture is some(gesture) {
    hand is some(held) and held.is_pressed and held.tool == tool_of(gesture)
  }

  claim may_sew(hand) or @cloth.weave.adds_no_stitch_to(old @cloth.weave)
  claim may_unsew(hand) or @cloth.weave.keeps_the_stitches_of(old @cloth.weave)

  // The needle itself does nothing to a thread or a crossing.
  claim if hand?.tool == Tool.needle { @cloth.weave.has_the_silk_of(old @cloth.weave) }

  // As the shears lift from a drag, they cut only if it's a loop, and then only along it.
  claim if old @gesture is some(:cutting(blades)) and hand is some(lifted) {
    lifted.is_pressed or blades.lifted_fairly(lifted.at, old @cloth, @cloth.weave)
  }

  // No tool snaps a thread, except by stretching it as the cloth moves.
  claim every link in 0..link_count {
    if (old @cloth.weave.joints)[link] == :whole { @cloth.weave.joints[link] is :whole | :cut }
  }

  if @gesture is some(gesture) and hand?.tool != tool_of(gesture) { @drop_gesture() }
  match hand {
    some(lifted) if not lifted.is_pressed => @finish_gesture(lifted.at)
    some(held) if @mending is none => {
      if @gesture is none { @begin_gesture(held) }
      @continue_gesture(held)
    }
    else => @drop_gesture()
  }

  @hand = hand
}

fn Sea.begin_gesture(edit self, hand: Hand) {
  proved require @gesture is none

  // A gesture may begin partway through a press, as when the tool changes or a mending ends.
  @has_whole_press = @hand?.is_pressed != true
  @gesture = match hand.tool {
    :gust => :blowing(hand.at)
    :hook => :hooking(hand.at)
    :shears => :cutting(Shears(@cloth, hand.at))
    :pin => :pinning(Pinning(@cloth, hand.at))
    :needle => :sewing(Sewing(@cloth, hand.at))
  }
}

fn Sea.continue_gesture(edit self, hand: Hand) {
  claim @cloth.weave.is_worn_without_snaps_from(old @cloth.weave)
  claim old @gesture is some(:sewing(_)) or @cloth.weave.adds_no_stitch_to(old @cloth.weave)

  match edit @gesture {
    some(:blowing(last_at)) => {
      @air.puff(last_at, hand.at)
      last_at = hand.at
    }
    some(:hooking(start)) => hook.draw_out(edit @cloth, start, hand.at)
    some(:cutting(blades)) => blades.move(edit @cloth, hand.at)
    some(:pinning(grasp)) => grasp.move(edit @cloth, hand.at)
    some(:sewing(thread)) => thread.move(edit @cloth, hand.at)
    none => {}
  }
}

// A tap or a loop takes effect as the hand lifts, if one gesture has had the whole press.
fn Sea.finish_gesture(edit self, at: Vec2) {
  match @gesture {
    some(:cutting(blades)) if @has_whole_press => blades.lift(edit @cloth, at)
    some(:pinning(grasp)) if @has_whole_press => grasp.lift(edit @cloth)
    some(:sewing(thread)) if @has_whole_press => thread.lift(edit @cloth)
    else => {}
  }

  @drop_gesture()
}

fn Sea.drop_gesture(edit self) {
  @gesture = none
  @cloth.snag = none
}
