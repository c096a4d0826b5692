// How the sea follows the hand, from the start of a press to its end.
part of sea

// What the hand has been doing since it was pressed. A gesture may begin partway through a press,
// as when the tool changes or a mending ends, and then it hasn't had the whole of it.
data Gesture { work: Work, has_whole_press: Bool }

type Work =
  | blowing(last_at: Vec2)
  | hooking(start: Vec2)
  | cutting(Shears)
  | pinning(Pinning)
  | sewing(Sewing)

table tool_of(work: Work) -> Tool {
  :blowing(_) => :gust
  :hooking(_) => :hook
  :cutting(_) => :shears
  :pinning(_) => :pin
  :sewing(_)  => :needle
}

fn Sea.follow(edit self, hand: Hand?) {
  claim @cloth.weave.is_worn_from(old @cloth.weave) and identical(@mending, old @mending)
  claim may_cut(hand) or @cloth.weave.has_the_cuts_of(old @cloth.weave)
  claim may_hook(hand) or @cloth.snag is none
  claim may_pin(hand, old @gesture) or @cloth.has_the_pins_of(old @cloth)

  // A press that's broken off or taken over is forgotten, so no later lift can finish it.
  claim if @gesture is some(gesture) {
    hand is some(held) and held.is_pressed and held.tool == tool_of(gesture.work)
  }

  claim may_sew(hand) or @cloth.weave.adds_no_stitch_to(old @cloth.weave)
  claim may_unsew(hand) or @cloth.weave.keeps_the_stitches_of(old @cloth.weave)

  // The needle itself does nothing to a thread or a crossing.
  claim if hand?.tool == Tool.needle { @cloth.weave.has_the_silk_of(old @cloth.weave) }

  // As the shears lift from a drag, they cut only if it's a loop, and then only along it.
  claim if (old @gesture)?.work is some(:cutting(blades)) and hand is some(lifted) {
    lifted.is_pressed or blades.lifted_fairly(lifted.at, old @cloth, @cloth.weave)
  }

  // No tool snaps a thread, except by stretching it as the cloth moves.
  claim every link in 0..link_count {
    if (old @cloth.weave.joints)[link] == :whole { @cloth.weave.joints[link] is :whole | :cut }
  }

  if @gesture is some(gesture) and hand?.tool != tool_of(gesture.work) { @drop_gesture() }
  match hand {
    some(lifted) if not lifted.is_pressed => @finish_gesture(lifted.at)
    some(held) if @mending is none => {
      if @gesture is none { @begin_gesture(held) }
      @continue_gesture(held)
    }
    else => @drop_gesture()
  }

  @hand = hand
}

fn Sea.begin_gesture(edit self, hand: Hand) {
  proved require @gesture is none

  work: Work = match hand.tool {
    :gust => :blowing(hand.at)
    :hook => :hooking(hand.at)
    :shears => :cutting(Shears(@cloth, hand.at))
    :pin => :pinning(Pinning(@cloth, hand.at))
    :needle => :sewing(Sewing(@cloth, hand.at))
  }

  @gesture = Gesture { work, has_whole_press: @hand?.is_pressed != true }
}

fn Sea.continue_gesture(edit self, hand: Hand) {
  claim @cloth.weave.is_worn_without_snaps_from(old @cloth.weave)
  claim (old @gesture)?.work is some(:sewing(_)) or @cloth.weave.adds_no_stitch_to(old @cloth.weave)

  edit gesture = @gesture else return
  match edit gesture.work {
    :blowing(last_at) => {
      @air.puff(last_at, hand.at)
      last_at = hand.at
    }
    :hooking(start) => hook.draw_out(edit @cloth, start, hand.at)
    :cutting(blades) => blades.move(edit @cloth, hand.at)
    :pinning(grasp) => grasp.move(edit @cloth, hand.at)
    :sewing(thread) => thread.move(edit @cloth, hand.at)
  }
}

// A tap or a loop takes effect as the hand lifts, if one gesture has had the whole press.
fn Sea.finish_gesture(edit self, at: Vec2) {
  if @gesture is some(gesture) and gesture.has_whole_press {
    match gesture.work {
      :cutting(blades) => blades.lift(edit @cloth, at)
      :pinning(grasp) => grasp.lift(edit @cloth)
      :sewing(thread) => thread.lift(edit @cloth)
      :blowing(_) | :hooking(_) => {}
    }
  }

  @drop_gesture()
}

fn Sea.drop_gesture(edit self) {
  @gesture = none
  @cloth.snag = none
}
