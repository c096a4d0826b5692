// When the sea lets a pin go in or come out, as Sea.step claims.
part of sea

spec fn may_pin(hand: Hand?, gesture: Gesture?) -> Bool {
  (some(held), some(current)) = (hand, gesture) else return false
  :pinning(grasp) = current.work else return false
  held.tool == :pin
    and (if held.is_pressed { grasp.is_drag_at(held.at) } else { current.has_whole_press })
}
