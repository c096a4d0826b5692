// When the sea lets a pin go in or come out, as Sea.step claims.
part of sea

spec fn may_pin(hand: Hand?, gesture: Gesture?, has_whole_press: Bool) -> Bool {
  (some(held), some(:pinning(press))) = (hand, gesture) else return false
  held.tool == :pin and (if held.is_pressed { press.is_drag_at(held.at) } else { has_whole_press })
}
