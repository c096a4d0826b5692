// When the sea lets a tool put a stitch in or take one out, as Sea.step claims.
part of sea

spec fn may_sew(hand: Hand?) -> Bool {
  hand is some(held) and held.tool == :needle and held.is_pressed
}

spec fn may_unsew(hand: Hand?) -> Bool {
  hand is some(held) and (held.tool == :shears or (held.tool == :needle and not held.is_pressed))
}
