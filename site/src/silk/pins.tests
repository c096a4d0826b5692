// These crowd the four corners together, some in reach of a hand at the origin and some out of it.
type Offset = Int where -7 <= it <= 7

test "a hand takes the nearest pin or loose corner in reach" (places: [(Offset, Offset); 4]) {
  var cloth = Cloth()
  for corner, edit pin in cloth.pins {
    (x, y) = places[corner]
    pin.at = space.on_stage(vec2(F32(x), F32(y) + 2), 0)
    cloth.beads[pin.link].at = pin.at
  }

  if each(false, true) { cloth.pins.clear() }
  squares = places.map(((x, y)) => x * x + y * y)
  nearest = squares.filter(square => square <= 30).min()
  link = take_hold(edit cloth, Vec2.zero()) else panic("there's silk under the hand")
  expect hems.corners.find(link).map(corner => squares[corner]) == nearest
}
