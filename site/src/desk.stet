// What the person has asked for: a tool, a wind, and the pointer's moves.
import shading { vec2 }
import ./hand { Hand, Tool }
import ./paint/scene

pub var tool = Tool.gust
pub var wind_percent = 60

// The sea takes one of these at each step, so that it sees even a tap that's over within a frame.
var hands: List<Hand> = []

pub fn pick_up(chosen: Tool) { @tool = chosen }

pub fn set_wind(percent: Int) { @wind_percent = percent }

pub fn press(event: PointerEvent) { @hands.push(hand_of(event, true)) }

pub fn release(event: PointerEvent) { @hands.push(hand_of(event, false)) }

// A move takes the place of the move before it, but never of a press or a release.
pub fn move(event: PointerEvent) {
  moved = hand_of(event, @hands.last()?.is_pressed == true)
  if @hands is [.., before, _] and before.is_pressed == moved.is_pressed { _ = @hands.pop() }
  @hands.push(moved)
}

// The last hand stays where it is until there's another.
pub fn next_hand() -> Hand? {
  if @hands.size > 1 { @hands.remove(0) } else { @hands.first() }
}

fn hand_of(event: PointerEvent, is_pressed: Bool) -> Hand {
  camera = scene.camera(event.width, event.height)
  across = vec2(F32(event.x / max(event.width, 1.0)), F32(event.y / max(event.height, 1.0)))
  Hand { tool: @tool, at: camera.top_left + across * camera.size, is_pressed }
}
