// What the person has asked for: a tool, a wind, and the pointer's moves.
import shading { vec2 }
import ./hand { Hand, Tool }
import ./paint/scene

pub var tool = Tool.gust
pub var wind_percent = 60
var wants_mending = false

// The sea takes one of these at each step, so that it sees even a tap that's over within a frame.
var hands: List<Hand> = []

// While one finger is down, the others are ignored.
var pressed_pointer: Int? = none
var is_away = true

pub fn pick_up(chosen: Tool) {
  @tool = chosen
  for edit waiting in @hands {
    if not waiting.is_pressed { waiting.tool = chosen }
  }
}

pub fn ask_to_mend() { @wants_mending = true }

// Returns true once for each request.
pub fn take_request_to_mend() -> Bool { replace(edit @wants_mending, false) }

pub fn set_wind(percent: Int) { @wind_percent = percent }

pub fn press(event: PointerEvent) {
  if @pressed_pointer is not none or event.button != 0 { return }
  (@pressed_pointer, @is_away) = (event.id, false)
  @hands.push(hand_of(event))
}

pub fn release(event: PointerEvent) {
  if @pressed_pointer != event.id { return }
  @pressed_pointer = none
  @hands.push(hand_of(event))
}

// A move takes the place of the move before it, but never of a press or a release.
pub fn move(event: PointerEvent) {
  if @pressed_pointer is some(id) and id != event.id { return }
  moved = hand_of(event)
  if @hands is [.., before, _] and before.is_pressed == moved.is_pressed { _ = @hands.pop() }
  @hands.push(moved)
  @is_away = false
}

pub fn leave() { @is_away = @pressed_pointer is none }

// The last hand stays where it is until there's another, or the pointer leaves the stage.
pub fn next_hand() -> Hand? {
  if @hands.size > 1 { return @hands.remove(0) }
  if @is_away { none } else { @hands.first() }
}

fn hand_of(event: PointerEvent) -> Hand {
  camera = scene.camera(event.width, event.height)
  across = vec2(F32(event.x / max(event.width, 1.0)), F32(event.y / max(event.height, 1.0)))
  Hand {
    tool: @tool,
    at: camera.top_left + across * camera.size,
    is_pressed: @pressed_pointer is not none,
  }
}
