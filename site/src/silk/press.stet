// Tells a tap from a drag, for the pins, the shears and the needle.
import shading { Vec2 }
import ../hand { Tool }

const shortest_drag: F32 = 1.5

// `start` is where the hand came down. Once a press is a drag it stays one, wherever the hand goes.
pub type Press { pub readonly start: Vec2, pub readonly is_drag: Bool = false }

pub fn Press.new(start: Vec2) -> Press { Press { start } }

pub fn Press.move(edit self, tool: Tool, to: Vec2) {
  distance = (to - @start).length()

  // At exactly the shortest drag, a press is still a tap with Pins, but not with the other tools.
  if distance > shortest_drag or (distance == shortest_drag and tool != :pin) { @is_drag = true }
}
