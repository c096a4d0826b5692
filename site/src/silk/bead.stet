// Each link moves as one bead, and the joints between them are springs.
import shading { Vec3 }

// The page counts off steps from its clock in F64s. With the rounded figure, which is a little
// longer, they'd fall in different frames.
pub const precise_step_seconds: F64 = 1.0 / 60.0
pub const step_seconds = F32(precise_step_seconds)

// Springs this stiff need several short ticks to each step.
pub const ticks_per_step = 4
pub const tick_seconds: F32 = step_seconds / F32(ticks_per_step)

// A link is shorter than the gap between two threads, so a pinned sheet is taut.
pub const link_length: F32 = 0.88
pub const stiffness: F32 = 0.7
const viscosity: F32 = 0.06

pub data Bead {
  at: Vec3,

  // How far it moves in a tick, and what the wind adds to that at each tick.
  velocity: Vec3 = Vec3.zero(),
  push: Vec3 = Vec3.zero(),

  // This is 0 in woven cloth, and 1 in a fringe or a loose thread.
  bareness: F32 = 0,

  // This rises to 1 further out along a loose thread, where it catches the full wind.
  exposure: F32 = 0,

  // This is 1 where its thread runs away from the cloth, and -1 where it runs toward it.
  outward: F32 = 0,

  // In a pucker, this runs from -1 in a pleat's fold to 1 on its ridge.
  pleat: F32 = 0,

  // Whether it's in a scrap that only stitches tie to the sheet.
  is_sewn_on: Bool = false,
}

// The pull of the next bead along the thread. A slack thread doesn't push back.
pub inline fn Bead.pull_from(self, next: Bead) -> Vec3 {
  span = next.at - @at
  length = max(span.length(), link_length)
  span * (stiffness - stiffness * link_length / length) + (next.velocity - @velocity) * viscosity
}

// Moves the bead as if it had been going that much faster during the last tick.
pub inline fn Bead.nudge(edit self, by: Vec3) {
  @at += by
  @velocity += by
}
