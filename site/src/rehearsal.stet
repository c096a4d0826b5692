// Until the person takes over, an unseen designer plays with the silk, using the same tools.
import math { tau }
import shading { Vec2, abs, direction, fract, smoothstep, vec2 }
import ./hand { Hand, Tool }
import ./silk/bead { step_seconds }

// In each scene, the tool glides in, is pressed while it moves, is held for a moment, and lifts.
const approach_seconds: F32 = 0.8
const hold_seconds: F32 = 0.6
const lift_seconds: F32 = 0.1

type Business =
  | watch
  | stroke(tool: Tool, from: Vec2, to: Vec2, seconds: F32)
  | cut_around(center: Vec2)
  | zigzag(from: Vec2, to: Vec2)
  | mend

pub data Scene { caption: Text, seconds: F32, wind_percent: Int, business: Business }

fn scene(seconds: F32, wind_percent: Int, caption: Str, business: Business) -> Scene {
  Scene { caption, seconds, wind_percent, business }
}

const script: List<Scene> = [
  scene(2.5, 60, "A Sea of Silk.", :watch),
  scene(5, 55, "Wind sweeps beneath the sheet.", :stroke(:gust, vec2(-62, 10), vec2(58, 0), 3)),
  scene(
    7,
    35,
    "One hooked thread puckers a whole line.",
    :stroke(:hook, vec2(-24, 9), vec2(-19, -12), 3),
  ),
  scene(
    14,
    60,
    "A small cut runs along the grain.",
    :stroke(:shears, vec2(-6, 0), vec2(7, 0), 0.4),
  ),
  scene(4, 55, "A scrap flies once nothing ties it.", :cut_around(vec2(30, 17))),
  scene(7, 55, "A scrap flies once nothing ties it.", :cut_around(vec2(-36, -17))),
  scene(16, 100, "A gale frays the edges into spray.", :watch),
  scene(7, 30, "Every link is woven back.", :mend),
  scene(6, 20, "A crosswise thread puckers too.", :stroke(:hook, vec2(38, 2), vec2(50, -1), 2.5)),
  scene(12, 60, "This time it rips across.", :stroke(:shears, vec2(-20, -9), vec2(-20, 9), 0.5)),
  scene(7, 65, "A corner is unpinned.", :stroke(:pin, vec2(-79, 25), vec2(-79, 25), 0.1)),
  scene(7, 65, "The fan scatters the spray.", :stroke(:gust, vec2(55, -30), vec2(-55, -42), 3)),
  scene(9, 45, "Every link is woven back.", :mend),
  scene(3, 25, "The needle sews two seams.", :stroke(:needle, vec2(-30, -31), vec2(-30, 31), 1.2)),
  scene(3, 15, "The needle sews two seams.", :stroke(:needle, vec2(30, 31), vec2(30, -31), 1.2)),
  scene(7, 15, "A tear stops at a seam.", :stroke(:shears, vec2(-6, 0), vec2(7, 0), 0.4)),
  scene(15, 15, "A zigzag laces it shut.", :zigzag(vec2(-27, 0), vec2(27, 0))),
  scene(7, 45, "Mend takes out every stitch.", :mend),
]

// `played` counts the scenes that are over, and `steps` is how far into this one it is.
pub type Rehearsal { played: Size = 0, steps: Size = 0 }

pub fn Rehearsal.new() -> Rehearsal { Rehearsal {} }

pub fn Rehearsal.scene(self) -> Scene { script[@played % script.size] }

fn Rehearsal.seconds(self) -> F32 { F32(@steps) * step_seconds }

pub fn Rehearsal.step(edit self) {
  @steps += 1
  if @seconds() >= @scene().seconds { (@played, @steps) = (@played + 1, 0) }
}

pub fn Rehearsal.wants_mending(self) -> Bool { @steps == 0 and @scene().business is :mend }

// Every other run through the script is mirrored.
pub fn Rehearsal.hand(self) -> Hand? {
  var acting = match @scene().business {
    :stroke(tool, from, to, seconds) => try @act(tool, seconds, progress => from.mix(to, progress))
    :cut_around(center) =>
      try @act(:shears, 0.7, progress => center + direction(progress * tau * 1.2) * vec2(9, 6))
    :zigzag(from, to) => try @act(
      :needle,
      6,
      progress => from.mix(to, progress) + vec2(0, 12) * to_and_fro(progress * 9),
    )
    else => return none
  }

  if @played / script.size % 2 == 1 { acting.at.x = -acting.at.x }
  acting
}

// Goes from 1 to -1 and back in each lap, at an even pace.
fn to_and_fro(laps: F32) -> F32 { abs(fract(laps) * 4 - 2) - 1 }

fn Rehearsal.act(self, tool: Tool, seconds: F32, path: fn(F32) -> Vec2) -> Hand? {
  elapsed = @seconds() - approach_seconds
  if elapsed > seconds + hold_seconds + lift_seconds { return none }
  entrance = vec2(-8, -10) * smoothstep(0, -approach_seconds, elapsed)
  is_pressed = 0 <= elapsed <= seconds + hold_seconds
  Hand { tool, at: path(smoothstep(0, seconds, elapsed)) + entrance, is_pressed }
}
