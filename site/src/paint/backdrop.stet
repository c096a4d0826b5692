// What's behind and beneath the silk: a painted sky, rows of pasteboard waves, and the boards.
import shading {
  Rgb, Rgba, Vec2, abs, exp, floor, fract, noise, rgb, sin, smoothstep, transparent, vec2,
}
import ./light { Light }

const horizon: F32 = -30
const back_of_stage: F32 = -21

pub fn sky(at: Vec2, lighting: Light) -> Rgb {
  cue = lighting.cue
  brushwork = noise(at * vec2(0.035, 0.4)) * 0.7 + noise(at * vec2(0.12, 1.7)) * 0.3
  height = horizon - at.y + brushwork * 4 - 2
  paint = cue.middle_sky
    .mix(cue.high_sky, smoothstep(6, 34, height))
    .mix(cue.horizon, exp(max(height, 0) * -0.17))
  paint + cue.lamp * (
    exp((at - lighting.lamp_at()).length() * -0.16) * 0.55 * (1 - lighting.storm * 0.7)
  )
}

// Everything below the horizon, with its color already scaled by its alpha.
pub fn ground(at: Vec2, lighting: Light) -> Rgba {
  if at.y < horizon - 4 { return transparent }
  if at.y > back_of_stage { return boards(at, lighting).opaque() }
  var color = transparent
  for row in 0..3 {
    flat = wave_flat(at, F32(row), lighting)
    color = color.mix(flat.rgb().opaque(), flat.a)
  }

  color
}

// A strip of scalloped pasteboard, which a crank rocks from side to side.
fn wave_flat(at: Vec2, row: F32, lighting: Light) -> Rgba {
  crank = lighting.time * 0.8 + row * 2.4
  scallop = fract((at.x + sin(crank) * 2.5) / (7 + row * 2) + row * 0.37) * 2 - 1
  depth =
    at.y - (horizon + row * 2.6 - scallop * scallop * (1.2 + row * 0.35) + sin(crank + 1.5) * 0.3)
  cue = lighting.cue
  paint = rgb(0.012, 0.05, 0.15).mix(rgb(0.004, 0.012, 0.06), smoothstep(0, 3, depth))
  edged = paint.mix(rgb(0.25, 0.3, 0.4), lighting.coverage(depth - 0.22))
  (edged * (cue.lamp * 0.6 + cue.wash) + cue.horizon * (0.05 - row * 0.022)).with_alpha(
    lighting.coverage(-depth)
  )
}

fn boards(at: Vec2, lighting: Light) -> Rgb {
  plank = floor(at.y / 3.2)
  along = at.x / 46 + plank * 0.37
  grain = noise(vec2(at.x * 0.08 + plank * 9, at.y * 3)) * 0.5
    + noise(vec2(floor(along), plank) * 7.3) * 0.5
  seam = min((0.5 - abs(fract(at.y / 3.2) - 0.5)) * 3.2, (0.5 - abs(fract(along) - 0.5)) * 46)
  wood = rgb(0.075, 0.034, 0.02) * ((0.5 + grain) * (1 - lighting.coverage(seam - 0.06) * 0.7))
  wood * (
    lighting.cue.wash * (0.2 + smoothstep(back_of_stage, 0, at.y) * 0.5)
      + smoothstep(5, 40, at.y) * 0.7 + 0.08
  )
}
