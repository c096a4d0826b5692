// The pasteboard sun, moon, stars and clouds that hang from the flies, and a lighthouse.
import graphics { RenderPass }
import math { tau }
import shading { Rgb, Vec2, abs, cos, exp, fract, mix, random, rgb, sin, smoothstep, vec2 }
import ./cutout { Brush, Cutout, Wire, disc, ring, rod }
import ./light { Light }

const lantern = vec2(59, -43.6)
const gold = rgb(1, 0.62, 0.16)
const cream = rgb(1, 0.93, 0.72)

// `top` is where the valance hides whatever has been hauled up.
pub fn draw(edit pass: RenderPass, top: F32, lighting: Light) {
  sun = Cutout { at: lighting.sun_at, radius: 9.5, action: lighting.time * 0.06 }
  moon = Cutout { at: lighting.moon_at, radius: 7, turn: sin(lighting.time * 0.6) * 0.06 }
  stars = List.filled_by(17, k => hang_star(k, top, lighting))
  clouds = List.filled_by(8, k => hang_cloud(k, top, lighting))
  wires = (stars + clouds + [sun, moon]).map(card => Wire {
    from: card.at,
    to: vec2(card.at.x, top - 30),
  })

  cutout.draw_wires(edit pass, wires, cream.with_alpha(0.09))
  cutout.draw(edit pass, stars, lighting, (edit brush, card) => paint_star(edit brush, card.action))
  cutout.draw(edit pass, [sun], lighting, (edit brush, card) => paint_sun(edit brush, card.action))
  cutout.draw(edit pass, [moon], lighting, (edit brush, _) => paint_moon(edit brush))
  cutout.draw(
    edit pass,
    clouds,
    lighting,
    (edit brush, card) => paint_cloud(edit brush, card.action, lighting),
  )

  tower = Cutout { at: lantern + vec2(0, 6.6), radius: 11 }
  cutout.draw(
    edit pass,
    [tower],
    lighting,
    (edit brush, _) => paint_lighthouse(edit brush, lighting),
  )
}

// The lighthouse's beam, which sweeps across the sky at night and in a storm.
pub fn beam(at: Vec2, lighting: Light) -> Rgb {
  (away, facing) = (at - lantern, sin(lighting.time * 0.5))
  cone =
    smoothstep(0.16, 0.03, abs(away.y) / (abs(away.x) + 5)) * smoothstep(0, 1.5, away.x * facing)
  glow = cone * exp(-abs(away.x) / (abs(facing) * 30 + 1)) * 0.4 + exp(away.length() * -0.6)
  cream * (glow * max(lighting.cue.night, lighting.storm))
}

// The stars are let down on a clear night. Each one spins on its wire.
fn hang_star(k: Int, top: F32, lighting: Light) -> Cutout {
  height = mix(
    top - 5,
    mix(top + 10, -42, fract(F32(k) * 0.618)),
    lighting.cue.night * (1 - lighting.storm),
  )
  Cutout {
    at: vec2(F32(k) * 8.4 - 70 + random(k) * 5, height),
    radius: 1.1 + random(k + 40) * 0.9,
    action: abs(cos(lighting.time * (0.4 + random(k + 80)) + F32(k))),
  }
}

// Half of the clouds are only let down in a storm.
fn hang_cloud(k: Int, top: F32, lighting: Light) -> Cutout {
  lowered = if k % 2 == 0 { 1 } else { lighting.storm }
  x = F32(k) * 17 - 64 + sin(lighting.time * 0.09 + F32(k) * 2) * 5
  y = mix(top - 12, mix(top + 14, -47, fract(F32(k) * 0.37 + 0.55)), lowered)
  turn = sin(lighting.time * 1.1 + F32(k)) * (0.02 + lighting.storm * 0.06)
  Cutout { at: vec2(x, y), radius: 9 + random(k + 7) * 5, turn, action: F32(k) }
}

fn paint_star(edit brush: Brush, width: F32) {
  at = brush.at / vec2(0.3 + width * 0.7, 1)
  point = fract(at.x.atan2(0.001 - at.y) / tau * 5 + 0.5) - 0.5
  brush.paint(
    at.length() * (1 + abs(point) * 2.6) - 0.9,
    gold.mix(cream, width) * (0.75 + point * 0.8),
  )
}

fn paint_sun(edit brush: Brush, spin: F32) {
  at = brush.at
  ray = (at.x.atan2(at.y + 0.001) + spin) / tau * 14
  brush.paint(at.length() - 0.78 + abs(fract(ray + 0.5) - 0.5) * 0.7, rgb(1, 0.3, 0.06))
  brush.paint(at.length() - 0.95 + abs(fract(ray) - 0.5) * 1.1, gold)
  brush.paint(at.length() - 0.54, rgb(0.9, 0.3, 0.05))
  brush.paint(at.length() - 0.51, cream.mix(gold, smoothstep(0, 0.6, at.length())))
  paint_sleeping_face(edit brush, rgb(0.7, 0.2, 0.03))
}

fn paint_moon(edit brush: Brush) {
  brush.paint(
    brush.at.length() - 0.76,
    cream.mix(rgb(0.5, 0.6, 0.75), smoothstep(0.3, 1.2, disc(brush.at, vec2(-0.2, -0.2), 0))),
  )
  paint_sleeping_face(edit brush, rgb(0.25, 0.3, 0.45))
}

fn paint_sleeping_face(edit brush: Brush, ink: Rgb) {
  at = vec2(abs(brush.at.x), brush.at.y)
  brush.paint(max(ring(at, vec2(0.2, -0.14), 0.1, 0.025), -0.11 - at.y), ink)
  brush.paint(max(ring(at, vec2(0, 0.08), 0.17, 0.025), 0.19 - at.y), ink)
}

// A row of round puffs with a flat bottom, lit from the horizon.
fn paint_cloud(edit brush: Brush, variety: F32, lighting: Light) {
  (at, cue) = (brush.at, lighting.cue)
  shade =
    (cue.middle_sky * 1.3 + cue.wash * 0.3).mix(cue.horizon * 0.9, smoothstep(-0.35, 0.3, at.y))
  for puff in 0..5 {
    x = F32((puff + 1) / 2) * (if puff % 2 == 0 { 0.33 } else { -0.33 })
    radius = 0.37 - abs(x) * 0.28 + sin(variety * 3 + F32(puff) * 2) * 0.05
    edge = max(disc(at, vec2(x, 0.25 - radius), radius), at.y - 0.18)
    brush.paint(edge, shade + cue.lamp * (smoothstep(-0.05, 0, edge) * 0.13))
  }
}

fn paint_lighthouse(edit brush: Brush, lighting: Light) {
  at = brush.at
  lit = (lighting.cue.lamp * 0.4 + lighting.cue.wash) * (0.75 - at.x * 2.2).clamp(0.3, 1.1)
  (red, iron) = (rgb(0.55, 0.04, 0.03) * lit, rgb(0.02, 0.02, 0.035))
  tower = max(abs(at.x) - 0.13 - at.y * 0.07, abs(at.y - 0.1) - 0.6)
  brush.paint(tower, cream * lit)
  brush.paint(max(tower, (abs(fract(at.y * 2.8 + at.x) - 0.5) - 0.25) / 3), red)
  brush.paint(max(abs(at.x) - 0.075, abs(at.y + 0.6) - 0.09), rgb(1, 0.85, 0.4))
  brush.paint(rod(at, vec2(-0.13, -0.5), vec2(0.13, -0.5), 0.02, 0.02), iron)
  brush.paint(max(abs(at.x) * 0.8 - (at.y + 0.85) * 0.6, at.y + 0.68), red)

  crag = 0.42 + at.x * at.x * 0.7 + abs(sin(at.x * 9 + 1)) * 0.07 - at.y
  brush.paint(max(crag, at.y - 0.95), iron + lit * (smoothstep(-0.06, 0, crag) * 0.07))
}
