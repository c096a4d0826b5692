// How the ship looks.
import graphics { RenderPass }
import shading { Rgb, Vec2, abs, fract, rgb, sin, smoothstep, vec2 }
import ../ship { Ship }
import ./cutout { Brush, Cutout, disc, rod }
import ./light { Light }

const timber = rgb(0.13, 0.04, 0.015)
const canvas = rgb(1, 0.9, 0.7)
const scarlet = rgb(0.7, 0.04, 0.03)
const lamplight = rgb(1, 0.7, 0.2)

// As it sinks, it tips up and dwindles into the dark.
pub fn draw(edit pass: RenderPass, vessel: Ship, lighting: Light) {
  if vessel.afloat == 0 or abs(vessel.facing) < 0.02 { return }
  sunk = 1 - vessel.afloat
  card = Cutout {
    at: vessel.at + vec2(0, -3.6).rotate(shading.direction(vessel.pitch)) + vec2(0, sunk * 7),
    radius: 9 * vessel.afloat.sqrt(),
    turn: vessel.pitch + sunk * vessel.facing * 1.6,
    action: vessel.facing,
  }

  lit = lighting.cue.lamp * 0.3 + lighting.cue.wash * 0.6 + 0.42
  cutout.draw(edit pass, [card], lighting, (edit brush, drawn) => {
    at = brush.at / vec2(drawn.action, 1)
    paint_rigging(edit brush, at, lit)
    paint_hull(edit brush, at, lit)
    flutter = vec2(0, sin(at.x * 22 - lighting.time * 9) * 0.018)
    brush.paint(rod(at + flutter, vec2(0.02, -0.9), vec2(0.3, -0.9), 0.035, 0.004), scarlet * lit)
  })
}

fn paint_rigging(edit brush: Brush, at: Vec2, lit: Rgb) {
  brush.paint(rod(at, vec2(0.5, 0.2), vec2(0.94, 0), 0.018, 0.008), timber * lit)
  jib = max(
    max(0.58 - at.x, at.y - 0.06 + (at.x - 0.58) * 0.25),
    (at.x - 0.92) * 0.68 - at.y * 0.73,
  )
  brush.paint(jib, canvas * lit * 0.85)
  for mast in 0..3 {
    x = F32(mast) * 0.35 - 0.36
    height: F32 = if mast == 1 { 1 } else { 0.72 + F32(mast) * 0.04 }
    brush.paint(rod(at, vec2(x, 0.3), vec2(x, 0.07 - height), 0.016, 0.01), timber * lit)
    for tier in 0..3 {
      middle = vec2(x + 0.02, 0.12 - height * (0.17 + F32(tier) * (0.35 - F32(tier) * 0.025)))
      paint_sail(edit brush, at - middle, vec2(0.17, 0.165) * (height * (1 - F32(tier) * 0.2)), lit)
    }
  }
}

// A square sail, which bellies out toward the bow.
fn paint_sail(edit brush: Brush, at: Vec2, half_size: Vec2, lit: Rgb) {
  x = at.x + ((at.y / half_size.y).powi(2) - 0.6) * 0.04
  edge = max(abs(x) - half_size.x - at.y * 0.12, abs(at.y) - half_size.y)
  brush.paint(edge, canvas * lit * (0.5 + smoothstep(-0.18, 0.1, x) * 0.5))
}

fn paint_hull(edit brush: Brush, at: Vec2, lit: Rgb) {
  below_deck = at.y - 0.24 + at.x * at.x * 0.25 + smoothstep(-0.36, -0.4, at.x) * 0.08
  hull = max(-below_deck, (((at - vec2(0, 0.1)) / vec2(0.66, 0.46)).length() - 1) * 0.5)
  brush.paint(hull, timber * lit)
  brush.paint(max(hull, below_deck - 0.13), scarlet * lit * 0.6)
  brush.paint(max(hull, below_deck - 0.025), lamplight * lit)
  porthole = disc(vec2((fract(at.x * 7) - 0.5) / 7, below_deck), vec2(0, 0.08), 0.022)
  brush.paint(max(hull + 0.03, porthole), lamplight)
}
