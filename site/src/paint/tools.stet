// The pins in the sheet, and the tool in the designer's hand.
import graphics { RenderPass }
import shading { Vec2, abs, direction, rgb, sin, smoothstep, vec2 }
import ../sea { Snapshot }
import ./cutout { Brush, Cutout, Wire, disc, ring, rod }
import ./light { Light }

const steel = rgb(0.72, 0.76, 0.8)
const brass = rgb(0.95, 0.58, 0.14)
const coral = rgb(0.85, 0.06, 0.04)

pub fn draw(edit pass: RenderPass, snapshot: Snapshot, lighting: Light) {
  pins = snapshot.pins.map(at => Cutout { at, radius: 6, turn: at.x * 0.004 })
  cutout.draw(edit pass, pins, lighting, (edit brush, _) => pin(edit brush))

  hand = snapshot.hand else return
  match hand.tool {
    :gust => {
      fan = Cutout {
        at: hand.at,
        radius: 5.5,
        turn: sin(lighting.time * 13) * (if hand.is_pressed { 0.45 } else { 0 }),
      }

      cutout.draw(edit pass, [fan], lighting, (edit brush, _) => paper_fan(edit brush))
    }
    :hook => draw_hook(edit pass, snapshot.hooked_at else hand.at, hand.at, lighting)
    :shears => {
      gape: F32 = if hand.is_pressed { 0.25 + sin(lighting.time * 22) * 0.15 } else { 0.35 }
      pair = Cutout { at: hand.at, radius: 7.5, turn: -0.4, action: gape }
      cutout.draw(
        edit pass,
        [pair],
        lighting,
        (edit brush, card) => shears(edit brush, card.action),
      )
    }
    :pin => {
      // A ring shows where the hand is, since the keyboard has no cursor.
      marker = Cutout { at: hand.at, radius: 1.5 }
      cutout.draw(
        edit pass,
        [marker],
        lighting,
        (edit brush, _) => brush.paste(ring(brush.at, Vec2.zero(), 0.7, 0.2), brass),
      )
    }
    :needle => {
      bob: F32 = if hand.is_pressed { sin(lighting.time * 18) * 0.12 } else { 0 }
      card = Cutout { at: hand.at, radius: 11, turn: 0.6 + bob }
      cutout.draw(edit pass, [card], lighting, (edit brush, _) => needle(edit brush))
    }
  }
}

// The hook stays on its thread, and a line runs from its eye to the hand.
fn draw_hook(edit pass: RenderPass, at: Vec2, hand_at: Vec2, lighting: Light) {
  upward = (hand_at - at - vec2(0, 1.5)).normalize_or_zero()
  if (hand_at - at).length() > 4 {
    cutout.draw_wires(edit pass, [Wire { from: at + upward * 2.9, to: hand_at }], brass.opaque())
  }

  card = Cutout { at: at - upward * 0.9, radius: 4.5, turn: upward.x.atan2(-upward.y) }
  cutout.draw(edit pass, [card], lighting, (edit brush, _) => hook(edit brush))
}

fn pin(edit brush: Brush) {
  at = brush.at
  brush.paste(disc(at * vec2(1, 1.4), Vec2.zero(), 0.14), brass * 0.7)
  brush.paste(rod(at, Vec2.zero(), vec2(0, -0.6), 0.02, 0.035), steel)
  gleam = smoothstep(0.1, 0, disc(at, vec2(-0.07, -0.73), 0))
  brush.paste(disc(at, vec2(0, -0.66), 0.21), coral * smoothstep(-0.3, -0.8, at.y) + gleam * 0.8)
}

fn hook(edit brush: Brush) {
  at = brush.at
  bend = max(ring(at, vec2(0, -0.15), 0.2, 0.09), -0.15 - at.y)
  shank = rod(at, vec2(0.2, -0.15), vec2(0.03, -0.68), 0.045, 0.04)
  point = rod(at, vec2(-0.2, -0.15), vec2(-0.19, -0.4), 0.045, 0.005)
  brush.paste(min(min(bend, shank), min(point, ring(at, vec2(0, -0.78), 0.09, 0.06))), brass)
}

fn shears(edit brush: Brush, gape: F32) {
  pivot = vec2(-0.2, 0)
  for side in 0..2 {
    at = ((brush.at - pivot) * vec2(1, F32(side) * 2 - 1)).rotate(direction(gape))
    brush.paste(
      rod(at, vec2(-0.2, 0), vec2(0.66, 0), 0.055, 0.005),
      steel * (0.7 + F32(side) * 0.3),
    )
    brush.paste(ring(at * vec2(0.8, 1), vec2(-0.29, 0.06), 0.12, 0.06), brass)
  }

  brush.paint(disc(brush.at, pivot, 0.028), brass * 0.3)
}

// Its point is at the hand, and a tail of gold thread hangs from its eye.
fn needle(edit brush: Brush) {
  at = brush.at
  eye = rod(at, vec2(0, -0.7), vec2(0, -0.79), 0.01, 0.016)
  brush.paste(max(rod(at, Vec2.zero(), vec2(0, -0.8), 0.004, 0.042), -eye), steel)
  tail = max(ring(at, vec2(0.14, -0.56), 0.23, 0.036), min(-at.x, 0.3 - at.x) + max(at.y + 0.56, 0))
  brush.paste(tail, brass)
}

fn paper_fan(edit brush: Brush) {
  at = brush.at - vec2(0, 0.35)
  fold = abs(sin(at.x.atan2(0.001 - at.y) * 9))
  outline = max(at.length() - 0.74 - fold * 0.035, abs(at.x) * 0.5 + at.y * 0.87)
  paper = rgb(0.95, 0.85, 0.65).mix(coral, smoothstep(0.6, 0.62, at.length()))
  brush.paste(
    outline,
    (brass * 0.5).mix(paper, smoothstep(0.26, 0.28, at.length())) * (0.5 + fold * 0.5),
  )
}
