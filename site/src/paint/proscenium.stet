// What's in front of the silk: the curtains, the valance, the footlights and the edge of the stage.
import shading { Rgb, Rgba, Vec2, abs, cos, exp, fract, rgb, saturate, sin, smoothstep, vec2 }
import ./light { Light }

const stage_edge: F32 = 34.5
const lamp_spacing: F32 = 17
const velvet = rgb(0.2, 0.006, 0.016)
const lamplight = rgb(1, 0.55, 0.2)
pub const gilt = rgb(0.75, 0.45, 0.12)

// The color is already scaled by its alpha. `top` is where the valance hangs from.
pub fn color_at(at: Vec2, top: F32, lighting: Light) -> Rgba {
  to_lamp = vec2((fract(at.x / lamp_spacing + 0.5) - 0.5) * lamp_spacing, at.y - stage_edge)
  var color = (lamplight * (exp((to_lamp * vec2(0.8, 1)).length() * -0.62) * 2.2)).with_alpha(0)
  color = lay(curtain(at, top, lighting), color)
  color = lay(valance(at, top, lighting), color)
  color = lay(footlight(to_lamp, lighting), color)
  lay(apron(at, lighting), color)
}

fn lay(front: Rgba, behind: Rgba) -> Rgba { behind.mix(front.rgb().opaque(), front.a) }

// Each curtain sweeps out to a cord, and hangs straight below it.
fn curtain(at: Vec2, top: F32, lighting: Light) -> Rgba {
  above_cord = saturate((-14 - at.y) / (-14 - top))
  sweep = above_cord * (2 - above_cord) * 17 + (1 - exp(max(at.y + 14, 0) * -0.09)) * 3.5
  inside = abs(at.x) - 89 + sweep + sin(lighting.time * 0.9 + at.y * 0.1) * sweep * 0.015
  if inside < -5 { return shading.transparent }

  fold = inside / (0.45 + sweep * 0.035)
  cloth = pile(fold + sin(fold * 0.43) * 1.4) * (0.4 + smoothstep(top, 36, at.y) * 0.8)
    * smoothstep(135, 80, abs(at.x))
  cord = lighting.coverage(abs(at.y + 14 + inside * 0.25) - 0.55)
  trimmed(cloth.mix(gilt * (0.45 + sin(at.x * 7 + at.y * 6) * 0.25), cord), inside, at.y, lighting)
}

// A row of swags.
fn valance(at: Vec2, top: F32, lighting: Light) -> Rgba {
  across = fract(at.x / 31 + 0.5) * 2 - 1
  drop = 6.5 - across * across * 3.6
  inside = top + drop - at.y
  if inside < -5 { return shading.transparent }
  trimmed(
    pile(inside / (drop + 3) * 26) * (0.6 * smoothstep(22, 0, inside)),
    inside,
    at.x,
    lighting,
  )
}

fn pile(fold: F32) -> Rgb { velvet * (0.14 + (sin(fold) * 0.5 + 0.5).powi(2)) }

// Gives a drape an edge of gold braid, and a shadow beyond that.
fn trimmed(cloth: Rgb, inside: F32, along: F32, lighting: Light) -> Rgba {
  braid = gilt * (0.36 + sin(along * 9 + inside * 6) * 0.18)
  cover = lighting.coverage(-inside)
  (cloth.mix(braid, lighting.coverage(inside - 0.6)) * cover).with_alpha(
    max(cover, smoothstep(-5, 1.5, inside) * 0.75)
  )
}

// A brass shell, seen from behind.
fn footlight(to_lamp: Vec2, lighting: Light) -> Rgba {
  if to_lamp.length() > 3 { return shading.transparent }
  rib = abs(cos(to_lamp.x.atan2(0.6 - to_lamp.y) * 8))
  outside = to_lamp.length() - 1.9 - rib * 0.2
  (gilt * (0.02 + rib * 0.07 + smoothstep(-0.45, 0, outside) * 0.9)).with_alpha(
    lighting.coverage(outside)
  )
}

fn apron(at: Vec2, lighting: Light) -> Rgba {
  below = at.y - stage_edge
  molding = gilt * ((0.3 + cos(below * 5) * 0.2) * smoothstep(150, 0, abs(at.x)))
  front = rgb(0.004, 0.002, 0.003) + rgb(0.02, 0.004, 0.004) * exp(max(below, 0) * -0.25)
  front.mix(molding, lighting.coverage(below - 0.7)).with_alpha(lighting.coverage(-below))
}
