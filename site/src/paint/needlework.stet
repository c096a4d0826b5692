// Draws each stitch as a plump, twisted strand of gold, which narrows into its holes.
import gpu
import graphics { RenderPass }
import shading { Quad, Rgba, Vec2, abs, rgb, saturate, sin, smoothstep, sqrt, vec2 }
import ../silk/pose { StitchPose }
import ./light { Light }

const gold = rgb(1, 0.56, 0.07)
const gleam = rgb(1, 0.92, 0.55)
const shadow = rgb(0.03, 0.012, 0)

// Draws the stitches that lie on the rows from one up to another.
pub fn draw_rows(
  edit pass: RenderPass,
  stitches: [StitchPose],
  from: Int,
  to: Int,
  lighting: Light,
) {
  on_rows = stitches.filter(stitch => from <= stitch.row < to)
  if on_rows.is_empty() { return }

  // A stitch is never too fine to see, however small the window.
  radius = max(0.46, lighting.pixel * 1.1)
  pass.draw_quads(
    gpu.Buffer.of(on_rows),
    :alpha,
    stitch => {
      margin = heading_of(stitch) * radius
      Quad.stroke(stitch.from - margin, stitch.to + margin, radius * 2)
    },
    (pixel, stitch) => color_at(pixel.position_2d(), stitch, radius, lighting),
  )
}

fn heading_of(stitch: StitchPose) -> Vec2 {
  (stitch.to - stitch.from + vec2(0.001, 0)).normalize_or_zero()
}

// Gold keeps most of its brightness at night, and has a dark edge to set it off by day.
fn color_at(point: Vec2, stitch: StitchPose, radius: F32, lighting: Light) -> Rgba {
  heading = heading_of(stitch)
  along = (point - stitch.from.mix(stitch.to, 0.5)).dot(heading)
  across = (point - stitch.from).dot(heading.perpendicular())
  to_hole = max((stitch.to - stitch.from).length() / 2, 0.6) - abs(along)
  width = radius * sqrt(saturate(to_hole - 0.08))
  outside = max(abs(across) - width, 0.08 - to_hole)

  twist = sin(along * 7 + across * 8) * smoothstep(0.35, 0.15, lighting.pixel)
  shine = smoothstep(radius * 0.7, 0, abs(across)) * saturate(to_hole) * (0.4 + twist * 0.3)
  strand = gold.mix(gleam, shine) * (0.8 + lighting.cue.lamp.g * 0.2 + twist * 0.2)
  cover = smoothstep(lighting.pixel * 0.6, -lighting.pixel * 0.6, outside)
  shade = smoothstep(radius * 0.9, 0, outside) * 0.8
  shadow.mix(strand, cover).with_alpha(max(cover, shade) * stitch.presence)
}
