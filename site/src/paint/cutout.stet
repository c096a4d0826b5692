// Props are flat shapes, as if cut from card and painted, and some of them hang on wires.
import gpu
import graphics { RenderPass }
import shading { Quad, Rgb, Rgba, Vec2, abs, black, saturate, smoothstep, transparent, vec2 }
import ./light { Light }

// `turn` is clockwise, in radians. `action` is the state of a moving part, if it has one.
pub data Cutout { at: Vec2, radius: F32, turn: F32 = 0, action: F32 = 0 }

// One pixel of a cutout that's being painted. `at` runs from -1 to 1 across the cutout.
pub type Brush { pub readonly at: Vec2, pixel: F32, color: Rgba = transparent }

// Paints a shape over what's there, given the distance to its edge, which is negative inside it.
pub fn Brush.paint(edit self, distance: F32, color: Rgb) {
  @color = @color.mix(color.opaque(), smoothstep(@pixel, -@pixel, distance))
}

// The same for a separate piece of card, which casts a little shadow.
pub fn Brush.paste(edit self, distance: F32, color: Rgb) {
  @color = @color.mix(black.opaque(), smoothstep(0.08, -0.05, distance) * 0.6)
  @paint(distance, color)
}

pub fn draw(
  edit pass: RenderPass,
  cutouts: [Cutout],
  lighting: Light,
  design: pure fn(edit Brush, Cutout),
) {
  pass.draw_quads(
    gpu.Buffer.of(cutouts),
    :premultiplied,
    card => Quad.rectangle(card.at, vec2(2, 2) * card.radius, card.turn),
    (pixel, card) => {
      var brush = Brush { at: pixel.uv * 2 - 1, pixel: lighting.pixel * 0.8 / card.radius }
      design(edit brush, card)
      brush.color
    },
  )
}

pub data Wire { from: Vec2, to: Vec2 }

pub fn draw_wires(edit pass: RenderPass, wires: [Wire], color: Rgba) {
  pass.draw_quads(
    gpu.Buffer.of(wires),
    :alpha,
    wire => Quad.stroke(wire.from, wire.to, 0.16),
    (pixel, _) => color.rgb().with_alpha(color.a * (1 - abs(pixel.uv.y * 2 - 1))),
  )
}

// These give the distance from a point to the edge of a shape.

pub fn disc(at: Vec2, center: Vec2, radius: F32) -> F32 { (at - center).length() - radius }

pub fn ring(at: Vec2, center: Vec2, radius: F32, width: F32) -> F32 {
  abs(disc(at, center, radius)) - width / 2
}

// A rod whose radius changes evenly from one end to the other.
pub fn rod(at: Vec2, from: Vec2, to: Vec2, from_radius: F32, to_radius: F32) -> F32 {
  along = saturate((at - from).dot(to - from) / (to - from).length_squared())
  disc(at, from.mix(to, along), shading.mix(from_radius, to_radius, along))
}
