// Puts a frame together, from back to front.
import browser
import gpu
import graphics { Frame }
import shading { Camera2d, black, vec2 }
import ./ribbons

// The part of the picture that a window shows. The whole sheet always fits.
pub fn camera(width: F64, height: F64) -> Camera2d {
  aspect = F32(max(width, 1.0) / max(height, 1.0))
  size = vec2(aspect, 1) * max(184 / aspect, 100)
  Camera2d { top_left: size * vec2(-0.5, -0.6), size }
}

pub fn draw(canvas: HTMLCanvasElement, packed_poses: [F32]) {
  var frame = Frame.new(canvas)
  window = camera(F64(frame.width), F64(frame.height))
  height = frame.height
  silk = ribbons.lit(gpu.Buffer.of(packed_poses))
  frame.render_to_screen(black, (edit pass) => {
    pass.camera = window
    ribbons.draw(edit pass, silk, window.size.y / F32(height))
  })
}
