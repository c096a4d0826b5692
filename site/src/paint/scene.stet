// Puts a frame together, from back to front.
import browser
import gpu
import graphics { Frame, RenderPass }
import shading { Camera2d, Vec2, black, vec2 }
import ../rules/loom
import ../sea { Snapshot }
import ../ship
import ../silk/pose { StitchPose }
import ./backdrop
import ./droplets
import ./light { Light }
import ./needlework
import ./paper_ship
import ./proscenium
import ./ribbons { Ribbon }
import ./scenery
import ./tools

// In a tall window, the valance hangs no higher than this.
const highest_valance: F32 = -100

const stage_center = vec2(0, -9.5)
const stage_size = vec2(184, 110)

// The part of the picture that a window shows. The whole stage always fits.
pub fn camera(width: F64, height: F64) -> Camera2d {
  aspect = F32(max(width, 1.0) / max(height, 1.0))
  size = vec2(aspect, 1) * max(stage_size.x / aspect, stage_size.y)
  Camera2d { top_left: stage_center - size / 2, size }
}

// The nearest point that every window shows.
pub fn keep_in_sight(point: Vec2) -> Vec2 {
  point.max(stage_center - stage_size / 2).min(stage_center + stage_size / 2)
}

pub fn draw(canvas: HTMLCanvasElement, snapshot: Snapshot) {
  // Each link's turn comes, whether it lies in its row or in front of the sheet.
  claim every turn in 0..24_000 {
    every layer: Bool {
      any ribbons.draw(_, _, first, count, in_front, _) returned _ {
        in_front == layer and first <= turn < first + count
      }
    }
  }

  var frame = Frame.new(canvas)
  window = camera(F64(frame.width), F64(frame.height))
  lighting = Light(snapshot.time, snapshot.wind, window.size.y / F32(frame.height))
  silk = ribbons.lit(gpu.Buffer.of(snapshot.packed_poses), lighting)
  top = max(window.top_left.y, highest_valance)
  frame.render_to_screen(black, (edit pass) => {
    pass.camera = window
    pass.fill(
      pixel => backdrop.sky(pixel.position_2d(), lighting)
        + scenery.beam(pixel.position_2d(), lighting)
    )
    scenery.draw(edit pass, top, lighting)
    pass.fill_with_alpha(:premultiplied, pixel => backdrop.ground(pixel.position_2d(), lighting))
    draw_sheet(edit pass, silk, snapshot.stitches, 0, ship.row, lighting)
    paper_ship.draw(edit pass, snapshot.ship, lighting)
    draw_sheet(edit pass, silk, snapshot.stitches, ship.row, loom.rows, lighting)
    ribbons.draw_links_in_front(edit pass, silk, lighting)
    needlework.draw_rows(edit pass, snapshot.stitches, loom.rows, loom.rows + 1, lighting)
    droplets.draw(edit pass, silk)
    pass.fill_with_alpha(
      :premultiplied,
      pixel => proscenium.color_at(pixel.position_2d(), top, lighting),
    )
    tools.draw(edit pass, snapshot, lighting)
  })
}

// Silk that has stitches is drawn three rows at a time, so that a crest hides those behind it.
fn draw_sheet(
  edit pass: RenderPass,
  silk: gpu.Buffer<Ribbon>,
  stitches: [StitchPose],
  from: Size,
  to: Size,
  lighting: Light,
) {
  // A row has 320 links.
  claim every turn in from * 320..to * 320 {
    any ribbons.draw(_, _, first, count, in_front, _) returned _ {
      not in_front and first <= turn < first + count
    }
  }

  var row = from
  while row < to {
    next = if stitches.is_empty() { to } else { min(row + 3, to) }
    ribbons.draw_rows(edit pass, silk, row, next, lighting)
    needlework.draw_rows(edit pass, stitches, row, next, lighting)
    row = next
  }
}
