// Draws the silk. There's no surface, only one flat ribbon of floss for each link.
import gpu
import graphics { Fragment, RenderPass }
import shading { Rgb, Rgba, Vec2, abs, cos, saturate, smoothstep, vec2 }
import ../rules/loom { LinkId, link_count }
import ../silk/pose { Pose }
import ../silk/space { in_picture }
import ./sheen

// A cut across a ribbon. `side` reaches from its middle to one edge.
pub data Section { at: Vec2, side: Vec2, color: Rgb }
pub Section is vector

pub data Ribbon { middle: Section, is_joined: Bool }

// A point on a ribbon, where `corner` runs from -1 to 1 along it and across it.
data Floss { corner: Vec2, color: Rgb }

pub fn lit(packed_poses: gpu.Buffer<F32>) -> gpu.Buffer<Ribbon> {
  gpu.Buffer.filled_by(link_count, link => ribbon_of(link, pose.unpack(packed_poses.items(), link)))
}

// The warps are broad enough to touch, and the finer wefts bind them.
fn ribbon_of(link: LinkId, lie: Pose) -> Ribbon {
  side = in_picture(lie.across) * (if loom.grain_of(link) == :warp { 0.56 } else { 0.2 })
  middle = Section { at: in_picture(lie.at), side, color: sheen.color_of(link, lie) }
  Ribbon { middle, is_joined: lie.is_joined }
}

pub fn draw(edit pass: RenderPass, ribbons: gpu.Buffer<Ribbon>) {
  camera = pass.camera
  pass.draw(
    :triangles,
    6 * link_count,
    1,
    :alpha,
    (vertex, _) => {
      corner = corner_of(vertex % 6)
      end = end_of(ribbons.items(), link_in_turn(vertex / 6), corner.x > 0)
      (camera.project(end.at + end.side * corner.y), Floss { corner, color: end.color })
    },
    (pixel, floss, _) => floss.color_at(pixel),
  )
}

// The six corners of a ribbon's two triangles.
fn corner_of(vertex: Size) -> Vec2 {
  corner = vertex % 3 + vertex / 3
  vec2(F32(corner / 2), F32(corner % 2)) * 2 - 1
}

// Rows are drawn from back to front, so that a crest hides the trough behind it. At each crossing
// the lower link goes first. This is a twill, in which a warp floats over two wefts and under one.
fn link_in_turn(turn: LinkId) -> LinkId {
  (column, row) = (turn / 2 % loom.columns, turn / 2 / loom.columns)
  is_warp_on_top = (column + row) % 3 != 0
  loom.link_at(if is_warp_on_top == (turn % 2 == 1) { :warp } else { :weft }, column, row)
}

// A ribbon meets the next one halfway.
fn end_of(ribbons: [Ribbon], link: LinkId, is_forward: Bool) -> Section {
  ribbon = ribbons[link]
  if is_forward and ribbon.is_joined { return (ribbon.middle + ribbons[link + 1].middle) * 0.5 }
  if not is_forward and link > 0 and ribbons[link - 1].is_joined {
    return (ribbon.middle + ribbons[link - 1].middle) * 0.5
  }

  ribbon.middle
}

// A ribbon is rounded, and has three plies. Those fade out where they're too fine to show, or they
// would shimmer.
fn Floss.color_at(self, pixel: Fragment) -> Rgba {
  pixel_width = pixel.width_of(_ => @corner.y)
  rounding = (0.3 - @corner.y * @corner.y) * 0.5 * smoothstep(1.1, 0.4, pixel_width)
    + cos(@corner.y * 9.4) * 0.22 * smoothstep(0.36, 0.2, pixel_width)
  (@color * (1 + rounding)).with_alpha(
    saturate((1 - abs(@corner.y)) / max(pixel_width, 0.01) + 0.5)
  )
}
