// Draws the silk. There's no surface, only one flat ribbon of floss for each link.
import gpu
import graphics { Fragment, RenderPass }
import shading { Rgb, Rgba, Vec2, abs, cos, saturate, smoothstep, vec2 }
import ../rules/loom { LinkId, link_count }
import ../silk/pose
import ../silk/space { in_picture }
import ./droplets
import ./light { Light }
import ./sheen

const links_per_row = 2 * loom.columns
const bare_radius: F32 = 0.06

// A cut across a ribbon. `side` reaches from its middle to one edge.
pub data Section { at: Vec2, side: Vec2, color: Rgb }
pub Section is vector

pub data Ribbon {
  middle: Section,
  half_length: Vec2,
  glint: F32,
  is_joined: Bool,
  is_in_front: Bool,
}

// A point on a ribbon, where `across` runs from -1 at one edge to 1 at the other.
data Floss { across: F32, color: Rgb }

pub fn lit(packed_poses: gpu.Buffer<F32>, lighting: Light) -> gpu.Buffer<Ribbon> {
  gpu.Buffer.filled_by(link_count, link => ribbon_of(packed_poses.items(), link, lighting))
}

// In the cloth, the warps lie flat and are broad enough to touch, and the finer wefts bind them. A
// bare thread twists up tight.
fn ribbon_of(packed_poses: [F32], link: LinkId, lighting: Light) -> Ribbon {
  (posed, lay) = (pose.unpack(packed_poses, link), pose.lay_of(packed_poses, link))
  along = in_picture(lay.along)
  flat = in_picture(lay.across) * (if loom.grain_of(link) == :warp { 0.58 } else { 0.2 })
  round = along.normalize_or_zero().perpendicular() * bare_radius
  side = flat.mix(if round.dot(flat) < 0 { -round } else { round }, posed.bareness)
  middle = Section {
    at: in_picture(posed.at),
    side,
    color: sheen.color_of(link, posed, lay, lighting),
  }

  Ribbon {
    middle,
    half_length: along * 0.5,
    glint: droplets.glint(link, posed, lighting.time),
    is_joined: posed.is_joined,
    is_in_front: posed.is_in_front,
  }
}

// Draws the sheet from one row up to another, without the links that are in front of it.
pub fn draw_rows(
  edit pass: RenderPass,
  ribbons: gpu.Buffer<Ribbon>,
  from: Size,
  to: Size,
  lighting: Light,
) {
  draw(edit pass, ribbons, from * links_per_row, (to - from) * links_per_row, false, lighting.pixel)
}

pub fn draw_links_in_front(edit pass: RenderPass, ribbons: gpu.Buffer<Ribbon>, lighting: Light) {
  draw(edit pass, ribbons, 0, link_count, true, lighting.pixel)
}

fn draw(
  edit pass: RenderPass,
  ribbons: gpu.Buffer<Ribbon>,
  first: LinkId,
  count: Size,
  in_front: Bool,
  pixel_size: F32,
) {
  claim RenderPass.draw(vertex_count: 6 * count, instance_count: 1) returned _

  camera = pass.camera
  pass.draw(
    :triangles,
    6 * count,
    1,
    :alpha,
    (vertex, _) => {
      (at, floss) =
        try vertex_of(ribbons.items(), first + vertex / 6, vertex % 6, in_front, pixel_size)
      (camera.project(at), floss)
    },
    (pixel, floss, _) => floss.color_at(pixel),
  )
}

// Each turn has six vertices, which are none if its link is in the other layer.
fn vertex_of(
  ribbons: [Ribbon],
  turn: LinkId,
  vertex: Size,
  in_front: Bool,
  pixel_size: F32,
) -> (Vec2, Floss)? {
  link = link_in_turn(turn)
  if ribbons[link].is_in_front != in_front { return none }
  corner = corner_of(vertex)
  end = end_of(ribbons, link, corner.x > 0)

  // The ribbon is given a margin in which its edge can fade.
  across = corner.y * (1 + pixel_size * 0.6 / max(end.side.length(), 0.02))
  (end.at + end.side * across, Floss { across, color: end.color })
}

// The six corners of a ribbon's two triangles.
fn corner_of(vertex: Size) -> Vec2 {
  corner = vertex % 3 + vertex / 3
  vec2(F32(corner / 2), F32(corner % 2)) * 2 - 1
}

// Rows are drawn from back to front, so that a crest hides the trough behind it. At each crossing
// the lower link goes first. This is a twill, in which a warp floats over two wefts and under one.
fn link_in_turn(turn: LinkId) -> LinkId {
  (column, row) = (turn / 2 % loom.columns, turn / 2 / loom.columns)
  is_warp_on_top = (column + row) % 3 != 0
  loom.link_at(if is_warp_on_top == (turn % 2 == 1) { :warp } else { :weft }, column, row)
}

// Every link has a turn to be drawn, among the turns of its own row.
pub proof fn has_a_turn(link: LinkId) {
  spec first = loom.row_of(link) * links_per_row

  claim any turn in first..first + links_per_row { link_in_turn(turn) == link }

  spec lower = first + 2 * loom.column_of(link)
  prove link_in_turn(lower) == link or link_in_turn(lower + 1) == link
}

// A ribbon meets the next one halfway, or tapers off at a loose end.
fn end_of(ribbons: [Ribbon], link: LinkId, is_forward: Bool) -> Section {
  ribbon = ribbons[link]
  if is_forward and ribbon.is_joined { return ribbon.middle.meet(ribbons[link + 1].middle) }
  if not is_forward and link > 0 and ribbons[link - 1].is_joined {
    return ribbon.middle.meet(ribbons[link - 1].middle)
  }

  reach = if is_forward { ribbon.half_length } else { -ribbon.half_length }
  Section { ..ribbon.middle, at: ribbon.middle.at + reach, side: ribbon.middle.side * 0.6 }
}

fn Section.meet(self, other: Section) -> Section {
  side = if other.side.dot(@side) < 0 { -other.side } else { other.side }
  (self + Section { ..other, side }) * 0.5
}

// A ribbon is rounded, and has three plies. Those fade out where they're too fine to show, or they
// would shimmer.
fn Floss.color_at(self, pixel: Fragment) -> Rgba {
  pixel_width = pixel.width_of(_ => @across)
  rounding = (0.3 - @across * @across) * 0.5 * smoothstep(1.1, 0.4, pixel_width)
    + cos(@across * 9.4) * 0.22 * smoothstep(0.36, 0.2, pixel_width)
  (@color * (1 + rounding)).with_alpha(saturate((1 - abs(@across)) / max(pixel_width, 0.01) + 0.5))
}
