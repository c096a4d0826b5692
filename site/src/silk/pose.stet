// What the GPU is told about each link.
import shading { Vec2, Vec3, vec3 }
import ../rules/loom { LinkId, link_count }
import ../rules/weave { Stitch }
import ./bead { link_length }
import ./cloth { Cloth }
import ./space { in_picture }
import ./tearing

// `partner` is the link that crosses this one, or itself if none does. `strain` is 1 at the
// point of snapping, and `is_joined` says whether the thread goes on to the next link.
pub data Pose {
  at: Vec3,
  partner: LinkId,
  bareness: F32,
  strain: F32,
  pleat: F32,
  is_joined: Bool,
  is_in_front: Bool,
}

pub fn of_links(cloth: Cloth) -> List<Pose> {
  claim result.size == link_count
  claim every link in 0..link_count {
    identical(result[link].at, cloth.beads[link].at)
      and result[link].is_joined == (cloth.weave.joints[link] == :whole)
  }

  var poses = List.filled_by(link_count, link => Pose {
    at: cloth.beads[link].at,
    partner: link,
    bareness: cloth.beads[link].bareness,
    strain: tearing.strain_after(cloth, link),
    pleat: cloth.beads[link].pleat,
    is_joined: cloth.weave.joints[link] is :whole,
    is_in_front: is_in_front(cloth, link),
  })

  for crossing in cloth.weave.crossings {
    if not crossing.is_tied { continue }
    poses[crossing.warp].partner = crossing.weft
    poses[crossing.weft].partner = crossing.warp
  }

  poses
}

// Links are drawn in the order of the rows that they were woven in, which would hide those that
// have left their rows: spray, loose threads, a weft that's been drawn tight, and a scrap that's
// been sewn on somewhere else.
pub fn is_in_front(cloth: Cloth, link: LinkId) -> Bool {
  bead = cloth.beads[link]
  is_on_hook = bead.bareness > 0 and cloth.snag is some(snag) and snag.has(link)
  is_drawn_weft =
    bead.pleat != 0 and loom.grain_of(link) == :weft and tearing.strain_after(cloth, link) > 0.55
  is_patch = bead.is_sewn_on and (bead.at - space.home_of(link)).xy().length() > 8
  cloth.weave.is_flying[link] or is_patch or bead.exposure > 0 or is_on_hook or is_drawn_weft
}

// A stitch's ends are in the picture. It's drawn over the silk as far forward as `row`, or over all
// of it if that's `loom.rows`. `presence` falls from 1 to 0 as a mending takes it out.
pub data StitchPose { from: Vec2, to: Vec2, row: Int, presence: F32 = 1 }

// Each stitch goes wherever its two links are drawn.
pub fn of_stitch(stitch: Stitch, poses: [Pose]) -> StitchPose {
  (from, to) = (poses[stitch.from], poses[stitch.to])
  front_row = max(loom.row_of(stitch.from), loom.row_of(stitch.to))
  row = if from.is_in_front or to.is_in_front {
    loom.rows
  } else {
    min(front_row + 1, loom.rows - 1)
  }

  StitchPose { from: in_picture(from.at), to: in_picture(to.at), row }
}

pub fn of_stitches(cloth: Cloth, poses: [Pose]) -> List<StitchPose> {
  cloth.weave.stitches.filter_map(place => of_stitch(try place, poses))
}

pub const floats_per_pose = 9

// Whether these floats put a link at this place.
pub spec fn is_packed_at(floats: [F32], link: Int, at: Vec3) -> Bool {
  start = link * floats_per_pose
  0 <= start <= floats.size - floats_per_pose
    and identical(floats[start], at.x)
    and identical(floats[start + 1], at.y)
    and identical(floats[start + 2], at.z)
}

// Whether these floats say that a link's thread goes on, or else that it's parted.
pub spec fn is_packed_with_joint(floats: [F32], link: Int, is_joined: Bool) -> Bool {
  at = link * floats_per_pose + 7
  0 <= at < floats.size and (floats[at] > 0.5) == is_joined
}

// Plain numbers pass from Wasm to the GPU as one block, where each record would become an object.
pub fn pack(poses: [Pose]) -> List<F32> {
  claim result.size == poses.size * floats_per_pose
  claim every link in 0..poses.size { is_packed_at(result, link, poses[link].at) }
  claim every link in 0..poses.size { is_packed_with_joint(result, link, poses[link].is_joined) }

  var floats = List<F32>()
  floats.reserve(poses.size * floats_per_pose)
  for pose in poses {
    floats.extend([pose.at.x, pose.at.y, pose.at.z, F32(pose.partner)])
    floats.extend([pose.bareness, pose.strain, pose.pleat])
    floats.extend([F32(Int(pose.is_joined)), F32(Int(pose.is_in_front))])
  }

  floats
}

pub fn unpack(floats: [F32], link: LinkId) -> Pose {
  start = link * floats_per_pose
  Pose {
    at: vec3(floats[start], floats[start + 1], floats[start + 2]),
    partner: floats[start + 3].to_int_clamped(0, link_count - 1),
    bareness: floats[start + 4],
    strain: floats[start + 5],
    pleat: floats[start + 6],
    is_joined: floats[start + 7] > 0.5,
    is_in_front: floats[start + 8] > 0.5,
  }
}

// `along` reaches from a link to the next on its thread, and `across` to the thread beside it.
pub data Lay { along: Vec3, across: Vec3 }

// A link that nothing crosses is taken to lie flat.
pub fn lay_of(floats: [F32], link: LinkId) -> Lay {
  (along, partner) = (heading(floats, link), unpack(floats, link).partner)
  flat = if loom.grain_of(link) == :warp { vec3(0, 1, 0) } else { vec3(1, 0, 0) }
  Lay { along, across: if partner == link { flat } else { heading(floats, partner) } }
}

// A link that's parted at both ends has no neighbor to point it, so it lies as it was woven.
fn heading(floats: [F32], link: LinkId) -> Vec3 {
  behind = if link > 0 and unpack(floats, link - 1).is_joined { link - 1 } else { link }
  ahead = if link < link_count - 1 and unpack(floats, link).is_joined { link + 1 } else { link }
  if behind == ahead {
    return (if loom.grain_of(link) == :warp { vec3(1, 0, 0) } else { vec3(0, 1, 0) }) * link_length
  }

  (unpack(floats, ahead).at - unpack(floats, behind).at) / F32(max(ahead - behind, 1))
}
