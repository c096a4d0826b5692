// What the GPU is told about each link.
import shading { Vec3, vec3 }
import ../rules/loom { LinkId }
import ./cloth { Cloth }
import ./tearing

// `along` reaches from the link to the next on its thread, and `across` to the thread beside it.
// `strain` is 1 at the point of snapping.
pub data Pose {
  at: Vec3,
  along: Vec3,
  across: Vec3 = vec3(0.2, 0.3, 0),
  bareness: F32,
  strain: F32,
  pleat: F32,
  is_joined: Bool,
  is_in_front: Bool,
}

pub fn of_links(cloth: Cloth) -> List<Pose> {
  var poses = List.filled_by(cloth.beads.size, link => Pose {
    at: cloth.beads[link].at,
    along: cloth.heading(link),
    bareness: cloth.beads[link].bareness,
    strain: tearing.strain_after(cloth, link),
    pleat: cloth.beads[link].pleat,
    is_joined: cloth.weave.joints[link] is :whole,
    is_in_front: is_in_front(cloth, link),
  })

  for crossing in cloth.weave.crossings {
    if not crossing.is_tied { continue }
    poses[crossing.warp].across = cloth.heading(crossing.weft)
    poses[crossing.weft].across = cloth.heading(crossing.warp)
  }

  poses
}

// Links are drawn in the order of the rows that they were woven in, which would hide those that
// have left their rows: spray, loose threads, and a weft that's been drawn tight.
fn is_in_front(cloth: Cloth, link: LinkId) -> Bool {
  bead = cloth.beads[link]
  is_on_hook = bead.bareness > 0 and cloth.snag is some(snag) and snag.has(link)
  is_drawn_weft =
    bead.pleat != 0 and loom.grain_of(link) == :weft and tearing.strain_after(cloth, link) > 0.55
  cloth.weave.is_flying[link] or bead.exposure > 0 or is_on_hook or is_drawn_weft
}

const floats_per_pose = 14

// Plain numbers pass from Wasm to the GPU as one block, where each record would become an object.
pub fn pack(poses: [Pose]) -> List<F32> {
  var floats = List<F32>()
  floats.reserve(poses.size * floats_per_pose)
  for pose in poses {
    for vector in [pose.at, pose.along, pose.across] {
      floats.extend([vector.x, vector.y, vector.z])
    }

    floats.extend([
      pose.bareness,
      pose.strain,
      pose.pleat,
      F32(Int(pose.is_joined)),
      F32(Int(pose.is_in_front)),
    ])
  }

  floats
}

pub fn unpack(floats: [F32], link: LinkId) -> Pose {
  start = link * floats_per_pose
  Pose {
    at: vector_at(floats, start),
    along: vector_at(floats, start + 3),
    across: vector_at(floats, start + 6),
    bareness: floats[start + 9],
    strain: floats[start + 10],
    pleat: floats[start + 11],
    is_joined: floats[start + 12] > 0.5,
    is_in_front: floats[start + 13] > 0.5,
  }
}

fn vector_at(floats: [F32], start: Size) -> Vec3 {
  vec3(floats[start], floats[start + 1], floats[start + 2])
}
