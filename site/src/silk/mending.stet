// Mending weaves the same links into a whole sheet again. The new sheet is there from the start,
// and each link is drawn gliding to its place in it, from left to right.
import shading { smoothstep }
import ../rules/loom { LinkId, link_count }
import ./air { Air }
import ./bead { step_seconds }
import ./cloth { Cloth }
import ./pose { Pose, StitchPose }

const mending_seconds: F32 = 3.5

// `progress` runs from 0 to 1.
pub type Mending { pub readonly torn: Cloth, progress: F32 = 0 }

pub fn Mending.new(take torn: Cloth) -> Mending { Mending { torn } }

pub fn Mending.step(edit self, air: Air) {
  @torn.step(air, is_untouched: true)
  @progress += step_seconds / mending_seconds
}

pub fn Mending.is_done(self) -> Bool { @progress >= 1 }

pub fn Mending.poses(self, whole: Cloth) -> List<Pose> {
  (before, after) = (pose.of_links(@torn), pose.of_links(whole))
  List.filled_by(link_count, link => between(before[link], after[link], @stage_of(link)))
}

// The torn sheet's stitches fade away as their links glide home.
pub fn Mending.stitches(self, poses: [Pose]) -> List<StitchPose> {
  @torn.weave.stitches.filter_map(place => {
    stitch = try place
    stage = max(@stage_of(stitch.from), @stage_of(stitch.to))
    StitchPose { ..pose.of_stitch(stitch, poses), presence: smoothstep(0.7, 0.2, stage) }
  })
}

fn Mending.stage_of(self, link: LinkId) -> F32 {
  @progress * 2.5 - F32(loom.column_of(link)) / F32(loom.columns) * 1.5
}

// A link first glides home. Then it's bare for a moment, as a band of light weaves it in.
fn between(before: Pose, after: Pose, stage: F32) -> Pose {
  glide = smoothstep(0, 0.75, stage)
  weaving = smoothstep(0.7, 0.8, stage) * smoothstep(1, 0.85, stage)
  Pose {
    ..(if stage < 0.75 { before } else { after }),
    at: before.at.mix(after.at, glide),
    bareness: max(if stage < 0.8 { before.bareness } else { 0 }, weaving),
  }
}
