// Measures the tension in the threads, and asks the weave whether they bear it.
import ../rules/loom { LinkId, link_count }
import ../rules/weave { Tension, Weave }
import ./bead { link_length }
import ./cloth { Cloth }

// Whether a link and the next lie further apart than their thread can bear. A link is 0.88 long,
// and a strength is a stretch in thousandths.
spec fn is_overstretched(cloth: Cloth, link: LinkId) -> Bool {
  if link + 1 >= cloth.beads.size { return false }
  distance = (cloth.beads[link + 1].at - cloth.beads[link].at).length()
  (distance - 0.88) * 1000 > F32(cloth.weave.strengths[loom.thread_of(link)])
}

// Whether each joint that has snapped since an earlier weave is really overstretched now.
pub spec fn snapped_fairly(cloth: Cloth, earlier: Weave) -> Bool {
  every link in 0..link_count - 1 {
    if earlier.joints[link] == :whole and cloth.weave.joints[link] is :snapped(_) {
      is_overstretched(cloth, link)
    }
  }
}

spec fn is_overloaded(cloth: Cloth, link: LinkId) -> Bool {
  tension_after(cloth, link) > cloth.weave.strengths[loom.thread_of(link)]
}

// Only the most overloaded joint gives way in each step. Its load then falls on the thread beside
// it, so a tear runs along the grain one thread at a time, where it would otherwise shatter.
pub fn snap_weakest(edit cloth: Cloth) {
  claim cloth.weave.is_worn_from(old cloth.weave) and cloth.weave.has_the_cuts_of(old cloth.weave)
  claim cloth.weave.stitches == old cloth.weave.stitches
  claim snapped_fairly(cloth, old cloth.weave)

  // If any joint is measured to be overloaded, one does snap.
  claim if any link in 0..link_count - 1 { is_overloaded(old cloth, link) } {
    cloth.weave.joints != old cloth.weave.joints
  }

  var weakest: LinkId = 0, most_urgent: Tension = 0
  for link in 0..link_count - 1 {
    invariant if most_urgent > 0 {
      is_overloaded(cloth, weakest)
    } else {
      every earlier in 0..link { not is_overloaded(cloth, earlier) }
    }

    overload = tension_after(cloth, link) - cloth.weave.strengths[loom.thread_of(link)]
    if overload <= 0 { continue }

    // A streaming thread whips hardest toward its tip, where the load is least, and so it's lost a
    // piece at a time.
    urgency = if cloth.beads[link].bareness < 1 { overload } else { max(100 - overload, 1) }
    if urgency > most_urgent { (weakest, most_urgent) = (link, urgency) }
  }

  tension = tension_after(cloth, weakest)
  cloth.weave.pull(weakest, tension)
}

pub inline fn tension_after(cloth: Cloth, link: LinkId) -> Tension {
  claim if result > cloth.weave.strengths[loom.thread_of(link)] { is_overstretched(cloth, link) }

  if cloth.weave.joints[link] is not :whole { return 0 }
  stretch = (cloth.beads[link + 1].at - cloth.beads[link].at).length() - link_length
  i32((stretch * 1000).to_int_clamped(0, 1_000_000))
}

// The tension in a joint, as a share of its thread's strength.
pub fn strain_after(cloth: Cloth, link: LinkId) -> F32 {
  F32(tension_after(cloth, link)) / F32(cloth.weave.strengths[loom.thread_of(link)])
}
