// The whole simulation, as the page sees it. This module runs as Wasm, so the Sea stays there, and
// only what's drawn is copied out.
import ./silk/air { Air }
import ./silk/bead { step_seconds }
import ./silk/cloth { Cloth }
import ./silk/pose

pub unique type Sea { cloth: Cloth, air: Air }

// The wind has been blowing for a moment already, so that the first picture has waves.
export fn new_sea(wind: F32) -> Sea {
  var sea = Sea { cloth: Cloth(), air: Air(wind) }
  for _ in 0..45 { sea.step(wind) }
  sea
}

export fn Sea.step(edit self, wind: F32) {
  @air.step(step_seconds, wind)
  @cloth.step(@air)
}

export fn Sea.packed_poses(self) -> List<F32> { pose.pack(pose.of_links(@cloth)) }
