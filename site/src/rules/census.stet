// Measures every piece of thread on the stage, for the figures that the page shows.
import ./loom { link_count }
import ./weave { Weave }

// `in_sheet` and `flying` are lengths of thread, in links.
pub data Census { in_sheet: Int = 0, flying: Int = 0, pieces: Int = 0 }

pub fn Census.of(weave: Weave) -> Census {
  // However the silk has been cut or torn, its pieces add up to the length that was woven.
  claim result.in_sheet + result.flying == 24_000
  claim result.flying == weave.is_flying.count(flies => flies)
  claim result.pieces == weave.joints.count(joint => joint != :whole)

  var census = Census {}, length = 0
  for link in 0..link_count {
    invariant 0 <= length <= link and census.in_sheet + census.flying + length == link
    invariant if length > 0 { weave.joints[link - 1] == :whole }
    invariant weave.is_flying[..link].count(flies => flies)
      == census.flying + (if length > 0 and weave.is_flying[link - 1] { length } else { 0 })

    length += 1
    if weave.joints[link] == :whole { continue }

    if weave.is_flying[link] { census.flying += length } else { census.in_sheet += length }
    census.pieces += 1
    length = 0
  }

  census
}
