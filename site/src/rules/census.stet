// Measures every piece of thread on the stage, for the figures that the page shows.
import ./loom { link_count }
import ./weave { Weave, stitch_count }

// `in_sheet` and `flying` are lengths of thread, in links. `sewn` and `on_spool` count stitches.
pub data Census {
  in_sheet: Int = 0,
  flying: Int = 0,
  pieces: Int = 0,
  sewn: Int = 0,
  on_spool: Int = stitch_count,
}

pub fn Census.of(weave: Weave) -> Census {
  // However the silk has been cut or torn, its pieces add up to the length that was woven.
  claim result.in_sheet + result.flying == 24_000
  claim result.flying == weave.is_flying.count(flies => flies)
  claim result.pieces == weave.joints.count(joint => joint != :whole)
  claim result.sewn + result.on_spool == 500
  claim result.sewn == weave.stitches.count(place => place is not none)

  sewn = weave.stitches.count(place => place is not none)
  var census = Census { sewn, on_spool: stitch_count - sewn }, length = 0
  for link in 0..link_count {
    invariant 0 <= length <= link and census.in_sheet + census.flying + length == link
    invariant if length > 0 { weave.joints[link - 1] == :whole }
    invariant weave.is_flying[..link].count(flies => flies)
      == census.flying + (if length > 0 and weave.is_flying[link - 1] { length } else { 0 })

    length += 1
    if weave.joints[link] == :whole { continue }

    if weave.is_flying[link] { census.flying += length } else { census.in_sheet += length }
    census.pieces += 1
    length = 0
  }

  census
}
