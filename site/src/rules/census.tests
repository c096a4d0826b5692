import ./loom { crossing_at, link_at, thread_count }
import ./weave { Stitch }

test "a cut makes more pieces, and a loose one is counted as flying" {
  var weave = Weave(List.filled(thread_count, 300))
  expect Census.of(weave) == Census { in_sheet: 24_000, flying: 0, pieces: 235 }

  weave.cut(link_at(:warp, 49, 20))
  weave.cut(link_at(:warp, 51, 20))
  weave.slide(crossing_at(50, 20), :warp, :back)
  weave.slide(crossing_at(51, 20), :warp, :forward)
  weave.release_scraps([0])
  expect Census.of(weave) == Census { in_sheet: 23_998, flying: 2, pieces: 237 }
}

test "a stitch is counted as sewn, and not as a link or a thread" {
  var weave = Weave(List.filled(thread_count, 300))
  _ = weave.sew(Stitch { from: 0, to: 3, seam: 1 })
  expect Census.of(weave)
    == Census { in_sheet: 24_000, flying: 0, pieces: 235, sewn: 1, on_spool: 499 }
}
