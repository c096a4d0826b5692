import ./loom { crossing_at, link_at }

// Each thread is a little stronger than the one before, so that no two are alike.
pub fn sample_weave() -> Weave {
  Weave(List.filled_by(thread_count, thread => i32(300 + thread)))
}

test "a thread bears exactly its own strength, and snaps just above it" {
  var weave = sample_weave()
  (weak, strong) = (link_at(:warp, 40, 5), link_at(:warp, 40, 6))
  weave.pull(weak, 305)
  expect weave.joints[weak] == :whole

  weave.pull(weak, 306)
  weave.pull(strong, 306)
  expect weave.joints[weak] == :snapped(306) and weave.joints[strong] == :whole
}

test "a cut leaves a loose end on each side" {
  var weave = sample_weave()
  link = link_at(:weft, 9, 30)
  weave.cut(link)
  expect weave.neighbor(link, :forward) is none and weave.neighbor(link + 1, :back) is none
  expect weave.neighbor(link, :back) == link - 1 and weave.neighbor(link + 1, :forward) == link + 2
}

test "one thread doesn't run on into the next" {
  weave = sample_weave()
  expect weave.neighbor(link_at(:warp, 159, 3), :forward) is none
  expect weave.neighbor(link_at(:weft, 7, 0), :back) is none
  expect weave.neighbor(0, :back) is none and weave.neighbor(link_count - 1, :forward) is none
}

test "a crossing slides along a thread, and comes undone at a cut" {
  var weave = sample_weave()
  id = crossing_at(9, 30)
  weave.cut(link_at(:weft, 9, 31))
  weave.slide(id, :weft, :forward)
  expect weave.crossings[id]
    == Crossing { warp: link_at(:warp, 9, 30), weft: link_at(:weft, 9, 31) }

  weave.slide(id, :weft, :forward)
  expect not weave.crossings[id].is_tied
}

// Cuts out the part of a warp from one column to another.
fn cut_out(edit weave: Weave, row: loom.Row, first: loom.Column, last: loom.Column) {
  weave.cut(link_at(:warp, first, row) - 1)
  weave.cut(link_at(:warp, last, row))
}

test "a piece of thread flies only when its last crossing is undone" {
  var weave = sample_weave()
  cut_out(edit weave, 20, 50, 51)
  weave.slide(crossing_at(50, 20), :warp, :back)
  weave.release_scraps([0])
  expect not weave.is_flying.has(true)

  weave.slide(crossing_at(51, 20), :warp, :forward)
  weave.release_scraps([0])
  expect weave.is_flying.count(flies => flies) == 2
  expect weave.is_flying[link_at(:warp, 50, 20)] and weave.is_flying[link_at(:warp, 51, 20)]
}

// Cuts round a patch of 100 links, from this column on, in rows 20 to 24.
fn cut_patch(edit weave: Weave, first: loom.Column) {
  for row in 20..25 { cut_out(edit weave, row, first, first + 9) }
  for column in first..first + 10 {
    weave.cut(link_at(:weft, column, 19))
    weave.cut(link_at(:weft, column, 24))
  }
}

test "a patch that's cut all round flies, unless it has a pin in it" {
  var weave = sample_weave()
  cut_patch(edit weave, 50)
  weave.release_scraps([0])
  expect weave.is_flying.count(flies => flies) == 100

  weave.release_scraps([0, link_at(:weft, 55, 22)])
  expect not weave.is_flying.has(true)
}

test "with no pins, the whole sheet flies" {
  var weave = sample_weave()
  weave.release_scraps([])
  expect not weave.is_flying.has(false)
}

fn stitch_between(from: loom.Column, to: loom.Column, seam: Int) -> Stitch {
  Stitch { from: link_at(:warp, from, 22), to: link_at(:warp, to, 22), seam }
}

test "scraps that are sewn together fly together, until one is sewn to the sheet" {
  var weave = sample_weave()
  cut_patch(edit weave, 50)
  cut_patch(edit weave, 70)
  weave.release_scraps([0])
  _ = weave.sew(stitch_between(55, 75, 1))
  expect weave.is_flying.count(flies => flies) == 200

  tie = weave.sew(stitch_between(75, 90, 2)) else panic("the spool is full")
  expect not weave.is_flying.has(true)
  weave.release_scraps([0])
  expect not weave.is_flying.has(true)

  match each(0..3) {
    0 => weave.cut_stitch(tie)
    1 => weave.unpick(2)
    else => weave.pull_stitch(tie, 2501)
  }

  weave.release_scraps([0])
  expect weave.is_flying.count(flies => flies) == 200
  expect weave.stitches.filter_map(place => place) == [stitch_between(55, 75, 1)]
}

test "a stitch bears exactly its own strength" {
  var weave = sample_weave()
  id = weave.sew(stitch_between(5, 8, 1)) else panic("the spool is full")
  weave.pull_stitch(id, 2500)
  expect weave.stitches[id] is not none
}

test "the spool has 500 stitches, and one that comes out can be sewn again" {
  var weave = sample_weave()
  for seam in 0..500 { expect weave.sew(stitch_between(5, 8, seam)) is not none }
  expect weave.sew(stitch_between(5, 8, 500)) is none

  weave.unpick(77)
  expect weave.sew(stitch_between(5, 8, 500)) is not none
  expect weave.sew(stitch_between(5, 8, 500)) is none
}
