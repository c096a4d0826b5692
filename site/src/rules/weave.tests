import ./loom { crossing_at, link_at }

// Each thread is a little stronger than the one before, so that no two are alike.
pub fn sample_weave() -> Weave {
  Weave(List.filled_by(thread_count, thread => i32(300 + thread)))
}

test "a thread bears exactly its own strength, and snaps just above it" {
  var weave = sample_weave()
  (weak, strong) = (link_at(:warp, 40, 5), link_at(:warp, 40, 6))
  weave.pull(weak, 305)
  expect weave.joints[weak] == :whole

  weave.pull(weak, 306)
  weave.pull(strong, 306)
  expect weave.joints[weak] == :snapped(306) and weave.joints[strong] == :whole
}

test "a cut leaves a loose end on each side" {
  var weave = sample_weave()
  link = link_at(:weft, 9, 30)
  weave.cut(link)
  expect weave.neighbor(link, :forward) is none and weave.neighbor(link + 1, :back) is none
  expect weave.neighbor(link, :back) == link - 1 and weave.neighbor(link + 1, :forward) == link + 2
}

test "one thread doesn't run on into the next" {
  weave = sample_weave()
  expect weave.neighbor(link_at(:warp, 159, 3), :forward) is none
  expect weave.neighbor(link_at(:weft, 7, 0), :back) is none
  expect weave.neighbor(0, :back) is none and weave.neighbor(link_count - 1, :forward) is none
}

test "a crossing slides along a thread, and comes undone at a cut" {
  var weave = sample_weave()
  id = crossing_at(9, 30)
  weave.cut(link_at(:weft, 9, 31))
  weave.slide(id, :weft, :forward)
  expect weave.crossings[id]
    == Crossing { warp: link_at(:warp, 9, 30), weft: link_at(:weft, 9, 31) }

  weave.slide(id, :weft, :forward)
  expect not weave.crossings[id].is_tied
}
