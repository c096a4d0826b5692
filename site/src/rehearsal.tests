import ./rules/census { Census }
import ./sea { new_sea }

// Plays some scenes on a new sheet, and returns the figures at the end of each.
fn perform(first: Size, count: Size) -> List<Census> {
  var show = Rehearsal { played: first }, ocean = new_sea(0.6), figures = List<Census>()
  while figures.size < count {
    show.step()
    if show.steps == 0 { figures.push(ocean.census()) }
    if show.wants_mending() { ocean.mend() }
    ocean.step(F32(show.scene().wind_percent) / 100, show.hand())
  }

  figures
}

test "the first act snags the silk without harm, then tears it, frays it and mends it" {
  set_time_limit(5m)
  [_, _, hooked, torn, _, cut_up, frayed, mended] = perform(0, 8) else panic("it has 8 scenes")
  expect hooked.pieces == 235
  expect torn.pieces > 350 and torn.flying > 400
  expect cut_up.flying > torn.flying + 500
  expect frayed.flying > cut_up.flying + 300
  expect mended.pieces == 235
}

test "the second act rips the silk and mends it, mirrored or not" {
  set_time_limit(5m)
  [hooked, ripped, _, _, mended] = perform(each(8, 21), 5) else panic("it has 5 scenes")
  expect hooked.pieces == 235 and ripped.pieces > 275 and mended.pieces == 235
}

test "the designer's tap really pulls out a corner's pin" {
  var show = Rehearsal { played: 10 }, ocean = new_sea(0.6)
  expect show.scene().caption == "A corner is unpinned."
  for _ in 0..120 {
    show.step()
    ocean.step(0.6, show.hand())
  }

  expect ocean.snapshot().pins.size == 3
}
