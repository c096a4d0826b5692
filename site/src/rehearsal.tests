import ./rules/census { Census }
import ./rules/loom
import ./sea { Sea, new_sea }
import ./silk/pose

// Plays some scenes on a new sheet, and returns the figures at the end of each.
fn perform(first: Size, count: Size) -> List<Census> {
  var show = Rehearsal { played: first }, ocean = new_sea(0.6), figures = List<Census>()
  while figures.size < count {
    show.step()
    if show.steps == 0 { figures.push(ocean.census()) }
    if show.wants_mending() { ocean.mend() }
    ocean.step(F32(show.scene().wind_percent) / 100, show.hand())
  }

  figures
}

test "the first act snags the silk without harm, then tears it, frays it and mends it" {
  set_time_limit(5m)
  [_, _, hooked, torn, _, cut_up, frayed, mended] = perform(0, 8) else panic("it has 8 scenes")
  expect hooked.pieces == 235
  expect torn.pieces > 350 and torn.flying > 400
  expect cut_up.flying > torn.flying + 500
  expect frayed.flying > cut_up.flying + 300
  expect mended.pieces == 235
}

test "the second act rips the silk and mends it, mirrored or not" {
  set_time_limit(5m)
  [hooked, ripped, _, _, mended] =
    perform(each(8, 8 + script.size), 5) else panic("it has 5 scenes")
  expect hooked.pieces == 235 and ripped.pieces > 275 and mended.pieces == 235
}

test "the designer's tap really pulls out a corner's pin" {
  var show = Rehearsal { played: 10 }, ocean = new_sea(0.6)
  expect show.scene().caption == "A corner is unpinned."
  for _ in 0..120 {
    show.step()
    ocean.step(0.6, show.hand())
  }

  expect ocean.snapshot().pins.size == 3
}

fn play_until(edit show: Rehearsal, edit ocean: Sea, caption: Str) {
  while show.scene().caption != caption {
    show.step()
    ocean.step(F32(show.scene().wind_percent) / 100, show.hand())
  }
}

// For each crosswise thread that's parted, its column and how far apart its loose ends are drawn.
// That's below zero where they overlap.
fn openings(ocean: Sea) -> List<(Int, F32)> {
  floats = ocean.snapshot().packed_poses
  var found = List<(Int, F32)>()
  for link in loom.crossing_count..loom.link_count {
    if loom.is_last_of_thread(link) or pose.unpack(floats, link).is_joined { continue }
    found.push(
      (loom.column_of(link), pose.unpack(floats, link + 1).at.y - pose.unpack(floats, link).at.y)
    )
  }

  found
}

test "the third act stops a tear at two seams and laces it shut, mirrored or not" {
  set_time_limit(5m)
  var show = Rehearsal { played: each(13, 13 + script.size) }, ocean = new_sea(0.45)
  for _ in 0..each(0, 100) { ocean.step(0.45, none) }
  play_until(edit show, edit ocean, "A zigzag laces it shut.")
  torn = openings(ocean)
  expect torn.size > 50 and torn.all(((column, _)) => 47 < column < 112)
  expect torn.count(((_, gap)) => gap > 3) > 35

  play_until(edit show, edit ocean, "Mend takes out every stitch.")
  laced = openings(ocean)
  expect laced.count(((_, gap)) => gap > 0) * 10 < laced.size and ocean.census().on_spool > 0
}
