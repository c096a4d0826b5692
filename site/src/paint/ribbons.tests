// These run the shaders' own functions on the CPU, where each link can be looked at by itself.
import ../hand { Hand }
import ../sea { Snapshot, new_sea }

fn ribbons_in(snapshot: Snapshot) -> List<Ribbon> {
  lighting = Light(snapshot.time, snapshot.wind, 0)
  List.filled_by(24_000, link => ribbon_of(snapshot.packed_poses, link, lighting))
}

fn area_of(triangle: [Vec2]) -> F32 {
  abs((triangle[1] - triangle[0]).cross(triangle[2] - triangle[0])) / 2
}

// Lists a link for each time that it's given triangles, if they have some area and are where it is.
fn links_drawn(snapshot: Snapshot) -> List<LinkId> {
  ribbons = ribbons_in(snapshot)
  var drawn = List<LinkId>()
  for in_front in [false, true] {
    for turn in 0..24_000 {
      corners = [0, 1, 2, 3, 4, 5].filter_map(
        vertex => (try vertex_of(ribbons, turn, vertex, in_front, 0)).0
      )
      if corners.size < 6 { continue }

      link = link_in_turn(turn)
      place = in_picture(pose.unpack(snapshot.packed_poses, link).at)
      is_in_place = corners.all(corner => (corner - place).length() < 4)
      if is_in_place and area_of(corners[..3]) + area_of(corners[3..]) > 0 { drawn.push(link) }
    }
  }

  drawn
}

// How many pieces of thread are just one link long.
fn lone_links_in(ribbons: [Ribbon]) -> Int {
  var count = 0
  for link in 1..24_000 {
    count += Int(not ribbons[link - 1].is_joined and not ribbons[link].is_joined)
  }

  count
}

fn expect_each_link_once(snapshot: Snapshot) {
  drawn = links_drawn(snapshot)
  expect drawn.size == 24_000
  expect Set.of(drawn).size == 24_000
}

test "each of the 24,000 links is drawn once, as the silk is cut up, flies and is mended" {
  set_time_limit(5m)
  var ocean = new_sea(0.8), lone_links = 0, most_flying = 0
  for step in 0..700 {
    // The shears zigzag, and so cut some threads twice in nearly the same place.
    at = vec2(F32(step) - 30, F32(step % 2) * 4)
    ocean.step(0.8, Hand { tool: :shears, at, is_pressed: 0 < step < 60 })
    if step == 450 { ocean.mend() }
    if step % 25 != 0 { continue }

    snapshot = ocean.snapshot()
    expect_each_link_once(snapshot)
    lone_links += lone_links_in(ribbons_in(snapshot))
    most_flying = max(most_flying, ocean.census().flying)
  }

  expect lone_links > 0 and most_flying > 100 and ocean.census().pieces == 235
}
