// The blue of one link in flat silk, so that only the pleat's own shading can change it.
fn blue_with(pleat: F32, lighting: Light) -> F32 {
  link = loom.link_at(:warp, 120, 40)
  posed = Pose {
    at: space.home_of(link),
    partner: loom.link_at(:weft, 120, 40),
    bareness: 0,
    strain: 0,
    pleat,
    is_joined: true,
    is_in_front: false,
  }

  color_of(link, posed, Lay { along: vec3(1, 0, 0), across: vec3(0, 1, 0) }, lighting).b
}

test "a pleat's ridge is lit and its fold is shaded, at sunset, by night, at dawn and in a gale" {
  time: F32 = each(0, 40, 110)
  wind: F32 = each(0, 1)
  lighting = Light(time, wind, 0.25)
  flat = blue_with(0, lighting)
  expect blue_with(1, lighting) > flat * 2 and blue_with(-1, lighting) < flat / 2
}
