test "the shaders unpack just the poses that were packed" {
  poses = List.filled_by(link_count, link => Pose {
    at: vec3(F32(link), -2, 3),
    partner: link_count - 1 - link,
    bareness: 0.25,
    strain: 0.75,
    pleat: -0.5,
    is_joined: link % 2 == 0,
    is_in_front: link % 3 == 0,
  })

  floats = pack(poses)
  expect List.filled_by(link_count, link => unpack(floats, link)) == poses
}
