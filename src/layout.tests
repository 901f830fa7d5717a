import ./samples { point, shuffled, tangle, terrain, together }

test "sorting loses no point and no face" (seed: u64, is_wide: Bool) {
  limit = if is_wide { 999_999_999_999_999_999 } else { 9 }
  var original = shuffled(together([tangle(seed), terrain(40, seed)]), seed)
  original.points.extend([point(-limit, limit, 0), point(limit, -limit, limit)])

  all_points = List.filled_by(original.points.size, i => u32(i))
  all_faces = List.filled_by(original.faces.size, i => u32(i))
  var points = copy all_points, faces = copy all_faces
  sort_points(edit points, original.points)
  sort_faces(edit faces, original.faces, points, points.size)
  expect points.sorted() == all_points and faces.sorted() == all_faces
  expect faces.is_sorted_by(index => points[original.faces[index].a] / block_size)
}

test "spread puts two zeros between the bits" {
  for bit in 0..16 { expect spread(u16(1) << bit) == u64(1) << (3 * bit) }
}
