import ./samples { point, shuffled, tangle, terrain, together }

test "each face keeps its corners and its number" (seed: u64, is_wide: Bool) {
  limit = if is_wide { 999_999_999_999_999_999 } else { 9 }
  var original = shuffled(together([tangle(seed), terrain(40, seed)]), seed)
  original.points.extend([point(-limit, limit, 0), point(limit, -limit, limit)])

  var arranged = copy original, numbers = List.filled_by(original.faces.size, i => u32(i))
  arrange(edit arranged.points, edit arranged.faces, edit numbers)
  expect arranged.points.sorted() == original.points.sorted()
  expect numbers.sorted() == List.filled_by(original.faces.size, i => u32(i))
  for i, face in arranged.faces {
    expect face.corners().map(corner => arranged.points[corner])
      == original.faces[numbers[i]].corners().map(corner => original.points[corner])
  }
}

test "spread puts two zeros between the bits" {
  for bit in 0..16 { expect spread(u16(1) << bit) == u64(1) << (3 * bit) }
}
