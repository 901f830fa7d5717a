import ./files { binary_stl, source_of }
import ./samples { moved, point, tangle, terrain, tetrahedron, together }

fn any_mesh(seed: u64) -> Mesh {
  samples.shuffled(together([tangle(seed), moved(terrain(3, seed), point(-10, 0, -500))]), seed)
}

test "a binary file holds the welded mesh" (seed: u64, batch_size: u8) {
  original = any_mesh(seed)
  expect read_binary(source_of(binary_stl(original)), 1 + batch_size % 32) == weld.welded(original)
}

// The tetrahedron, with one number of its third face's last corner replaced.
fn with_float(axis: Int, value: F32) -> Source {
  var bytes = binary_stl(tetrahedron())
  bytes.store_le32(84 + 2 * 50 + 36 + 4 * axis, value.bits())
  source_of(bytes)
}

test "minus zero is zero" {
  expect read_binary(with_float(0, F32.from_bits(1 << 31))) == weld.welded(tetrahedron())
}

test "a bad binary coordinate is refused, with its face's number" {
  value = each(F32(2.5), F32.nan(), F32.infinity())
  expect read_binary(with_float(each(0..3), value), each(1, 2, 9)) fails Refusal.bad_record(
    "face",
    3,
    :not_whole,
  )
}

test "a binary file with no triangles is refused" {
  expect read_binary(source_of(binary_stl(Mesh { points: [], faces: [] }))) fails :no_faces
}
