import random
import ./mesh { Mesh }
import ./samples { moved, point, shuffled, spiked, terrain, tetrahedron }

fn shift_between(one: Mesh, other: Mesh) -> Point { whole_shift(Scan.new(one), Scan.new(other)) }

test "it finds the shift of a changed copy" (seed: u64, x: i32, y: i32, z: i32) {
  original = terrain(4, seed)
  changed = shuffled(spiked(original, original.points.size - 1), seed)
  expect shift_between(original, moved(changed, point(x, y, z))) == point(x, y, z)
}

test "it finds the shift where the same few triangles repeat" {
  var rng = random.new(1), steps = terrain(40, 1)
  for edit position in steps.points { position.z = 10 * rng.below(2) }
  inner = Mesh { ..steps, faces: steps.faces[400..2800] }
  expect shift_between(steps, moved(spiked(inner, inner.points.size - 1), point(7, 8, 9)))
    == point(7, 8, 9)
}

test "it finds the shift of a copy whose triangles share no points" {
  original = terrain(4, 1)
  expect shift_between(original, moved(samples.unwelded(original), point(1, 2, 3)))
    == point(1, 2, 3)
}

test "unrelated meshes aren't said to have moved" {
  expect shift_between(terrain(3, 1), moved(tetrahedron(), point(1, 2, 3))) == mesh.origin
}
