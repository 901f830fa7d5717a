import random
import ./mesh { Mesh }
import ./samples { moved, point, shuffled, terrain, tetrahedron }

fn shift_between(one: Mesh, other: Mesh) -> Point { whole_shift(Scan.new(one), Scan.new(other)) }

// Pulls two points far out, so that neither corner of the bounds gives the shift away.
fn spiked(original: Mesh) -> Mesh {
  var changed = copy original
  changed.points[0].z = -5000
  changed.points[changed.points.size - 1].z = 5000
  changed
}

test "it finds the shift of a changed copy" (seed: u64, x: i32, y: i32, z: i32) {
  original = terrain(4, seed)
  changed = shuffled(spiked(original), seed)
  expect shift_between(original, moved(changed, point(x, y, z))) == point(x, y, z)
}

test "it finds the shift where the same few triangles repeat" {
  var rng = random.new(1), steps = terrain(40, 1)
  for edit position in steps.points { position.z = 10 * rng.below(2) }
  inner = Mesh { ..steps, faces: steps.faces[400..2800] }
  expect shift_between(steps, moved(spiked(inner), point(7, 8, 9))) == point(7, 8, 9)
}

test "it finds the shift of a copy whose triangles share no points" {
  original = terrain(4, 1)
  expect shift_between(original, moved(samples.unwelded(original), point(1, 2, 3)))
    == point(1, 2, 3)
}

test "unrelated meshes aren't said to have moved" {
  expect shift_between(terrain(3, 1), moved(tetrahedron(), point(1, 2, 3))) == mesh.origin
}
