import ./compare
import ./mesh { Mesh }
import ./samples { moved, point, shuffled, terrain, tetrahedron, together }

fn changes_between(one: Mesh, other: Mesh) -> Changes {
  compare.compare(Scan.new(one), Scan.new(other)).changes
}

fn some_faces(whole: Mesh, start: Int, end: Int) -> Mesh {
  Mesh { ..whole, faces: whole.faces[start..end] }
}

test "a chipped piece is lined up even if it moved on its own" (seed: u64) {
  (slab, shard, shift) = (terrain(6, seed), terrain(3, seed +% 1), point(500, -20, 3))
  found = changes_between(
    together([slab, shard]),
    together([slab, moved(some_faces(shard, 2, 18), shift)]),
  )
  expect found.similar == [Similar { first: 1, second: 1, shift, common_faces: 16 }]
  expect found.removed.is_empty() and found.added.is_empty()
}

test "a piece that broke in two is similar to both halves" (seed: u64) {
  (slab, shift) = (terrain(5, seed), point(0, 100, 0))
  broken = together([some_faces(slab, 0, 30), moved(some_faces(slab, 30, 50), shift)])
  found = changes_between(slab, shuffled(broken, seed))
  expect found.similar.map(pair => (pair.shift, pair.common_faces))
    == [(mesh.origin, 30), (shift, 20)]
}

test "a flipped face is still in common" {
  inside_out = Mesh { ..tetrahedron(), faces: tetrahedron().faces.map(face => face.flipped()) }
  expect changes_between(tetrahedron(), inside_out).similar.map(pair => pair.common_faces) == [4]
}

test "pieces that share no face were removed and added" {
  found = changes_between(tetrahedron(), terrain(2, 1))
  expect found.similar.is_empty() and found.removed == [0] and found.added == [0]
}
