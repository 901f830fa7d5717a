import ./mesh { Mesh }
import ./samples { face, moved, point, shuffled, terrain, tetrahedron }

// Compares the first piece of each mesh, whatever their sums are.
fn shift_between(one: Mesh, other: Mesh) -> Point? {
  confirm(Scan.new(one), 0, Scan.new(other), 0)?.shift
}

test "a shuffled and moved copy is identical" (seed: u64, x: i32) {
  original = terrain(4, seed)
  resaved = moved(shuffled(original, seed), point(x, 5, -7))
  expect shift_between(original, resaved) == point(x, 5, -7)
}

test "a copy with any damage isn't identical" (seed: u64, which: u8) {
  original = terrain(4, seed)
  var flipped = copy original, dented = copy original, repeated = copy original
  flipped.faces[which % 32] = original.faces[which % 32].flipped()
  dented.points[which % 25].z += 1
  repeated.faces.push(original.faces[which % 32])
  damaged = each(flipped, dented, repeated)
  expect shift_between(original, damaged) is none and shift_between(damaged, original) is none
}

// These are the proposals that colliding hashes would make.
test "the check refuses a wrong mapping" {
  solid = tetrahedron()
  piece = Piece { points: solid.points, faces: solid.faces }
  right = Mapping { points: [0, 1, 2, 3], faces: [0, 1, 2, 3] }
  expect check_copy(piece, piece, mesh.origin, right)
  expect not check_copy(piece, piece, point(0, 0, 1), right)
  expect not check_copy(piece, piece, mesh.origin, Mapping { ..right, points: [1, 0, 2, 3] })
  expect not check_copy(piece, piece, mesh.origin, Mapping { ..right, faces: [1, 0, 2, 3] })

  doubled = [face(0, 2, 1), face(0, 2, 1), face(1, 2, 3), face(2, 0, 3)]
  twice = Mapping { ..right, faces: [0, 0, 2, 3] }
  expect not check_copy(Piece { ..piece, faces: doubled }, piece, mesh.origin, twice)
}
