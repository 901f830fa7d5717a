import ../identity
import ../samples { moved, point, shuffled, terrain, tetrahedron, together }
import ./batches { Unusual }
import ./loading { FewBits }

// Compares the pieces that have this many faces, whatever their sums are.
fn shift_between(one: Mesh, other: Mesh, face_count: Int, bits: FewBits) -> Point? {
  both = loading.overlap_of(one, moved(shuffled(other, 1), point(3, 0, 0)), bits, point(3, 0, 0))
  split = Parts.new(both.points, both.common)
  (first, second) = (split.pieces(both.lost), split.pieces(both.gained))
  i = first.extents.find_where(piece => piece.face_count == face_count) else panic("it has one")
  j = second.extents.find_where(piece => piece.face_count == face_count) else panic("it has one")
  identity.confirm_overlaid(Twins.new(both, split, first, second), i, j)?.shift
}

fn with_chip(chip: Mesh, x: Int) -> Mesh {
  together([terrain(3, 1), moved(chip, point(x, -20, 0))])
}

test "a piece is identical whether it stayed or moved" (bits: FewBits) {
  (before, after) = (with_chip(tetrahedron(), 0), with_chip(tetrahedron(), 50))
  expect shift_between(before, after, 18, bits) == point(3, 0, 0)
  expect shift_between(before, after, 4, bits) == point(53, 0, 0)
}

// These are the pairs that colliding sums would propose.
test "a piece with a flipped face is never identical" (bits: FewBits, which: u8) {
  var flipped = tetrahedron()
  flipped.faces[which % 4] = flipped.faces[which % 4].flipped()
  before = with_chip(tetrahedron(), 0)
  expect shift_between(before, with_chip(flipped, 50), 4, bits) is none
  expect shift_between(before, with_chip(flipped, 0), 4, bits) fails Unusual {}
}
