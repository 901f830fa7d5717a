import ./mesh { Face }
import ./samples { face, moved, point, shuffled, tangle, terrain, tetrahedron, together }

fn sums_of(original: Mesh) -> Sums { Scan.new(original).whole.sums }

fn sums_by_piece(original: Mesh) -> List<Sums> {
  scanned = Scan.new(original)
  scanned.ranked.map(index => scanned.summaries[index].sums)
}

// Which of the connections, shape and facing sums differ.
fn changes(before: Mesh, after: Mesh) -> (Bool, Bool, Bool) {
  (a, b) = (sums_of(before), sums_of(after))
  (a.connections != b.connections, a.shape != b.shape, a.facing != b.facing)
}

test "shuffling and moving a mesh changes no sum" (seed: u64, x: i32, y: i32, z: i32) {
  original = together([tangle(seed), terrain(3, seed), tangle(seed +% 1)])
  resaved = moved(shuffled(original, seed), point(x, y, z))
  expect sums_of(resaved) == sums_of(original)
  expect sums_by_piece(resaved) == sums_by_piece(original)
}

test "a mesh can span all coordinates" {
  limit = 999_999_999_999_999_999
  far = together([
    moved(tetrahedron(), point(-limit, -limit, -limit)),
    moved(tetrahedron(), point(limit - 6, limit - 6, limit - 6)),
  ])

  expect sums_of(shuffled(far, 1)) == sums_of(far)
}

test "flipping faces changes only the facing sum" (seed: u64, which: u8) {
  original = terrain(4, seed)
  var one_flipped = copy original
  one_flipped.faces[which % 32] = original.faces[which % 32].flipped()
  expect changes(original, one_flipped) == (false, false, true)
}

test "turning a symmetric mesh inside out changes the facing sum" {
  inside_out = Mesh { ..tetrahedron(), faces: tetrahedron().faces.map(Face.flipped) }
  expect changes(tetrahedron(), inside_out) == (false, false, true)
}

test "moving a point by one leaves just the connections sum" (seed: u64, which: u8) {
  original = terrain(4, seed)
  var dented = copy original
  step = each(point(1, 0, 0), point(0, -1, 0), point(0, 0, 1))
  dented.points[which % 25] = original.points[which % 25].plus(step)
  expect changes(original, dented) == (false, true, true)
}

test "moving one piece changes the whole shape, and no piece's sums" {
  before = together([terrain(2, 1), tetrahedron()])
  after = together([terrain(2, 1), moved(tetrahedron(), point(1, 0, 0))])
  expect changes(before, after) == (false, true, true)
  expect sums_by_piece(before) == sums_by_piece(after)
}

test "losing, repeating or rewiring a face changes every sum" (seed: u64, which: u8) {
  original = terrain(4, seed)
  var lost = copy original, repeated = copy original, rewired = copy original
  repeated.faces.push(lost.faces.remove(which % 32))
  rewired.faces[..2].copy_from([face(0, 1, 5), face(1, 6, 5)])
  expect changes(original, each(lost, repeated, rewired)) == (true, true, true)
}

test "an unused point changes nothing" {
  var padded = tetrahedron()
  padded.points.push(point(-50, -50, -50))
  expect sums_of(padded) == sums_of(tetrahedron())
}

// Each of these has the same number of points with each number of faces, so it takes more than one
// round to tell them apart.
test "the connections sum sees how far apart two holes are" {
  var near = terrain(16, 1), far = terrain(16, 1)
  for at in [2 * (8 * 16 + 9), 2 * (8 * 16 + 5)] { _ = near.faces.remove(at) }
  for at in [2 * (8 * 16 + 10), 2 * (8 * 16 + 5)] { _ = far.faces.remove(at) }
  expect changes(near, far).0
}
