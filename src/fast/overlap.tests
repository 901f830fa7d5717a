import ../mesh { Mesh }
import ../samples { Triangle, face, moved, point, shuffled, tangle, terrain, together, triangle }
import ./loading { FewBits, overlap_of }

fn triangles(found: Overlap, faces: [Face]) -> List<Triangle> {
  placed = Mesh { points: found.points.tiles.flatten().map(spot => spot.point()), faces: [] }
  faces.map(each_face => triangle(placed, each_face, mesh.origin))
}

// Expects that the common faces and these make up the whole mesh, and that these are numbered
// right.
fn expect_whole(found: Overlap, own: [Numbered], whole: Mesh, shift: Point) {
  var faces = own.map(item => item.face)
  expect triangles(found, faces)
    == own.map(item => triangle(whole, whole.faces[item.number - 1], shift))
  for index, tile in found.common {
    faces.append(tile.faces.map(inner => inner.in_tile(index, found.points.bits)))
    faces.append(tile.crossing.map(item => item.face))
  }

  expect triangles(found, faces).sorted()
    == whole.faces.map(each_face => triangle(whole, each_face, shift)).sorted()
}

test "every face of each scan is common, lost or gained" (seed: u64, damage: u64, bits: FewBits) {
  before = together([terrain(5, seed), tangle(seed), samples.tetrahedron()])
  (after, shift) = samples.damaged(before, damage)
  found = overlap_of(before, after, bits, shift) catch Unusual(_) {
    expect samples.repeats_a_triangle(before) or samples.repeats_a_triangle(after)
    return
  }

  expect_whole(found, found.lost, before, mesh.origin)
  expect_whole(found, found.gained, after, shift)
}

// A cone, whose tip is in more faces than a lookup reaches.
fn cone(sides: Size) -> Mesh {
  Mesh {
    points: [point(-9, -9, -9)] + List.filled_by(sides, i => point(i, i * i, 5)),
    faces: List.filled_by(sides, i => face(0, 1 + i, 1 + (i + 1) % sides)),
  }
}

test "a shuffled and moved copy has every face in common" (seed: u64, bits: FewBits) {
  var original = together([moved(terrain(5, seed), point(500, 0, 0)), cone(30)])
  original.faces.push(original.faces[3])
  found = overlap_of(original, moved(shuffled(original, seed), point(4, 5, 6)), bits, none)
  expect found.shift == point(4, 5, 6) and found.lost.is_empty() and found.gained.is_empty()
}

test "coinciding points are told apart by their faces" (seed: u64, bits: FewBits) {
  var slab = terrain(6, seed)
  slab.points[8] = slab.points[30]
  found = overlap_of(slab, shuffled(slab, seed), bits, none)
  expect found.lost.size == 12 and found.gained.size == 12
  expect found.really_lost.is_empty() and found.really_gained.is_empty()
}

test "a large scan that was turned inside out is left to the general code" {
  slab = terrain(80, 1)
  inside_out = Mesh { ..slab, faces: slab.faces.map(each_face => each_face.flipped()) }
  expect overlap_of(slab, inside_out, 10, none) fails Unusual {}
}
