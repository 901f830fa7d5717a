import random
import ../mesh { Mesh }
import ../samples { moved, point, shuffled, tangle, terrain, together }
import ../scan { Scan }
import ./loading
import ./sums

// The second scan's sums, in order, or none if they can't be had from the first's.
fn revised(one: Mesh, other: Mesh) -> List<Sums>? {
  both = loading.overlap_of(one, other, 6, mesh.origin)
  split = Parts.new(both.points, both.common)
  (first, second) = (split.pieces(both.lost), split.pieces(both.gained))
  found = try Revision.new(both, Nearby.new(both, depth), split, first, second)
  summaries = found.apply(sums.of_pieces(both.points, both.common, both.lost, split, first), second)
  summaries.map(piece => piece.sums).sorted()
}

fn general_sums(original: Mesh) -> List<Sums> {
  Scan.new(original).summaries.map(piece => piece.sums).sorted()
}

// A strip of 3 by 60 squares, which is long enough to reach well outside a region.
fn strip(seed: u64) -> Mesh {
  var slab = terrain(60, seed)
  slab.points.truncate(4 * 61)
  slab.faces.truncate(2 * 3 * 60)
  slab.points[0].z = -1
  slab
}

test "it gives the general code's sums" (seed: u64) {
  var rng = random.new(seed), worn = strip(seed)
  worn.points[1 + rng.below(243)].z += 1
  at = rng.below(360)
  worn.faces[at] = worn.faces[at].flipped()
  _ = worn.faces.remove(2 + rng.below(358))

  far = point(0, 500, 0)
  before = together([strip(seed), moved(samples.tetrahedron(), far), moved(terrain(2, seed), far)])
  after = together([worn, moved(terrain(2, seed), far), moved(terrain(1, seed), point(0, 900, 0))])
  expect revised(before, shuffled(after, seed)) == general_sums(after)
}

// Leaves out one column of a strip's squares.
fn cut_at(column: Int) -> Mesh {
  var cut = strip(1)
  for row in reverse 0..3 {
    cut.faces.remove_range(2 * (60 * row + column), 2 * (60 * row + column + 1))
  }

  cut
}

test "a small end may break off or be glued on" {
  expect revised(strip(1), cut_at(55)) == general_sums(cut_at(55))
  expect revised(cut_at(55), strip(1)) == general_sums(strip(1))
}

test "it declines a piece that broke in half, or has a new low corner" {
  var sunk = strip(1)
  sunk.points[100].z = -50
  other = each(cut_at(30), sunk)
  expect revised(strip(1), other) is none and revised(other, strip(1)) is none
}

test "it declines a piece that broke in half, even if both halves keep its low corner" {
  var folded = strip(1)
  for edit position in folded.points { position.x = min(position.x, 600 - position.x) }
  folded.points[121].z = -1
  broken = Mesh { ..folded, faces: cut_at(30).faces }
  expect Scan.new(broken).summaries.map(piece => piece.bounds.low) == [point(0, 0, -1); 2]
  expect revised(folded, broken) is none and revised(broken, folded) is none
}
