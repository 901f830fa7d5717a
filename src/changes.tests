import random
import ./compare
import ./mesh { Mesh }
import ./samples { moved, point, shuffled, terrain, tetrahedron, together }

fn changes_between(one: Mesh, other: Mesh) -> Changes {
  compare.compare(Scan.new(one), Scan.new(other)).changes
}

fn some_faces(whole: Mesh, start: Int, end: Int) -> Mesh {
  Mesh { ..whole, faces: whole.faces[start..end] }
}

test "a chipped piece is lined up even if it moved on its own" (seed: u64) {
  (slab, shard, shift) = (terrain(6, seed), terrain(3, seed +% 1), point(500, -20, 3))
  found = changes_between(
    together([slab, shard]),
    together([slab, moved(some_faces(shard, 2, 18), shift)]),
  )
  expect found.similar == [Similar { first: 1, second: 1, shift, common_faces: 16 }]
  expect found.removed.is_empty() and found.added.is_empty()
}

test "a piece that broke in two is similar to both halves" (seed: u64) {
  (slab, shift) = (terrain(5, seed), point(0, 100, 0))
  broken = together([some_faces(slab, 0, 30), moved(some_faces(slab, 30, 50), shift)])
  found = changes_between(slab, shuffled(broken, seed))
  expect found.similar.map(pair => (pair.shift, pair.common_faces))
    == [(mesh.origin, 30), (shift, 20)]
}

test "a flipped face is still in common" {
  inside_out = Mesh { ..tetrahedron(), faces: tetrahedron().faces.map(face => face.flipped()) }
  expect changes_between(tetrahedron(), inside_out).similar.map(pair => pair.common_faces) == [4]
}

test "pieces that share no face were removed and added" {
  found = changes_between(tetrahedron(), terrain(2, 1))
  expect found.similar.is_empty() and found.removed == [0] and found.added == [0]
}

fn patch_sizes(found: Changes) -> List<(Kind, Int, Int)> {
  found.patches.map(patch => (patch.kind, patch.first_faces.size, patch.second_faces.size))
}

test "each separate damage is a patch of its own" (seed: u64) {
  slab = terrain(8, seed)
  var damaged = copy slab
  damaged.points[2 * 9 + 2].z += 1
  for at in [100, 101] { damaged.faces[at] = slab.faces[at].flipped() }
  _ = damaged.faces.pop()

  found = changes_between(slab, moved(shuffled(damaged, seed), point(3, 4, 5)))
  expect patch_sizes(found) == [(:changed, 6, 6), (:changed, 1, 0), (:flipped, 2, 2)]
  dent = found.patches[0].bounds
  expect (dent.low.x, dent.low.y, dent.high.x, dent.high.y) == (10, 10, 30, 30)
  expect found.patches[1].first_faces == [128] and found.patches[2].first_faces == [101, 102]
}

test "a repeated face is a change" {
  repeated = Mesh { ..tetrahedron(), faces: tetrahedron().faces + [tetrahedron().faces[0]] }
  expect patch_sizes(changes_between(tetrahedron(), repeated)) == [(:changed, 0, 1)]
}

test "the back of a two-sided face isn't taken for its front" {
  solid = tetrahedron()
  found = changes_between(Mesh { ..solid, faces: [solid.faces[0].flipped()] + solid.faces }, solid)
  expect patch_sizes(found) == [(:changed, 1, 0)] and found.patches[0].first_faces == [1]
}

test "a point that was split in two is a seam" (seed: u64) {
  slab = terrain(4, seed)
  var torn = copy slab
  torn.points.push(slab.points[12])
  torn.faces[20].a = 25
  expect slab.faces[20].a == 12

  expect patch_sizes(changes_between(slab, shuffled(torn, seed))) == [(:seam, 6, 6)]
  expect patch_sizes(changes_between(torn, shuffled(slab, seed))) == [(:seam, 6, 6)]
}

test "a copy whose triangles share no points differs only by seams" {
  found = changes_between(terrain(3, 1), samples.unwelded(terrain(3, 1)))
  expect found.similar.size == 18 and patch_sizes(found) == [(:seam, 18, 18)]
}

test "a face that's lost from a missed area leaves no seam" {
  slab = samples.with_missed(8, 1, (x, y) => 2 <= x <= 6 and 2 <= y <= 6)
  var holed = copy slab
  _ = holed.faces.remove(2 * (8 * 3 + 3))
  expect patch_sizes(changes_between(slab, holed)) == [(:changed, 1, 0)]
}

// A slab whose first three rows of points are sound. Most of the others are at one of two places,
// so it has many equal triangles. Some of their faces are repeated, either way round.
fn crumpled(seed: u64) -> Mesh {
  var rng = random.new(seed), slab = terrain(6, seed)
  for edit position in slab.points[21..] {
    if rng.below(4) > 0 { position = point(-1, rng.below(2), 0) }
  }

  for _ in 0..rng.below(9) {
    repeated = slab.faces[rng.between(24, 71)]
    slab.faces.push(if rng.below(2) == 0 { repeated } else { repeated.flipped() })
  }

  slab
}

test "losing or gaining faces neither makes a seam nor hides one elsewhere" (
  seed: u64,
  is_torn: Bool,
  is_gain: Bool,
) {
  var rng = random.new(seed +% 1), first = crumpled(seed)
  rarity = rng.between(2, 30)
  var second = Mesh {
    ..first,
    faces: first.faces[..24] + first.faces[24..].filter(_ => rng.below(rarity) > 0),
  }

  // This splits a point of the first row, which has three faces.
  if is_torn {
    second.points.push(second.points[second.faces[4].a])
    second.faces[4].a = u32(second.points.size - 1)
  }

  if is_gain { swap(edit first, edit second) }
  found = changes_between(shuffled(first, seed), shuffled(second, seed +% 1))
  expect patch_sizes(found).filter(patch => patch.0 is :seam)
    == if is_torn { [(Kind.seam, 3, 3)] } else { [] }
}

test "a seam is found under a repeat that was lost, if there's no doubt which that was" {
  slab = terrain(4, 1)
  var torn = copy slab
  torn.points.push(slab.points[12])
  torn.faces[20].a = 25

  doubled = Mesh { ..slab, faces: slab.faces + slab.faces }
  expect patch_sizes(changes_between(doubled, torn)) == [(:changed, 32, 0), (:seam, 6, 6)]
  expect patch_sizes(changes_between(together([slab, slab]), torn)) == [(:seam, 6, 6)]
}
