import ../mesh { Mesh }
import ../samples { moved, point, shuffled, spiked, terrain }
import ../scan { Scan }
import ./loading { FewBits }

// Whether the shift is certain, which is expected to mean that the general code chooses it.
fn is_certain_of(one: Mesh, other: Mesh, shift: Point, bits: Int) -> Bool {
  (first, second) = (Scan.new(one), Scan.new(other))
  both = loading.overlap_of(one, other, bits, shift)
  near = Nearby.new(both, align.wide_rounds)
  split = Parts.new(both.points, both.common)
  pieces = split.pieces(both.gained)
  certain = forecast(both, near, first.whole.bounds, second.whole.bounds, split, pieces).is_certain
  if certain { expect align.whole_shift(first, second) == shift }
  certain
}

test "a little damage to a rough scan leaves its shift certain" (seed: u64, bits: FewBits) {
  (slab, shift) = (terrain(12, seed), point(7, 8, 9))
  expect is_certain_of(slab, moved(shuffled(spiked(slab, 1), seed), shift), shift, max(bits, 4))
}

test "the shift of the smaller piece of a scan isn't certain" (seed: u64) {
  (slab, shard) = (terrain(8, seed), moved(terrain(7, seed +% 1), point(200, 0, 0)))
  shift = point(0, 3, 0)
  expect not is_certain_of(
    samples.together([slab, shard]),
    samples.together([slab, moved(shard, shift)]),
    shift,
    6,
  )
}

test "a flat grid has too few landmarks" {
  var flat = terrain(12, 1)
  for edit position in flat.points { position.z = 0 }
  expect not is_certain_of(flat, moved(spiked(flat, 1), point(7, 8, 9)), point(7, 8, 9), 6)
}

test "a guess is beaten only if it misses more faces" (seed: u64) {
  (slab, shard) = (terrain(8, seed), moved(terrain(4, seed +% 1), point(200, 0, 0)))
  (before, shift) = (samples.together([slab, shard]), point(0, 3, 0))
  after = samples.together([slab, moved(shard, shift)])
  expect misses_more(loading.overlap_of(before, after, 6, mesh.origin), shift)
  expect not misses_more(loading.overlap_of(before, after, 6, shift), mesh.origin)
}
