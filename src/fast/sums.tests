import random
import ../mesh { Mesh }
import ../samples { moved, point, shuffled, tangle, terrain, together }
import ../scan { Scan }
import ./loading { FewBits }

fn listed(outline: Outline) -> List<Summary> {
  [outline.whole] + outline.ranked.map(index => outline.summaries[index])
}

fn expect_general_sums(original: Mesh, bits: TileBits) {
  expect listed(of_file(loading.as_obj(original), loading.small_batches, bits).0)
    == listed(Scan.new(original).outline())
}

test "it gives the general code's sums" (seed: u64, bits: FewBits, x: i16) {
  var holed = terrain(4, seed), rng = random.new(seed)
  holed.faces.retain(_ => rng.below(3) > 0)
  original = together([tangle(seed), holed, tangle(seed), tangle(seed +% 1)])
  expect_general_sums(moved(shuffled(original, seed), point(x, 0, -7)), max(bits, 3))
}

test "a piece can span all 32-bit coordinates" {
  var wide = samples.tetrahedron()
  wide.points[0] = point(-2_147_483_648, -2_147_483_648, 2_147_483_647)
  wide.points[1] = point(2_147_483_647, 2_147_483_647, -2_147_483_648)
  expect_general_sums(wide, each(0, 1, cloud.max_tile_bits))
}

test "it gives the general code's sums when a tile is full" {
  expect_general_sums(shuffled(terrain(130, 1), 1), cloud.max_tile_bits)
}
