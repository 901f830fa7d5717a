import ./mesh { Mesh }
import ./samples { collapsed_torus, moved, point, shuffled, tangle, terrain, tetrahedron, together }

fn compared(one: Mesh, other: Mesh) -> Comparison { compare(Scan.new(one), Scan.new(other)) }

fn chip_at(x: Int) -> Mesh { moved(tetrahedron(), point(x, 0, 0)) }

test "a shuffled and moved copy is the same" (seed: u64, x: i32, y: i32, z: i32) {
  original = together([tangle(seed), tangle(seed), tangle(seed +% 1), chip_at(9), chip_at(50)])
  found = compared(original, moved(shuffled(original, seed), point(x, y, z)))
  expect found.is_same() and found.shift == point(x, y, z)
}

test "of several equal pieces, only the one that moved is said to have moved" {
  slab = terrain(3, 1)
  found = compared(
    together([slab, chip_at(100), chip_at(200), chip_at(300)]),
    together([slab, chip_at(200), chip_at(300), chip_at(400)]),
  )

  expect not found.is_same()
  expect found.identical.map(pair => (pair.first, pair.second, pair.shift.x))
    == [(0, 0, 0), (2, 1, 0), (3, 2, 0), (1, 3, 300)]
}

test "a piece is paired just once" {
  (once, twice) = (tetrahedron(), together([tetrahedron(), tetrahedron()]))
  expect compared(twice, once).changes.removed == [1] and not compared(twice, once).is_same()
  expect compared(once, twice).changes.added == [1] and not compared(once, twice).is_same()
}

test "pieces with equal sums are paired by their triangles" {
  (wide, square) = (collapsed_torus(12, 3), collapsed_torus(6, 6))
  expect not compared(wide, square).is_same()

  found = compared(together([wide, square]), together([square, wide]))
  expect found.is_same()
    and found.identical.map(pair => (pair.first, pair.second)) == [(0, 1), (1, 0)]
}
