import ./mesh { Mesh }
import ./patches { Kind }
import ./samples {
  Triangle, chip_at, collapsed_torus, moved, point, shuffled, tangle, terrain, tetrahedron,
  together, triangle,
}

fn compared(one: Mesh, other: Mesh) -> Comparison { compare(Scan.new(one), Scan.new(other)) }

test "a shuffled and moved copy is the same" (seed: u64, x: i32, y: i32, z: i32) {
  original = together([tangle(seed), tangle(seed), tangle(seed +% 1), chip_at(9), chip_at(50)])
  found = compared(original, moved(shuffled(original, seed), point(x, y, z)))
  expect found.is_same() and found.shift == point(x, y, z)
}

test "of several equal pieces, only the one that moved is said to have moved" {
  slab = terrain(3, 1)
  found = compared(
    together([slab, chip_at(100), chip_at(200), chip_at(300)]),
    together([slab, chip_at(200), chip_at(300), chip_at(400)]),
  )

  expect not found.is_same()
  expect found.identical.map(pair => (pair.first, pair.second, pair.shift.x))
    == [(0, 0, 0), (2, 1, 0), (3, 2, 0), (1, 3, 300)]
}

test "a piece is paired just once" {
  (once, twice) = (tetrahedron(), together([tetrahedron(), tetrahedron()]))
  expect compared(twice, once).changes.removed == [1] and not compared(twice, once).is_same()
  expect compared(once, twice).changes.added == [1] and not compared(once, twice).is_same()
}

test "pieces with equal sums are paired by their triangles" {
  (wide, square) = (collapsed_torus(12, 3), collapsed_torus(6, 6))
  expect not compared(wide, square).is_same()

  found = compared(together([wide, square]), together([square, wide]))
  expect found.is_same()
    and found.identical.map(pair => (pair.first, pair.second)) == [(0, 1), (1, 0)]
}

// The faces of a patch of this kind, from the first scan and from the second.
fn reported(found: Comparison, kind: Kind) -> (List<u32>, List<u32>) {
  of_kind = found.changes.patches.filter(patch => patch.kind == kind)
  (of_kind.flat_map(patch => patch.first_faces), of_kind.flat_map(patch => patch.second_faces))
}

// Returns a piece's triangles once the listed faces are left out or flipped.
fn mended(
  whole: Mesh,
  numbers: [u32],
  shift: Point,
  left_out: [u32],
  flipped: [u32],
) -> List<Triangle> {
  numbers.filter(number => not left_out.has(number)).map(number => {
    face = whole.faces[number - 1]
    triangle(whole, if flipped.has(number) { face.flipped() } else { face }, shift)
  })
}

test "undoing what's reported leaves the same triangles in both scans" (seed: u64, damage: u64) {
  before = together([terrain(2, seed), tangle(seed), tangle(seed +% 1), chip_at(9), chip_at(50)])
  (after, _) = samples.damaged(before, damage)
  (first, second) = (Scan.new(before), Scan.new(after))
  found = compare(first, second)

  for pair in found.identical {
    expect mended(before, first.split.numbers_of(pair.first), mesh.origin, [], []).sorted()
      == mended(after, second.split.numbers_of(pair.second), pair.shift, [], []).sorted()
  }

  first_similar = Set.of(found.changes.similar.map(pair => pair.first)).keys()
  second_similar = Set.of(found.changes.similar.map(pair => (pair.second, pair.shift))).keys()
  (changed, flipped) = (reported(found, :changed), reported(found, :flipped))
  first_left = first_similar.flat_map(index => {
    mended(before, first.split.numbers_of(index), mesh.origin, changed.0, flipped.0)
  })

  second_left = second_similar.flat_map(((index, shift)) => {
    mended(after, second.split.numbers_of(index), shift, changed.1, [])
  })

  expect first_left.sorted() == second_left.sorted()
  expect first_left.size == found.changes.similar.sum(pair => pair.common_faces)
  expect flipped.0.size == flipped.1.size

  // Nothing that both scans have is reported as changed.
  for (index, shift) in second_similar {
    for number in second.split.numbers_of(index).filter(each_number => changed.1.has(each_number)) {
      gained = triangle(after, after.faces[number - 1], shift)
      expect not mended(before, changed.0, mesh.origin, [], []).has(gained)
      expect not mended(before, changed.0, mesh.origin, [], changed.0).has(gained)
    }
  }

  // Every piece is reported in exactly one way.
  expect (found.identical.map(pair => pair.first) + first_similar + found.changes.removed).sorted()
    == first.ranked.sorted()
  expect (
    found.identical.map(pair => pair.second)
      + second_similar.map(pair => pair.0)
      + found.changes.added
  ).sorted() == second.ranked.sorted()
  if found.is_same() { expect first.whole.sums == second.whole.sums }
}

test "the check refuses a piece that's left out, or is reported twice" {
  expect check_reported(4, [3], [0, 2, 0], [1])
  expect not check_reported(4, [3], [0, 2], []) and not check_reported(1, [], [], [])
  expect not check_reported(2, [0, 0], [], [1]) and not check_reported(2, [0], [0], [1])
}
