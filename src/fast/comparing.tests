import random
import ../mesh { Mesh }
import ../samples { chip_at, point, shuffled, tangle, terrain, tetrahedron, together }
import ./loading { FewBits }
import ./reports { general_report, report_lines }

// Returns none if the fast code leaves the scans to the general code.
fn fast_report(one: Mesh, other: Mesh, bits: Int) -> List<Text>? {
  report_lines(compare(loading.overlap_of(one, other, bits, none))) catch Unusual(_) { none }
}

test "a resaved scan gets the general code's report" (seed: u64, bits: FewBits, x: i16) {
  var slab = terrain(6, seed)
  slab.points[8] = slab.points[30]
  original = together([chip_at(100, -20), slab, chip_at(9, -20)])
  resaved = samples.moved(shuffled(original, seed), point(x, 0, 5))
  expect fast_report(original, resaved, bits) == general_report(original, resaved)
}

test "any report on a resaved tangle is the general code's" (seed: u64, bits: FewBits) {
  original = together([tangle(seed), terrain(2, seed)])
  if fast_report(original, shuffled(original, seed), bits) is some(lines) {
    expect lines == general_report(original, shuffled(original, seed))
  }
}

// A slab that's large enough for one dent to be less than a hundredth of it, with some chips.
fn fossil(seed: u64) -> Mesh {
  together([terrain(20, seed), chip_at(9, -20), chip_at(50, -20), chip_at(90, -20)])
}

test "a worn scan gets the general code's report" (seed: u64, x: i16) {
  var rng = random.new(seed), worn = fossil(seed)
  worn.points[rng.below(441)].z += 1
  for at in [rng.below(800), rng.below(800)] { worn.faces[at] = worn.faces[at].flipped() }
  for edit position in worn.points[441..445] { position.y -= 7 }
  worn.faces.truncate(808)
  _ = worn.faces.remove(rng.below(800))

  resaved = samples.moved(shuffled(worn, seed), point(x, 0, 5))
  expect fast_report(fossil(seed), resaved, 7) == general_report(fossil(seed), resaved)
}

// Harms a slab whose first points and faces are those of a terrain of 20 by 20 squares.
fn harm(edit slab: Mesh, edit rng: random.Rng) {
  (at, corner) = (rng.below(700), rng.below(441))
  match rng.below(8) {
    0 => slab.faces[at] = slab.faces[at].flipped()
    1 => slab.faces.remove_range(at, at + 1 + rng.below(3))
    2 => slab.faces.push(slab.faces[at].flipped())
    3 => slab.faces[at].b = u32(rng.below(slab.points.size))
    4 => slab.points[corner] = slab.points[rng.below(441)]
    5 => {
      slab.points.push(slab.points[slab.faces[at].a])
      slab.faces[at].a = u32(slab.points.size - 1)
    }
    6 => slab.faces.remove_range(40, 80)
    else => slab.faces.push(slab.faces[at])
  }
}

test "any report on two harmed scans is the general code's" (seed: u64, harms: u8) {
  var rng = random.new(seed), before = together([fossil(seed), tangle(seed)])
  if harms % 2 == 1 { harm(edit before, edit rng) }
  var after = copy before
  for _ in 0..=harms % 3 { harm(edit after, edit rng) }
  if rng.below(2) == 0 { swap(edit before, edit after) }

  resaved = samples.moved(shuffled(after, seed), point(3, 0, 5))
  if fast_report(before, resaved, 7) is some(lines) {
    expect lines == general_report(before, resaved)
  }
}

test "a split point gets the general code's report" (seed: u64) {
  var torn = fossil(seed)
  torn.points.push(torn.points[torn.faces[300].a])
  torn.faces[300].a = u32(torn.points.size - 1)
  resaved = shuffled(torn, seed)
  expect fast_report(fossil(seed), resaved, 7) == general_report(fossil(seed), resaved)
}

test "triangles that repeat in both scans don't stop the fast code" (seed: u64) {
  var pinched = fossil(seed)
  pinched.points[100] = pinched.points[120]

  expect samples.repeats_a_triangle(pinched)

  var holed = copy pinched
  _ = holed.faces.remove(700)
  resaved = shuffled(holed, seed)
  expect fast_report(pinched, resaved, 7) == general_report(pinched, resaved)
}

fn with_shard(shard: Mesh, seed: u64) -> Mesh {
  together([terrain(24, seed), samples.moved(shard, point(0, 400, 0))])
}

test "a dented or a new shard gets the general code's report" (seed: u64) {
  var dented = terrain(3, seed +% 1)
  dented.points[5].z += 1
  before = with_shard(terrain(3, seed +% 1), seed)
  after = shuffled(with_shard(each(dented, terrain(2, seed +% 2)), seed), seed)
  expect fast_report(before, after, 7) == general_report(before, after)
}

test "a chipped shard that moved on its own is left to the general code" (seed: u64) {
  shard = terrain(3, seed +% 1)
  chipped = samples.moved(Mesh { ..shard, faces: shard.faces[2..] }, point(5, 5, 5))
  expect fast_report(with_shard(shard, seed), with_shard(chipped, seed), 7) is none
}

// The guessed shift is only a proposal, so a wrong one mustn't reach a report.
test "any report is the general code's, whichever shift the scans are overlaid by" (seed: u64) {
  (slab, shard) = (terrain(7, seed), samples.moved(terrain(4, seed +% 1), point(0, 400, 0)))
  shifts = [mesh.origin, point(10, 0, 0), point(0, 3, 0)]
  before = together([slab, shard])
  for (slab_shift, shard_shift) in [(0, 1), (1, 0), (1, 2), (1, 1)] {
    after =
      together([samples.moved(slab, shifts[slab_shift]), samples.moved(shard, shifts[shard_shift])])
    for overlay in shifts {
      verdict = compare(loading.overlap_of(before, after, 5, overlay)) catch Unusual(_) { continue }
      expect report_lines(verdict) == general_report(before, after)
    }
  }
}

test "a shard that mostly moved, but is still held by one end, is left to the general code" {
  shard = terrain(6, 2)
  var bent = copy shard
  for edit position in bent.points[21..] { position.z += 500 }
  (before, after) = (with_shard(shard, 1), with_shard(bent, 1))
  expect general_report(before, after).any(line => line.ends_with("moved apart by (0, 0, 500)"))
  expect fast_report(before, after, 7) is none
}

fn one_face(a: Point, b: Point, c: Point) -> Mesh {
  Mesh { points: [a, b, c], faces: [samples.face(0, 1, 2)] }
}

fn flipped(original: Mesh) -> Mesh {
  Mesh { ..original, faces: original.faces.map(face => face.flipped()) }
}

// The general code settles each of these by the file's order, which the fast code doesn't keep.
fn expect_left_to_general_code(one: Mesh, other: Mesh) {
  (before, after) = (with_shard(one, 1), shuffled(with_shard(other, 1), 1))
  expect fast_report(before, after, 7) is none and fast_report(after, before, 7) is none
}

test "equal pieces at one place are left to the general code" {
  instead = each(terrain(1, 1), Mesh { points: [], faces: [] })
  expect_left_to_general_code(together([tetrahedron(), tetrahedron()]), instead)
}

test "a triangle that one scan has more often is left to the general code" {
  shard = terrain(2, 1)
  repeated = Mesh { ..shard, faces: shard.faces + [shard.faces[3]] }
  var turned = copy shard
  turned.faces[3] = shard.faces[3].flipped()
  expect_left_to_general_code(repeated, each(shard, turned))
}

test "two patches with the same bounds are left to the general code" {
  crossed = together([
    one_face(point(0, 0, 0), point(9, 9, 0), point(4, 0, 9)),
    one_face(point(9, 0, 0), point(0, 9, 0), point(5, 9, 9)),
  ])

  expect_left_to_general_code(crossed, flipped(crossed))
}

test "a seam among repeated triangles is left to the general code" {
  var pinched = terrain(4, 1)
  pinched.points[7] = pinched.points[11]
  expect samples.repeats_a_triangle(pinched)

  var torn = copy pinched
  torn.points.push(torn.points[torn.faces[30].a])
  torn.faces[30].a = 25
  expect_left_to_general_code(pinched, torn)
}
