import ../mesh { Mesh }
import ../report
import ../samples { point, shuffled, tangle, terrain, tetrahedron, together }
import ../scan { Scan }
import ./loading { FewBits }

fn lines_of(verdict: Verdict) -> List<Text> {
  var lines = List<Text>()
  report.list_comparison(verdict.first, verdict.second, verdict.found, line => lines.push(line))
  report.list_patches(verdict.found.changes, true, line => lines.push(line))
  lines
}

fn plain_report(one: Mesh, other: Mesh) -> List<Text> {
  (first, second) = (Scan.new(one), Scan.new(other))
  found = general.compare(first, second)
  lines_of(Verdict { first: first.outline(), second: second.outline(), found })
}

// Returns none if the fast code leaves the scans to the general code.
fn fast_report(one: Mesh, other: Mesh, bits: Int) -> List<Text>? {
  lines_of(compare(loading.overlap_of(one, other, bits, none))) catch Unusual(_) { none }
}

fn chip_at(x: Int) -> Mesh { samples.moved(tetrahedron(), point(x, -20, 0)) }

test "a resaved scan gets the general code's report" (seed: u64, bits: FewBits, x: i16) {
  var slab = terrain(6, seed)
  slab.points[8] = slab.points[30]
  original = together([chip_at(100), slab, chip_at(9)])
  resaved = samples.moved(shuffled(original, seed), point(x, 0, 5))
  expect fast_report(original, resaved, bits) == plain_report(original, resaved)
}

test "any report on a resaved tangle is the general code's" (seed: u64, bits: FewBits) {
  original = together([tangle(seed), terrain(2, seed)])
  if fast_report(original, shuffled(original, seed), bits) is some(lines) {
    expect lines == plain_report(original, shuffled(original, seed))
  }
}
