import random
import ../mesh { Point }
import ../samples { shuffled, tangle, terrain, together }
import ../scan { Scan }
import ./loading { FewBits }

fn key(bounds: Bounds, face_count: Int) -> (Point, Point, Int) {
  (bounds.low, bounds.high, face_count)
}

test "it finds the general code's pieces" (seed: u64, bits: FewBits, holds_back: Bool) {
  var holed = terrain(7, seed), rng = random.new(seed)
  holed.faces.retain(_ => rng.below(3) == 0)
  original = shuffled(together([tangle(seed), holed, terrain(4, seed), tangle(seed +% 1)]), seed)
  var (points, filed) = loading.tiled(original, bits)

  // It makes no difference which faces are only added at the end.
  var more = List<Numbered>()
  if holds_back {
    for edit tile in filed { more.append(tile.crossing.take()) }
  }

  found = Parts.new(points, filed).pieces(more)
  expect found.extents.map(piece => key(piece.bounds, piece.face_count)).sorted()
    == Scan.new(original).summaries.map(piece => key(piece.bounds, piece.face_count)).sorted()
}
