import random
import ./samples { face, point, tangle, terrain, together, unwelded }
import ./variety

// Each face's corners, by their places.
fn places_of(whole: Mesh) -> List<List<Point>> {
  whole.faces.map(each_face => each_face.corners().map(corner => whole.points[corner]))
}

test "points at one place become one, and unused ones go" {
  (a, b, c, d) = (point(0, 0, 0), point(4, 0, 0), point(0, 5, 0), point(0, 0, 6))
  loose = Mesh { points: [point(9, 9, 9), a, b, c, c, b, d], faces: [face(1, 2, 3), face(4, 5, 6)] }
  expect welded(loose) == Mesh { points: [a, b, c, d], faces: [face(0, 1, 2), face(2, 1, 3)] }
}

test "a face stays even if it now repeats a point or another face" {
  (a, b) = (point(0, 0, 0), point(4, 0, 0))
  loose = Mesh { points: [a, a, b, b], faces: [face(0, 1, 2), face(1, 0, 3), face(2, 3, 2)] }
  expect welded(loose).faces == [face(0, 0, 1), face(0, 0, 1), face(1, 1, 1)]
}

test "places that differ only in their high bits stay apart" {
  far = each(1 << 21, 1 << 32, 1 << 53, -(1 << 59))
  points: List<Point> = [point(0, 0, 0), point(far, 0, 0), point(0, far, 0), point(0, 0, far)]
  apart = Mesh { points, faces: [face(0, 1, 2), face(0, 1, 3)] }
  expect welded(apart) == apart
}

test "every face keeps its number and its places, and each place is one point" (
  seed: u64,
  bucket_size: u8,
) {
  var rng = random.new(seed)
  original = together([tangle(seed), variety.any_scan(edit rng)])
  result = welded(original, 1 + Int(bucket_size))
  expect places_of(result) == places_of(original)
  expect result.points.size == Set.of(places_of(original).flatten()).size
}

test "how the points were shared makes no difference" (seed: u64, bucket_size: u8) {
  original = samples.shuffled(together([tangle(seed), terrain(4, seed), tangle(seed / 2)]), seed)
  expect welded(unwelded(original), 1 + Int(bucket_size)) == welded(original)
  expect welded(welded(original)) == welded(original)
}
