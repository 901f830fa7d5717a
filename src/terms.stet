// The terms in which claims speak of renumbered meshes. None of this is built.
import ./mesh { Face, Point, is_shifted }

pub spec fn are_distinct(ids: [u32]) -> Bool {
  every j in 0..ids.size {
    every i in 0..j { ids[i] != ids[j] }
  }
}

pub spec fn is_within(face: Face, point_count: Int) -> Bool {
  face.a < point_count and face.b < point_count and face.c < point_count
}

pub spec fn are_within(faces: [Face], point_count: Int) -> Bool {
  every face in faces { is_within(face, point_count) }
}

// A face by the ids of its corners. `ids` has one for each point.
pub spec fn with_ids(face: Face, ids: [u32]) -> Face {
  Face { a: ids.get(face.a) else 0, b: ids.get(face.b) else 0, c: ids.get(face.c) else 0 }
}

// The lowest of the three ways to write a triangle, which is the same whichever corner it starts
// at.
pub spec fn spelled(face: Face) -> Face {
  claim result.is_rotation_of(face)

  lower(face, lower(face.rotated(), face.rotated().rotated()))
}

spec fn lower(one: Face, other: Face) -> Face {
  if (one.a, one.b, one.c) <= (other.a, other.b, other.c) { one } else { other }
}

// Two meshes have the same triangles if these lists are permutations of each other.
pub spec fn by_ids(faces: [Face], ids: [u32]) -> [Face] {
  faces.map(face => spelled(with_ids(face, ids)))
}

pub spec fn has_corner(face: Face, point: Int) -> Bool {
  face.a == point or face.b == point or face.c == point
}

pub spec fn is_used(faces: [Face], point: Int) -> Bool {
  any face in faces { has_corner(face, point) }
}

// Whether the second mesh is the first with its points renumbered and moved by the shift, and its
// faces in any order, each started at any corner. It may also have more points that no face uses.
pub spec fn is_resaved(
  points: [Point],
  faces: [Face],
  new_points: [Point],
  new_faces: [Face],
  shift: Point,
  new_index: [u32],
) -> Bool {
  new_index.size == points.size
    and are_distinct(new_index)
    and are_within(faces, points.size)
    and (every i, at in new_index {
      at < new_points.size and is_shifted(points[i], new_points[at], shift)
    })
    and is_permutation(by_ids(faces, new_index), new_faces.map(face => spelled(face)))
}

pub proof fn counted_once_is_distinct(ids: [u32]) {
  require every id: u32 { ids.count_of(id) <= 1 }
  decreases ids.size
  claim are_distinct(ids)

  if ids.size > 0 { counted_once_is_distinct(ids[..ids.size - 1]) }
}

pub spec fn along(point: Point, axis: Int) -> Int {
  if axis == 0 { point.x } else if axis == 1 { point.y } else { point.z }
}

pub spec fn is_below(low: Point, point: Point) -> Bool {
  low.x <= point.x and low.y <= point.y and low.z <= point.z
}

// Whether each label's low corner is that of those of the first points that have the label.
pub spec fn are_lows(lows: [Point], points: [Point], labels: [Int], end: Int) -> Bool {
  0 <= end <= min(points.size, labels.size)
    and (every i in 0..end {
      if lows.get(labels[i]) is some(low) { is_below(low, points[i]) }
    })
    and every label, low in lows {
      every axis in 0..3 {
        any i in 0..end {
          labels[i] == label and along(points[i], axis) == along(low, axis)
        }
      }
    }
}

// Whether `low` is the low corner of an earlier one and some points.
pub spec fn is_lowered(low: Point, earlier: Point, points: [Point], start: Int, end: Int) -> Bool {
  0 <= start <= end <= points.size
    and is_below(low, earlier)
    and (every i in start..end { is_below(low, points[i]) })
    and every axis in 0..3 {
      along(low, axis) == along(earlier, axis)
        or any i in start..end { along(low, axis) == along(points[i], axis) }
    }
}

// Takes in some more points that have one label, which may be the next new one.
pub proof fn lows_grow(
  before: [Point],
  after: [Point],
  points: [Point],
  labels: [Int],
  start: Int,
  end: Int,
  label: Int,
) {
  require are_lows(before, points, labels, start), start < end <= min(points.size, labels.size)
  require 0 <= label <= before.size, after.size == max(before.size, label + 1)
  require every i in start..end { labels[i] == label }
  require label < before.size or every i in 0..start { labels[i] != label }
  require every other, low in before { other == label or after[other] == low }
  require is_lowered(after[label], before.get(label) else points[start], points, start, end)
  claim are_lows(after, points, labels, end)
}
