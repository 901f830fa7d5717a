// Makes all of a mesh's points that are at one place into one point.
import parallel
import ./buckets { bucket, having }
import ./hash
import ./mesh { Face, Mesh, Point }
import ./scan { Scan }
import ./terms { by_ids, is_used, is_within, spelled, with_ids }

const unused = u32.max_value()

// Whether two meshes have the same faces in the same order, by the places of their corners.
pub spec fn have_same_triangles(one: Mesh, other: Mesh) -> Bool {
  one.faces.size == other.faces.size and every i, face in one.faces {
    are_at_same_places(face, one.points, other.faces[i], other.points)
  }
}

spec fn are_at_same_places(one: Face, points: [Point], other: Face, other_points: [Point]) -> Bool {
  is_within(one, points.size)
    and is_within(other, other_points.size)
    and points[one.a] == other_points[other.a]
    and points[one.b] == other_points[other.b]
    and points[one.c] == other_points[other.c]
}

spec fn are_apart(points: [Point]) -> Bool {
  every j in 0..points.size {
    every i in 0..j { points[i] != points[j] }
  }
}

// Whether a mesh has one point for each place that a corner is at, and no others.
pub spec fn is_welded(whole: Mesh) -> Bool {
  are_apart(whole.points) and every point in 0..whole.points.size { is_used(whole.faces, point) }
}

// Whether each point names one that's at its place, and all that are at one place name the same.
spec fn are_leaders(firsts: [u32], points: [Point]) -> Bool {
  firsts.size == points.size
    and (every i, first in firsts { first < points.size and points[first] == points[i] })
    and every i in 0..points.size {
      every j in 0..points.size { points[i] != points[j] or firsts[i] == firsts[j] }
    }
}

// The points that are left are numbered in the order that the faces first use them, so nothing
// remains of how the file shared them. A table of all the places wouldn't fit in the cache, so the
// points are first sorted into buckets of about `bucket_size`.
pub fn welded(whole: Mesh, bucket_size: Size = 1 << 15) -> Mesh {
  require whole.points.size <= unused, bucket_size > 0
  claim have_same_triangles(result, whole) and is_welded(result)

  firsts = first_at_each_place(whole.points, whole.points.size / bucket_size + 1)
  faces = parallel.map(whole.faces, face => face.renumbered(firsts))
  prove every face in faces {
    is_within(face, firsts.size) and face == with_ids(face, firsts)
  }

  (kept, new_index) = in_order_of_use(faces, whole.points.size)
  Mesh {
    points: parallel.map(kept, index => whole.points[index]),
    faces: parallel.map(faces, face => face.renumbered(new_index)),
  }
}

// Returns the points that the faces use, and where each of those is in that list.
fn in_order_of_use(faces: [Face], point_count: Size) -> (List<u32>, List<u32>) {
  claim are_inverse(result.0, result.1) and result.1.size == point_count
  claim every face in faces { is_numbered(face, result.1) }
  claim every index in result.0 { is_used(faces, index) }

  var kept = List<u32>(), new_index = List.filled(point_count, unused)
  for face in faces {
    keep(face.a, edit kept, edit new_index)
    keep(face.b, edit kept, edit new_index)
    keep(face.c, edit kept, edit new_index)
  }

  (kept, new_index)
}

inline fn keep(point: u32, edit kept: List<u32>, edit new_index: [u32]) {
  proved require are_inverse(kept, new_index)
  claim are_inverse(kept, new_index) and point < new_index.size and new_index[point] != unused
  claim every i, at in old new_index { at == unused or new_index[i] == at }
  claim every index in kept { index == point or (old kept).has(index) }

  if new_index[point] != unused { return }
  if kept.size >= unused { panic("no point is kept twice") }
  new_index[point] = u32(kept.size)
  kept.push(point)
}

spec fn are_inverse(kept: [u32], new_index: [u32]) -> Bool {
  kept.size <= unused
    and (every at, index in kept { new_index.get(index) == u32.wrap(at) })
    and every index, at in new_index { at == unused or (at < kept.size and kept[at] == index) }
}

spec fn is_numbered(face: Face, new_index: [u32]) -> Bool {
  is_within(face, new_index.size)
    and new_index[face.a] != unused
    and new_index[face.b] != unused
    and new_index[face.c] != unused
}

// Returns, for each point, the index of the first one that's at its place.
fn first_at_each_place(points: [Point], bucket_count: Size) -> List<u32> {
  claim are_leaders(result, points)

  keys = parallel.map(points, point => u32(hash.of_point(point).mul_high(u64(bucket_count))))
  order = buckets.sort(keys, bucket_count)
  found = parallel.filled_by(bucket_count, key => {
    firsts_among(points, buckets.of(order.indexes, order.starts, key))
  })

  // Each bucket has its points in order, so going through the points goes through every bucket.
  var firsts = List<u32>(), done = List.filled(bucket_count, 0)
  firsts.reserve_exact(points.size)
  for i, key in keys {
    invariant firsts.size == i and done.size == bucket_count
    invariant every k in 0..bucket_count { done[k] == rank(keys, k, i) }
    invariant every j in 0..i { found[keys[j]].get(rank(keys, keys[j], j)) == firsts[j] }

    firsts.push(found[key][done[key]])
    done[key] += 1
  }

  prove every i, key in keys {
    bucket(order.indexes, order.starts, key).get(rank(keys, key, i)) == u32.wrap(i)
  } by {
    is_at_rank(keys, i, keys.size)
  }

  prove every key, own in found {
    lead_among(own, points, bucket(order.indexes, order.starts, key))
  }

  firsts
}

spec fn rank(keys: [u32], key: Int, end: Int) -> Int {
  require 0 <= end <= keys.size

  having(keys, key, end).size
}

proof fn is_at_rank(keys: [u32], index: Int, end: Int) {
  require 0 <= index < end <= keys.size
  decreases end
  claim having(keys, keys[index], end).get(rank(keys, keys[index], index)) == index

  if index < end - 1 { is_at_rank(keys, index, end - 1) }
}

spec fn lead_among(firsts: [u32], points: [Point], indexes: [u32]) -> Bool {
  firsts.size == indexes.size
    and (every k, first in firsts {
      first < points.size and indexes[k] < points.size and points[first] == points[indexes[k]]
    })
    and every k in 0..indexes.size {
      every m in 0..indexes.size {
        points[indexes[k]] != points[indexes[m]] or firsts[k] == firsts[m]
      }
    }
}

// The same, for just some of the points.
fn firsts_among(points: [Point], indexes: [u32]) -> List<u32> {
  claim lead_among(result, points, indexes)

  // Gathering them first lets the waits for memory overlap.
  places = indexes.map(index => points[index])
  var seen = Map<Point, u32>(), firsts = List<u32>()
  for k, place in places {
    invariant firsts.size == k and every m in 0..k { seen.get(places[m]) == firsts[m] }
    invariant every at, first in seen { first < points.size and points[first] == at }

    firsts.push(seen.get_or_insert(place, indexes[k]))
  }

  firsts
}

// Two meshes that have the same triangles get the same sums once they're welded, however they
// shared their points. `scan.resaving_keeps_sums` adds any order of the faces, and any move.
pub proof fn sharing_doesnt_matter(first: Scan, second: Scan) {
  spec (one, other) = (first.split.source, second.split.source)

  require is_welded(one), is_welded(other), have_same_triangles(one, other)

  claim second.whole.sums == first.whole.sums
  claim is_permutation(
    first.summaries.map(piece => piece.sums),
    second.summaries.map(piece => piece.sums),
  )

  spec new_index = one.points.map(point => u32.wrap(other.points.find(point) else 0))
  prove every i, point in one.points {
    new_index[i] < other.points.size and other.points[new_index[i]] == point
  }

  prove every i, face in one.faces { with_ids(face, new_index) == other.faces[i] }
  prove by_ids(one.faces, new_index) == other.faces.map(face => spelled(face))
  scan.resaving_keeps_sums(first, second, mesh.origin, new_index)
}
