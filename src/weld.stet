// Makes all of a mesh's points that are at one place into one point.
import parallel
import ./buckets
import ./hash
import ./mesh { Face, Mesh, Point }

const unused = u32.max_value()

// The points that are left are numbered in the order that the faces first use them, so nothing
// remains of how the file shared them. A table of all the places wouldn't fit in the cache, so the
// points are first sorted into buckets of about `bucket_size`.
pub fn welded(whole: Mesh, bucket_size: Size = 1 << 15) -> Mesh {
  require whole.points.size <= unused, bucket_size > 0

  firsts = first_at_each_place(whole.points, whole.points.size / bucket_size + 1)
  var faces = parallel.map(whole.faces, face => face.renumbered(firsts))
  var points = List<Point>(), new_index = List.filled(whole.points.size, unused)
  for edit face in faces {
    for corner in face.corners() {
      if new_index[corner] == unused {
        new_index[corner] = u32(points.size)
        points.push(whole.points[corner])
      }
    }

    face = face.renumbered(new_index)
  }

  Mesh { points, faces }
}

// Returns, for each point, the index of the first one that's at its place.
fn first_at_each_place(points: [Point], bucket_count: Size) -> List<u32> {
  keys = parallel.map(points, point => u32(hash.of_point(point).mul_high(u64(bucket_count))))
  order = buckets.sort(keys, bucket_count)
  found = parallel.filled_by(bucket_count, key => {
    firsts_among(points, buckets.of(order.indexes, order.starts, key))
  })

  var firsts = List.filled(points.size, u32(0))
  for key, own in found {
    for k, index in buckets.of(order.indexes, order.starts, key) { firsts[index] = own[k] }
  }

  firsts
}

// The same, for just some of the points.
fn firsts_among(points: [Point], indexes: [u32]) -> List<u32> {
  // Gathering them first lets the waits for memory overlap.
  places = indexes.map(index => points[index])
  var seen = Map<Point, u32>(), firsts = List<u32>()
  for k, place in places { firsts.push(seen.get_or_insert(place, indexes[k])) }
  firsts
}
