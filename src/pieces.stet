// Splits a mesh into pieces. Two faces are in the same piece if a chain of shared points joins
// them.
import parallel
import ./buckets { Order, bucket, having }
import ./groups { Groups }
import ./layout
import ./mesh { Face, Mesh, Point }
import ./terms { are_distinct, are_within, by_ids, is_within, spelled, with_ids }

// One piece, as a mesh of its own. Its faces count from its own first point, and use every point.
pub data Piece { points: [Point], faces: [Face] }

pub fn Piece.of(whole: Mesh) -> Piece { Piece { points: whole.points, faces: whole.faces } }

// All of a mesh's pieces, one after another in the same flat arrays.
pub type Pieces {
  pub readonly points: List<Point>,
  faces: List<Face>,
  face_numbers: List<u32>,  // Where each face was in the file, counting from 1.

  // Where each piece starts in the arrays, and then where the last one ends.
  pub readonly point_starts: List<u32>,
  face_starts: List<u32>,

  // The mesh that was split, the piece that each of its points is in, and which of its points each
  // of ours is.
  pub readonly source: ProofOnly<Mesh>,
  pub readonly labels: ProofOnly<List<u32>>,
  pub readonly origins: ProofOnly<List<u32>>,
}
  claim @origins.size == @points.size and @point_starts.size == @face_starts.size
  claim @face_starts.size > 0
    and @point_starts[0] == 0
    and @point_starts[@point_starts.size - 1] == @points.size
  claim @labels.size == @source.points.size <= 1 << 32
    and are_pieces(@source.faces, @labels, @face_starts.size - 1)
  claim every index in 0..@face_starts.size - 1 {
    @has_piece(index)
      and is_part_of(
        bucket(@points, @point_starts, index),
        bucket(@faces, @face_starts, index),
        bucket(@origins, @point_starts, index),
        @source.points,
        labeled(@source.faces, @labels, index),
      )
  }

// Whether the labels number a mesh's pieces. Each face is within one piece, and no other labeling
// that keeps each face together can divide a piece.
pub spec fn are_pieces(faces: [Face], labels: [u32], count: Int) -> Bool {
  keeps_together(faces, labels)
    and (every face in faces { labels[face.a] < count })
    and every other: List<u32> {
      if keeps_together(faces, other) { divides_none(faces, labels, other) }
    }
}

pub spec fn keeps_together(faces: [Face], labels: [u32]) -> Bool {
  every face in faces {
    is_within(face, labels.size)
      and labels[face.b] == labels[face.a]
      and labels[face.c] == labels[face.a]
  }
}

pub spec fn divides_none(faces: [Face], labels: [u32], other: [u32]) -> Bool {
  every one in faces {
    every two in faces {
      labels.get(one.a) != labels.get(two.a) or other.get(one.a) == other.get(two.a)
    }
  }
}

// The faces of one piece, as the whole mesh has them.
pub spec fn labeled(faces: [Face], labels: [u32], piece: Int) -> [Face] {
  faces.filter(face => labels.get(face.a) is some(label) and label == piece)
}

// Whether a piece is just some of a mesh's triangles, renumbered, with no point to spare.
pub spec fn is_part_of(
  points: [Point],
  faces: [Face],
  origins: [u32],
  all_points: [Point],
  own_faces: [Face],
) -> Bool {
  points.size > 0
    and terms.is_resaved(points, faces, all_points, own_faces, mesh.origin, origins)
    and every point in 0..points.size { terms.is_used(faces, point) }
}

// A piece with fewer points fits in the cache however it's numbered.
const large_piece = 10_000

// Leaves out the points that no face uses.
pub fn Pieces.new(whole: Mesh) -> Pieces {
  require whole.points.size <= 1 << 32, whole.faces.size <= 1 << 32
  claim result.source == whole

  (labels, count) = label_points(whole)
  Order { indexes: origins, starts: point_starts } = take order_points(whole, labels, count)
  new_index = positions(origins, point_starts, proof_only(labels), labels.size)
  Order { indexes, starts: face_starts } =
    take order_faces(whole, labels, count, point_starts, new_index)

  points = parallel.map(origins, origin => whole.points[origin])
  faces = parallel.map(indexes, index => whole.faces[index].renumbered(new_index))
  prove every piece in 0..count {
    is_part_of(
      bucket(points, point_starts, piece),
      bucket(faces, face_starts, piece),
      bucket(origins, point_starts, piece),
      whole.points,
      labeled(whole.faces, labels, piece),
    )
  } by {
    prove bucket(faces, face_starts, piece)
      == bucket(indexes, face_starts, piece).map(index => with_ids(whole.faces[index], new_index))
    is_whole_piece(
      whole,
      labels,
      count,
      piece,
      bucket(origins, point_starts, piece),
      bucket(indexes, face_starts, piece),
      new_index,
    )
  }

  Pieces {
    points,
    faces,
    face_numbers: indexes.map(index => index + 1),
    point_starts,
    face_starts,
    source: proof_only(whole),
    labels: proof_only(labels),
    origins: proof_only(origins),
  }
}

// Whether some indexes are those of the items with one label, each just once.
spec fn lists(indexes: [u32], labels: [u32], label: Int) -> Bool {
  every index: u32 {
    indexes.count_of(index) == Int(index < labels.size and labels[index] == label)
  }
}

// Whether each of the first labels has a bucket that lists its items.
spec fn is_by_label(order: Order, labels: [u32], count: Int) -> Bool {
  order.starts.size == count + 1
    and order.starts[0] == 0
    and order.starts[count] == order.indexes.size
    and (every j in 0..count + 1 {
      every i in 0..j { order.starts[i] <= order.starts[j] }
    })
    and every label in 0..count {
      lists(bucket(order.indexes, order.starts, label), labels, label)
    }
}

// Leaves out the items whose label is `count`.
fn by_label(labels: [u32], count: Size) -> Order {
  claim is_by_label(result, labels, count)

  var order = buckets.sort(labels, count + 1)
  spec all = order
  order.indexes.truncate(order.starts[count])
  order.starts.truncate(count + 1)
  prove every label in 0..count {
    lists(bucket(order.indexes, order.starts, label), labels, label)
  } by {
    prove bucket(order.indexes, order.starts, label) == bucket(all.indexes, all.starts, label)
    prove every index: u32 {
      bucket(all.indexes, all.starts, label).count_of(index)
        == Int(index < labels.size and labels[index] == label)
    } by {
      buckets.having_once(labels, label, labels.size, index)
    }
  }

  order
}

proof fn reordered(before: Order, after: Order, labels: [u32], count: Int, piece: Int) {
  require is_by_label(before, labels, count), 0 <= piece < count
  require after.starts == before.starts, after.indexes.size == before.indexes.size
  require is_permutation(
    bucket(after.indexes, after.starts, piece),
    bucket(before.indexes, before.starts, piece),
  )
  require every at, index in before.indexes {
    before.starts[piece] <= at < before.starts[piece + 1] or after.indexes[at] == index
  }

  claim is_by_label(after, labels, count)
}

fn order_points(whole: Mesh, labels: [u32], count: Size) -> Order {
  claim is_by_label(result, labels, count)

  var order = by_label(labels, count)
  for piece in 0..count {
    invariant is_by_label(order, labels, count)

    (start, end) = (order.starts[piece], order.starts[piece + 1])
    if end - start < large_piece { continue }
    spec before = order
    layout.sort_points(edit order.indexes[start..end], whole.points)
    proof reordered(before, order, labels, count, piece)
  }

  order
}

spec fn face_labels(faces: [Face], labels: [u32]) -> [u32] {
  faces.map(face => labels.get(face.a) else 0)
}

fn order_faces(
  whole: Mesh,
  labels: [u32],
  count: Size,
  point_starts: [u32],
  new_index: [u32],
) -> Order {
  claim is_by_label(result, face_labels(whole.faces, labels), count)

  own_labels = parallel.map(whole.faces, face => labels[face.a])
  prove own_labels == face_labels(whole.faces, labels)
  var order = by_label(own_labels, count)
  for piece in 0..count {
    invariant is_by_label(order, own_labels, count)

    point_count = point_starts[piece + 1] - point_starts[piece]
    if point_count < large_piece { continue }
    spec before = order
    (start, end) = (order.starts[piece], order.starts[piece + 1])
    layout.sort_faces(edit order.indexes[start..end], whole.faces, new_index, point_count)
    proof reordered(before, order, own_labels, count, piece)
  }

  order
}

// Returns where each point is in its own piece.
fn positions(
  origins: [u32],
  starts: [u32],
  _labels: ProofOnly<List<u32>>,
  point_count: Size,
) -> List<u32> {
  proved require starts.size > 0 and _labels.size == point_count <= 1 << 32
  proved require every piece in 0..starts.size - 1 {
    lists(bucket(origins, starts, piece), _labels, piece)
  }

  claim result.size == point_count and every point, label in _labels {
    label >= starts.size - 1 or bucket(origins, starts, label).get(result[point]) == u32.of(point)
  }

  var found = List.filled(point_count, u32(0))
  for piece in 0..starts.size - 1 {
    own = buckets.of(origins, starts, piece)
    prove every origin in own { own.count_of(origin) > 0 and _labels[origin] == piece }
    for at, origin in own {
      invariant found.size == point_count and every point, label in _labels {
        if label < piece or own[..at].has(u32.wrap(point)) {
          bucket(origins, starts, label).get(found[point]) == u32.of(point)
        }
      }

      found[origin] = u32(at)
    }
  }

  found
}

pub fn Pieces.count(self) -> Int { @face_starts.size - 1 }

pub spec fn Pieces.has_piece(self, index: Int) -> Bool {
  0 <= index < min(@point_starts.size, @face_starts.size) - 1
    and @point_starts[index] <= @point_starts[index + 1] <= @points.size
    and @face_starts[index] <= @face_starts[index + 1] <= @faces.size
}

pub fn Pieces.piece(self, index: Int) -> Piece {
  Piece {
    points: @part(@points, index),
    faces: @faces[@face_starts[index]..@face_starts[index + 1]],
  }
}

// Returns where each of a piece's faces was in the file.
pub fn Pieces.numbers_of(self, index: Int) -> [u32] {
  @face_numbers[@face_starts[index]..@face_starts[index + 1]]
}

// Returns the index of the piece that a point is in.
pub fn Pieces.owner(self, point: u32) -> Int {
  @point_starts.partition_point(at => at <= point) - 1
}

// Returns one piece's part of a list that has an item for each point.
pub fn Pieces.part<T>(self, per_point: [T], index: Int) -> [T] {
  from per_point

  per_point[@point_starts[index]..@point_starts[index + 1]]
}

// Returns each point's piece, and the number of pieces. That's also the label of an unused point.
fn label_points(whole: Mesh) -> (List<u32>, Size) {
  claim result.0.size == whole.points.size and are_pieces(whole.faces, result.0, result.1)
  claim uses_all(whole.faces, result.0, result.1)

  var (joined, is_used) = join_points(whole)
  spec roots = joined.roots
  spec var firsts: List<Int> = []
  var labels = List.filled(whole.points.size, u32(0)), count: Size = 0
  for point, used in is_used {
    invariant joined.roots == roots and labels.size == is_used.size and firsts.size == count
    invariant every label, first in firsts {
      0 <= first < point and is_used[first] and labels[first] == label
    }

    invariant every i in 0..point {
      if is_used[i] {
        labels[i] < count and firsts[labels[i]] == roots[i] and labels[i] == labels[roots[i]]
      }
    }

    if not used { continue }
    root = joined.root(u32(point))
    if root == point {
      labels[point] = u32(count)
      count += 1
      spec firsts += [point]
    } else {
      labels[point] = labels[root]
    }
  }

  spec numbered = labels
  for point, used in is_used {
    invariant labels.size == is_used.size and every i, label in labels {
      label == if i < point and not is_used[i] { count } else { numbered[i] }
    }

    if not used { labels[point] = u32(count) }
  }

  prove every label in 0..count { labels[firsts[label]] == label }
  (labels, count)
}

// Whether each piece has a point, and each of its points is in a face.
spec fn uses_all(faces: [Face], labels: [u32], count: Int) -> Bool {
  (every point, label in labels { label >= count or terms.is_used(faces, point) })
    and every piece in 0..count {
      any label in labels { label == piece }
    }
}

// Joins the corners of each face, and also returns whether each point is one.
fn join_points(whole: Mesh) -> (Groups, List<Bool>) {
  claim result.1.size == whole.points.size and is_joined(whole.faces, result.0.roots, result.1)
  claim every other: List<u32> {
    if keeps_together(whole.faces, other) { follows(other, result.0.roots) }
  }

  var joined = Groups.new(whole.points.size), is_used = List.filled(whole.points.size, false)
  for i, face in whole.faces {
    // The groups join all that the faces so far do, and nothing that the mesh keeps apart.
    invariant is_used.size == whole.points.size
      and is_joined(whole.faces[..i], joined.roots, is_used)
    invariant every other: List<u32> {
      if keeps_together(whole.faces, other) { follows(other, joined.roots) }
    }

    if whole.faces.get(i + 16) is some(later) { joined.prefetch(later) }
    joined.join_corners(face)
    (is_used[face.a], is_used[face.b], is_used[face.c]) = (true, true, true)
  }

  (joined, is_used)
}

spec fn is_joined(faces: [Face], roots: [u32], is_used: [Bool]) -> Bool {
  roots.size == is_used.size and keeps_together(faces, roots) and every point, root in roots {
    is_used[point] == terms.is_used(faces, point)
      and (root == point or (is_used[point] and is_used.get(root) == true))
  }
}

// Whether each point has the label of its root.
spec fn follows(labels: [u32], roots: [u32]) -> Bool {
  every point, root in roots { labels.get(point) == labels.get(root) }
}

proof fn is_whole_piece(
  whole: Mesh,
  labels: [u32],
  count: Int,
  piece: Int,
  origins: [u32],
  indexes: [u32],
  new_index: [u32],
) {
  require 0 <= piece < count, labels.size == whole.points.size, new_index.size == labels.size
  require labels.size <= 1 << 32, whole.faces.size <= 1 << 32
  require keeps_together(whole.faces, labels), uses_all(whole.faces, labels, count)
  require lists(origins, labels, piece), lists(indexes, face_labels(whole.faces, labels), piece)
  require every point, label in labels {
    label != piece or origins.get(new_index[point]) == u32.of(point)
  }

  claim (every origin in origins { origin < whole.points.size })
    and (every index in indexes { index < whole.faces.size })
    and is_part_of(
      origins.map(origin => whole.points[origin]),
      indexes.map(index => with_ids(whole.faces[index], new_index)),
      origins,
      whole.points,
      labeled(whole.faces, labels, piece),
    )

  prove every origin in origins {
    origins.count_of(origin) > 0 and origin < labels.size and labels[origin] == piece
  }

  prove every index in indexes {
    indexes.count_of(index) > 0
      and index < whole.faces.size
      and labels[whole.faces[index].a] == piece
  }

  terms.counted_once_is_distinct(origins)
  spec own = indexes.map(index => whole.faces[index])
  spec faces = indexes.map(index => with_ids(whole.faces[index], new_index))

  prove by_ids(faces, origins) == own.map(face => spelled(face))
  picks_the_piece(whole.faces, labels, piece, indexes)
  permutation_map(own, labeled(whole.faces, labels, piece), face => spelled(face))
  prove every point in 0..origins.size { terms.is_used(faces, point) } by {
    if whole.faces.find_where(face => terms.has_corner(face, origins[point])) is some(index) {
      prove indexes.count_of(u32(index)) == 1
    }
  }
}

proof fn picks_the_piece(faces: [Face], labels: [u32], piece: Int, indexes: [u32]) {
  require faces.size <= 1 << 32, are_within(faces, labels.size)
  require lists(indexes, face_labels(faces, labels), piece),
    every index in indexes { index < faces.size }
  claim is_permutation(indexes.map(index => faces[index]), labeled(faces, labels, piece))

  spec keys = face_labels(faces, labels)
  spec in_order = having(keys, piece, keys.size)
  spec listed = indexes.map(index => Int(index))
  prove every index: Int { in_order.count_of(index) == listed.count_of(index) } by {
    buckets.having_once(keys, piece, keys.size, index)
    if u32.of(index) is some(small) { prove listed.count_of(index) == indexes.count_of(small) }
  }

  in_file_order(faces, labels, piece, faces.size)
  spec blank = Face { a: 0, b: 0, c: 0 }
  permutation_map(listed, in_order, index => faces.get(index) else blank)
  prove listed.map(index => faces.get(index) else blank) == indexes.map(index => faces[index])
  prove in_order.map(index => faces.get(index) else blank) == in_order.map(index => faces[index])
}

proof fn in_file_order(faces: [Face], labels: [u32], piece: Int, end: Int) {
  require 0 <= end <= faces.size, are_within(faces, labels.size)
  decreases end
  claim having(face_labels(faces, labels), piece, end).map(index => faces[index])
    == labeled(faces[..end], labels, piece)

  if end > 0 { in_file_order(faces, labels, piece, end - 1) }
}
