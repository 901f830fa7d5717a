// Splits a mesh into pieces. Two faces are in the same piece if a chain of shared points joins
// them.
import ./groups { Groups }
import ./layout
import ./mesh { Face, Mesh, Point }

// One piece, as a mesh of its own. Its faces count from its own first point, and use every point.
pub data Piece { points: [Point], faces: [Face] }

pub fn Piece.of(whole: Mesh) -> Piece { Piece { points: whole.points, faces: whole.faces } }

// All of a mesh's pieces, one after another in the same flat arrays.
pub type Pieces {
  pub readonly points: List<Point>,
  faces: List<Face>,
  face_numbers: List<u32>,  // Where each face was in the file, counting from 1.

  // Where each piece starts in the arrays, and then where the last one ends.
  pub readonly point_starts: List<u32>,
  face_starts: List<u32>,
}

const no_piece = u32.max_value()

// A piece with fewer points fits in the cache however it's numbered.
const large_piece = 10_000

// Leaves out the points that no face uses.
pub fn Pieces.new(whole: Mesh) -> Pieces {
  (piece_of, count) = label_points(whole)

  point_starts = starts(piece_of, count)
  var points = List.filled(point_starts[count], mesh.origin), next_point = copy point_starts
  var index_in_piece = List.filled(whole.points.size, u32(0))
  for index, piece in piece_of {
    if piece == no_piece { continue }
    points[next_point[piece]] = whole.points[index]
    index_in_piece[index] = next_point[piece] - point_starts[piece]
    next_point[piece] += 1
  }

  piece_of_face = whole.faces.map(face => piece_of[face.a])
  face_starts = starts(piece_of_face, count)
  var faces = List.filled(whole.faces.size, Face { a: 0, b: 0, c: 0 }), next_face = copy face_starts
  var face_numbers = List.filled(whole.faces.size, u32(0))
  for index, piece in piece_of_face {
    faces[next_face[piece]] = whole.faces[index].renumbered(index_in_piece)
    face_numbers[next_face[piece]] = u32(index + 1)
    next_face[piece] += 1
  }

  for piece in 0..count {
    (start, end) = (point_starts[piece], point_starts[piece + 1])
    if end - start < large_piece { continue }
    (face_start, face_end) = (face_starts[piece], face_starts[piece + 1])
    layout.arrange(
      edit points[start..end],
      edit faces[face_start..face_end],
      edit face_numbers[face_start..face_end],
    )
  }

  Pieces { points, faces, face_numbers, point_starts, face_starts }
}

pub fn Pieces.count(self) -> Int { @face_starts.size - 1 }

pub spec fn Pieces.has_piece(self, index: Int) -> Bool {
  0 <= index < min(@point_starts.size, @face_starts.size) - 1
    and @point_starts[index] <= @point_starts[index + 1] <= @points.size
    and @face_starts[index] <= @face_starts[index + 1] <= @faces.size
}

pub fn Pieces.piece(self, index: Int) -> Piece {
  Piece {
    points: @part(@points, index),
    faces: @faces[@face_starts[index]..@face_starts[index + 1]],
  }
}

// Returns where each of a piece's faces was in the file.
pub fn Pieces.numbers_of(self, index: Int) -> [u32] {
  @face_numbers[@face_starts[index]..@face_starts[index + 1]]
}

// Returns the index of the piece that a point is in.
pub fn Pieces.owner(self, point: u32) -> Int {
  @point_starts.partition_point(at => at <= point) - 1
}

// Returns one piece's part of a list that has an item for each point.
pub fn Pieces.part<T>(self, per_point: [T], index: Int) -> [T] {
  from per_point

  per_point[@point_starts[index]..@point_starts[index + 1]]
}

// Returns each point's piece, or `no_piece` if no face uses it, and the number of pieces.
fn label_points(whole: Mesh) -> (List<u32>, Size) {
  var joined = Groups.new(whole.points.size), is_used = List.filled(whole.points.size, false)
  for i, face in whole.faces {
    if whole.faces.get(i + 16) is some(later) { joined.prefetch(later) }
    joined.join_corners(face)
    for corner in face.corners() { is_used[corner] = true }
  }

  var piece_of = List.filled(whole.points.size, no_piece), count: Size = 0
  for point, used in is_used {
    if not used { continue }
    root = joined.root(u32(point))
    if root == point {
      piece_of[point] = u32(count)
      count += 1
    } else {
      piece_of[point] = piece_of[root]
    }
  }

  (piece_of, count)
}

// Returns where each piece's items would start if they were sorted by piece, and then their total.
fn starts(piece_of: [u32], count: Size) -> List<u32> {
  var totals = List.filled(count + 1, u32(0))
  for piece in piece_of {
    if piece != no_piece { totals[piece + 1] += 1 }
  }

  for piece in 0..count { totals[piece + 1] += totals[piece] }
  totals
}
