// Decides whether two pieces are identical. Colors propose which point is which, and then the
// actual points and triangles are compared, so no collision of hashes can make two pieces
// identical.
import ./fast/batches { Unusual }
import ./fast/parts
import ./fast/twins { Divided, Excerpt, Twins }
import ./hash
import ./mesh { Bounds, Face, Point }
import ./pieces { Piece }
import ./pool
import ./refine
import ./scan { Scan }
import ./ties

// A piece of each scan, and how far the second is from the first. Only `confirm` and
// `confirm_overlaid` make one.
pub type Identical { pub readonly first: Int, pub readonly second: Int, pub readonly shift: Point }

// For each point and face of one piece, the index of its partner in another.
pub data Mapping { points: List<u32>, faces: List<u32> }

pub fn confirm(first: Scan, first_index: Int, second: Scan, second_index: Int) -> Identical? {
  claim if succeeds and result is some(found) {
    found.first == first_index and found.second == second_index and found.holds_of(first, second)
  }

  (one, other) = (first.split.piece(first_index), second.split.piece(second_index))
  shift = second.summaries[second_index].bounds.low.minus(first.summaries[first_index].bounds.low)
  if not find_copy(one, first.colors(first_index), other, second.colors(second_index), shift) {
    return none
  }

  Identical { first: first_index, second: second_index, shift }
}

pub spec fn Identical.holds_of(self, first: Scan, second: Scan) -> Bool {
  first.split.has_piece(@first)
    and second.split.has_piece(@second)
    and are_copies(first.split.piece(@first), second.split.piece(@second), @shift)
}

// The same, for the fast code. It fails with Unusual if it would take the general code to tell.
pub fn confirm_overlaid(both: Twins, first: Int, second: Int) -> Identical? {
  claim if succeeds and result is some(found) {
    found.first == first
      and found.second == second
      and found.holds_of_overlaid(both.first, both.second)
  }

  partner = both.partners[first]
  if partner != parts.no_piece and partner == second {
    return Identical { first, second, shift: both.shift }
  }

  one = both.first_loose.get(u32(first)) else fail Unusual {}
  other = both.second_loose.get(u32(second)) else fail Unusual {}
  shift = shift_of_copy(Piece.of(one.mesh), Piece.of(other.mesh)) catch ties.TooManyTies(_) {
    fail Unusual {}
  }

  Identical { first, second, shift: try shift }
}

// Either the pieces have the same faces by ids that pair off the scans' points, or they were taken
// out of their scans and found to be copies.
pub spec fn Identical.holds_of_overlaid(self, first: Divided, second: Divided) -> Bool {
  (twins.are_aligned(first.read, second.read, @shift)
      and is_permutation(first.faces_in(@first), second.faces_in(@second)))
    or any one: Excerpt {
      any other: Excerpt {
        one.is_piece(first, @first)
          and other.is_piece(second, @second)
          and are_copies(Piece.of(one.mesh), Piece.of(other.mesh), @shift)
      }
    }
}

// Returns how far the second piece is from the first, if they're identical.
fn shift_of_copy(one: Piece, other: Piece) -> Point? {
  claim if succeeds and result is some(shift) { are_copies(one, other, shift) }

  (one_low, other_low) = (Bounds.around(one.points).low, Bounds.around(other.points).low)
  shift = other_low.minus(one_low)
  if find_copy(one, colors_of(one, one_low), other, colors_of(other, other_low), shift) {
    shift
  } else {
    none
  }
}

fn colors_of(piece: Piece, low: Point) -> List<u64> {
  refine.of_faces(piece.faces, piece.points.map(point => scan.place_hash(point, low)), scan.rounds)
}

fn find_copy(
  one: Piece,
  one_colors: [u64],
  other: Piece,
  other_colors: [u64],
  shift: Point,
) -> Bool {
  claim if succeeds and result { are_copies(one, other, shift) }

  if check_copy(one, other, shift, propose(one, one_colors, other, other_colors)) { return true }

  // Where several points have one color, the first proposal paired them blindly.
  labels = ties.untie(one, one_colors, other, other_colors, ties.step_limit(one)) else return false
  check_copy(one, other, shift, propose(one, labels.0, other, labels.1))
}

// Pairs the points that have the same label, and the faces that have the same ring of labels.
fn propose(one: Piece, one_labels: [u64], other: Piece, other_labels: [u64]) -> Mapping {
  Mapping {
    points: pool.pair_up(one_labels, other_labels, (_, _) => true),
    faces: pool.pair_up(
      one.faces.map(face => hash.of_directed_face(face, one_labels)),
      other.faces.map(face => hash.of_directed_face(face, other_labels)),
      (_, _) => true,
    ),
  }
}

pub spec fn are_copies(one: Piece, other: Piece, shift: Point) -> Bool {
  any mapping: Mapping { is_copy(one, other, shift, mapping) }
}

// What it means to be identical: the points pair off, each moved by the same shift, and the faces
// pair off, each with its partners' points in the same order around it.
spec fn is_copy(one: Piece, other: Piece, shift: Point, mapping: Mapping) -> Bool {
  pairs_off(mapping.points, one.points.size, other.points.size)
    and pairs_off(mapping.faces, one.faces.size, other.faces.size)
    and every i in 0..one.points.size {
      mesh.is_shifted(one.points[i], other.points[mapping.points[i]], shift)
    }
    and every i in 0..one.faces.size {
      is_same_triangle(one.faces[i], other.faces[mapping.faces[i]], mapping.points)
    }
}

spec fn pairs_off(partners: [u32], one_size: Int, other_size: Int) -> Bool {
  partners.size == one_size and one_size == other_size and every i in 0..partners.size {
    partners[i] < other_size and every j in 0..i { partners[j] != partners[i] }
  }
}

spec fn is_same_triangle(one: Face, other: Face, partners: [u32]) -> Bool {
  if one.a >= partners.size or one.b >= partners.size or one.c >= partners.size { return false }
  corners = (partners[one.a], partners[one.b], partners[one.c])
  corners == (other.a, other.b, other.c)
    or corners == (other.b, other.c, other.a)
    or corners == (other.c, other.a, other.b)
}

fn check_copy(one: Piece, other: Piece, shift: Point, mapping: Mapping) -> Bool {
  claim result == is_copy(one, other, shift, mapping)

  if not check_pairs(mapping.points, one.points.size, other.points.size) { return false }
  if not check_pairs(mapping.faces, one.faces.size, other.faces.size) { return false }
  for i, point in one.points {
    if point.plus(shift) != other.points[mapping.points[i]] { return false }
  }

  for i, face in one.faces {
    if not face.renumbered(mapping.points).is_rotation_of(other.faces[mapping.faces[i]]) {
      return false
    }
  }

  true
}

fn check_pairs(partners: [u32], one_size: Int, other_size: Int) -> Bool {
  claim result == pairs_off(partners, one_size, other_size)

  if partners.size != one_size or one_size != other_size { return false }
  var is_taken = List.filled(partners.size, false)
  for partner in partners {
    if partner >= is_taken.size or is_taken[partner] { return false }
    is_taken[partner] = true
  }

  true
}
