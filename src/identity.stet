// Decides whether two pieces are identical. Colors propose which point is which, and then the
// actual points and triangles are compared, so no collision of hashes can make two pieces
// identical.
import ./hash
import ./mesh { Face, Point }
import ./pieces { Piece }
import ./pool
import ./scan { Scan }
import ./ties

// A piece of each scan, and how far the second is from the first.
pub type Identical { pub readonly first: Int, pub readonly second: Int, pub readonly shift: Point }

// For two pieces whose triangles fast/differences.stet has already checked off, one for one. Any
// other pair has to go through `confirm`.
pub fn checked_off(first: Int, second: Int, shift: Point) -> Identical {
  Identical { first, second, shift }
}

// For each point and face of one piece, the index of its partner in another.
pub data Mapping { points: List<u32>, faces: List<u32> }

pub fn confirm(first: Scan, first_index: Int, second: Scan, second_index: Int) -> Identical? {
  claim if succeeds and result is some(found) {
    found.first == first_index and found.second == second_index and any mapping: Mapping {
      is_copy(
        first.split.piece(first_index),
        second.split.piece(second_index),
        found.shift,
        mapping,
      )
    }
  }

  (one, other) = (first.split.piece(first_index), second.split.piece(second_index))
  shift = second.summaries[second_index].bounds.low.minus(first.summaries[first_index].bounds.low)
  (one_colors, other_colors) = (first.colors(first_index), second.colors(second_index))
  if not check_copy(one, other, shift, propose(one, one_colors, other, other_colors)) {
    // Where several points have one color, the first proposal paired them blindly.
    labels = try ties.untie(one, one_colors, other, other_colors, ties.step_limit(one))
    if not check_copy(one, other, shift, propose(one, labels.0, other, labels.1)) { return none }
  }

  Identical { first: first_index, second: second_index, shift }
}

// Pairs the points that have the same label, and the faces that have the same ring of labels.
fn propose(one: Piece, one_labels: [u64], other: Piece, other_labels: [u64]) -> Mapping {
  Mapping {
    points: pool.pair_up(one_labels, other_labels, (_, _) => true),
    faces: pool.pair_up(
      one.faces.map(face => hash.of_directed_face(face, one_labels)),
      other.faces.map(face => hash.of_directed_face(face, other_labels)),
      (_, _) => true,
    ),
  }
}

// What it means to be identical: the points pair off, each moved by the same shift, and the faces
// pair off, each with its partners' points in the same order around it.
spec fn is_copy(one: Piece, other: Piece, shift: Point, mapping: Mapping) -> Bool {
  pairs_off(mapping.points, one.points.size, other.points.size)
    and pairs_off(mapping.faces, one.faces.size, other.faces.size)
    and every i in 0..one.points.size {
      mesh.is_shifted(one.points[i], other.points[mapping.points[i]], shift)
    }
    and every i in 0..one.faces.size {
      is_same_triangle(one.faces[i], other.faces[mapping.faces[i]], mapping.points)
    }
}

spec fn pairs_off(partners: [u32], one_size: Int, other_size: Int) -> Bool {
  partners.size == one_size and one_size == other_size and every i in 0..partners.size {
    partners[i] < other_size and every j in 0..i { partners[j] != partners[i] }
  }
}

spec fn is_same_triangle(one: Face, other: Face, partners: [u32]) -> Bool {
  if one.a >= partners.size or one.b >= partners.size or one.c >= partners.size { return false }
  corners = (partners[one.a], partners[one.b], partners[one.c])
  corners == (other.a, other.b, other.c)
    or corners == (other.b, other.c, other.a)
    or corners == (other.c, other.a, other.b)
}

fn check_copy(one: Piece, other: Piece, shift: Point, mapping: Mapping) -> Bool {
  claim result == is_copy(one, other, shift, mapping)

  if not check_pairs(mapping.points, one.points.size, other.points.size) { return false }
  if not check_pairs(mapping.faces, one.faces.size, other.faces.size) { return false }
  for i, point in one.points {
    if point.plus(shift) != other.points[mapping.points[i]] { return false }
  }

  for i, face in one.faces {
    if not face.renumbered(mapping.points).is_rotation_of(other.faces[mapping.faces[i]]) {
      return false
    }
  }

  true
}

fn check_pairs(partners: [u32], one_size: Int, other_size: Int) -> Bool {
  claim result == pairs_off(partners, one_size, other_size)

  if partners.size != one_size or one_size != other_size { return false }
  var is_taken = List.filled(partners.size, false)
  for partner in partners {
    if partner >= is_taken.size or is_taken[partner] { return false }
    is_taken[partner] = true
  }

  true
}
