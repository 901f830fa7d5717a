// What the sums mean, whatever works them out, and the proof that resaving or moving a mesh doesn't
// change them. None of this is built.
import ./buckets
import ./hash
import ./mesh { Face, Point, is_shifted }
import ./pieces { are_pieces, divides_none, keeps_together, labeled }
import ./scan { Summary, Sums }
import ./terms {
  are_distinct, are_within, by_ids, has_corner, is_resaved, is_used, is_within, spelled, with_ids,
}

part proofs/meaning

// Hashes are added without a limit here, and wrapped at the end.
pub spec fn wrapped(total: Int) -> u64 { u64(total.floor_mod(1 << 64)) }

pub spec fn color(colors: [u64], point: Int) -> u64 { colors.get(point) else 0 }

// What a face gives to a point: its hash, once for each corner that it has there.
pub spec fn given(face: Face, colors: [u64], point: Int) -> Int {
  mixed = hash.unordered(color(colors, face.a), color(colors, face.b), color(colors, face.c))
  (if face.a == point { Int(mixed) } else { 0 })
    + (if face.b == point { Int(mixed) } else { 0 })
    + (if face.c == point { Int(mixed) } else { 0 })
}

pub spec fn gathered(faces: [Face], colors: [u64], point: Int) -> Int {
  faces.sum(face => given(face, colors, point))
}

// The points' colors after some rounds.
pub spec fn refined(faces: [Face], seeds: [u64], rounds: Int) -> [u64] {
  decreases rounds
  claim result.size == seeds.size

  if rounds <= 0 { seeds } else { next_colors(faces, refined(faces, seeds, rounds - 1)) }
}

pub spec fn next_colors(faces: [Face], colors: [u64]) -> [u64] {
  range_list(0, colors.size)
    .map(point => hash.pair(colors[point], wrapped(gathered(faces, colors, point))))
}

// The hash of where a point is, measured from a corner.
pub spec fn place(point: Point, low: Point) -> u64 {
  opaque

  (x, y, z) = (wrapped(point.x - low.x), wrapped(point.y - low.y), wrapped(point.z - low.z))
  hash.pair(hash.pair(hash.pair(0, x), y), z)
}

pub spec fn plain_colors(points: [Point], faces: [Face]) -> [u64] {
  refined(faces, points.map(_ => u64(0)), 8)
}

pub spec fn shape_colors(points: [Point], faces: [Face], low: Point) -> [u64] {
  refined(faces, points.map(point => place(point, low)), 8)
}

pub spec fn used_points(faces: [Face], count: Int) -> [Int] {
  range_list(0, count).filter(point => is_used(faces, point))
}

pub spec fn color_sum(faces: [Face], colors: [u64]) -> u64 {
  wrapped(used_points(faces, colors.size).sum(point => color(colors, point)))
}

pub spec fn ring_of(face: Face, colors: [u64]) -> u64 {
  hash.ring(color(colors, face.a), color(colors, face.b), color(colors, face.c))
}

pub spec fn ring_sum(faces: [Face], colors: [u64]) -> u64 {
  wrapped(faces.sum(face => ring_of(face, colors)))
}

// Whether a summary has the low corner and the sums of one piece, which has these faces.
pub spec fn describes(piece: Summary, points: [Point], faces: [Face]) -> Bool {
  low = piece.bounds.low
  is_low_corner(low, used_points(faces, points.size).map(point => points[point]))
    and piece.sums.connections == color_sum(faces, plain_colors(points, faces))
    and piece.sums.shape == color_sum(faces, shape_colors(points, faces, low))
    and piece.sums.facing == ring_sum(faces, shape_colors(points, faces, low))
}

pub spec fn is_low_corner(low: Point, points: [Point]) -> Bool {
  (every point in points { low.x <= point.x and low.y <= point.y and low.z <= point.z })
    and (any point in points { point.x == low.x })
    and (any point in points { point.y == low.y })
    and (any point in points { point.z == low.z })
}

// What one piece adds to the sums of a mesh whose low corner is `low`.
pub spec fn share_of(piece: Summary, low: Point) -> Sums {
  Sums {
    connections: hash.pair(0, piece.sums.connections),
    shape: hash.pair(place(piece.bounds.low, low), piece.sums.shape),
    facing: hash.pair(place(piece.bounds.low, low), piece.sums.facing),
  }
}

// Whether a summary has the low corner and the sums of a mesh that has these pieces.
pub spec fn is_total(whole: Summary, pieces: [Summary]) -> Bool {
  is_low_corner(whole.bounds.low, pieces.map(piece => piece.bounds.low))
    and adds_up(whole.sums, pieces.map(piece => share_of(piece, whole.bounds.low)))
}

pub spec fn adds_up(total: Sums, shares: [Sums]) -> Bool {
  total.connections == wrapped(shares.sum(share => share.connections))
    and total.shape == wrapped(shares.sum(share => share.shape))
    and total.facing == wrapped(shares.sum(share => share.facing))
}

// Whether these are the summaries of a mesh's pieces, as the labels number them.
pub spec fn describe_all(pieces: [Summary], points: [Point], faces: [Face], labels: [u32]) -> Bool {
  labels.size == points.size
    and are_pieces(faces, labels, pieces.size)
    and every index, piece in pieces { describes(piece, points, labeled(faces, labels, index)) }
}

// A mesh, the piece that each of its points is in, and the summaries that it was given.
pub spec data Summed {
  points: List<Point>,
  faces: List<Face>,
  labels: List<u32>,
  pieces: List<Summary>,
  whole: Summary,
}

pub spec fn Summed.is_right(self) -> Bool {
  describe_all(@pieces, @points, @faces, @labels) and is_total(@whole, @pieces)
}

// Renumbering a mesh's points, reordering its faces, starting them at other corners and moving it
// changes none of its sums, and none of its pieces'.
pub proof fn sums_survive_resaving(one: Summed, other: Summed, shift: Point, new_index: [u32]) {
  require one.is_right(), other.is_right(), max(one.points.size, other.points.size) <= 1 << 32
  require is_resaved(one.points, one.faces, other.points, other.faces, shift, new_index)
  claim other.whole.sums == one.whole.sums
  claim is_permutation(one.pieces.map(piece => piece.sums), other.pieces.map(piece => piece.sums))

  spec partners = partners_of(one, other, new_index)
  pieces_pair_off(one, other, shift, new_index)
  buckets.keeps_all(other.pieces, partners)
  spec paired = partners.map(index => other.pieces[index])
  totals_survive(one.whole, one.pieces, other.whole, paired, other.pieces, shift)
}
