// A mesh with its fingerprint, and one for each of its pieces.
import parallel
import ./hash
import ./mesh { Bounds, Mesh, Point }
import ./pieces { Piece, Pieces }
import ./refine

// Refining until the colors settle can take a thousand rounds on a regular grid, so the number is
// fixed. It's part of what a sum means, and must never change.
pub const rounds = 8

// Each sum covers the one before it, so the first that differs says what kind of change was made.
pub data Sums {
  connections: u64,  // Which points each face joins.
  shape: u64,        // Also where the points are, measured from the low corner of their bounds.
  facing: u64,       // Also which way each face is turned.
}

pub Sums is Ordered

pub Sums is Shown {
  fn text(self) -> Text { "{@connections.hex(16)} {@shape.hex(16)} {@facing.hex(16)}" }
}

pub const no_sums = Sums { connections: 0, shape: 0, facing: 0 }

pub fn Sums.add(edit self, other: Sums) {
  @connections +%= other.connections
  @shape +%= other.shape
  @facing +%= other.facing
}

pub fn Sums.subtract(edit self, other: Sums) {
  @connections -%= other.connections
  @shape -%= other.shape
  @facing -%= other.facing
}

pub data Summary { sums: Sums, bounds: Bounds, face_count: Int }

// All that a report needs of a scan. The fields are those of a Scan.
pub data Outline { whole: Summary, summaries: List<Summary>, ranked: List<Int> }

pub fn Outline.new(take summaries: List<Summary>) -> Outline {
  Outline { whole: add_up(summaries), ranked: rank(summaries), summaries }
}

// Whether two pieces rank the same, and it matters which comes first.
pub fn Outline.has_tie(self, matters: fn(Summary, Summary) -> Bool) -> Bool {
  for i in 1..@ranked.size {
    (one, other) = (@summaries[@ranked[i - 1]], @summaries[@ranked[i]])
    if rank_key(one) == rank_key(other) and matters(one, other) { return true }
  }

  false
}

pub type Scan {
  pub readonly whole: Summary,
  pub readonly split: Pieces,
  pub readonly summaries: List<Summary>,  // One for each piece.
  shape_colors: List<u64>,                // One for each point.

  // The pieces' indexes, largest first, in an order that doesn't depend on the file's.
  pub readonly ranked: List<Int>,
}

pub fn Scan.new(take original: Mesh) -> Scan {
  require original.faces.size > 0

  split = Pieces.new(original)
  drop(original)
  bounds = List.filled_by(split.count(), index => Bounds.around(split.piece(index).points))
  (plain_colors, shape_colors) = parallel.both_complete(
    () => refine.colors(split, List.filled(split.points.size, u64(0)), rounds),
    () => refine.colors(split, position_seeds(split, bounds), rounds),
  )

  summaries = parallel.filled_by(split.count(), index => {
    piece = split.piece(index)
    sums = piece_sums(piece, split.part(plain_colors, index), split.part(shape_colors, index))
    Summary { sums, bounds: bounds[index], face_count: piece.faces.size }
  })

  Scan { whole: add_up(summaries), ranked: rank(summaries), split, summaries, shape_colors }
}

pub fn Scan.outline(take self) -> Outline {
  Outline { whole: @whole, summaries: @summaries, ranked: @ranked }
}

// Returns the colors of a piece's points, which stand for their places and their surroundings.
pub fn Scan.colors(self, index: Int) -> [u64] { @split.part(@shape_colors, index) }

fn rank(summaries: [Summary]) -> List<Int> {
  var indexes = List.filled_by(summaries.size, index => index)
  parallel.sort_by(edit indexes, index => rank_key(summaries[index]))
  indexes
}

inline fn rank_key(piece: Summary) -> (Int, Point, Sums) {
  (-piece.face_count, piece.bounds.low, piece.sums)
}

fn position_seeds(split: Pieces, bounds: [Bounds]) -> List<u64> {
  var seeds = List<u64>()
  for index, own in bounds {
    for point in split.piece(index).points { seeds.push(place_hash(point, own.low)) }
  }

  seeds
}

pub inline fn place_hash(point: Point, corner: Point) -> u64 { hash.of_point(point.minus(corner)) }

// Moving all of a piece's points by one shift changes none of the colors that they start with.
pub proof fn moving_keeps_seeds(before: [Point], after: [Point], shift: Point) {
  require before.size > 0, after.size == before.size
  require every i in 0..before.size { mesh.is_shifted(before[i], after[i], shift) }

  claim every i in 0..before.size {
    place_hash(after[i], Bounds.around(after).low)
      == place_hash(before[i], Bounds.around(before).low)
  }
}

fn piece_sums(piece: Piece, plain_colors: [u64], shape_colors: [u64]) -> Sums {
  var sums = no_sums
  for color in plain_colors { sums.connections +%= color }
  for color in shape_colors { sums.shape +%= color }
  for face in piece.faces { sums.facing +%= hash.of_directed_face(face, shape_colors) }
  sums
}

// The whole mesh's shape and facing also cover where each piece lies among the others.
fn add_up(summaries: [Summary]) -> Summary {
  var bounds = summaries[0].bounds
  for piece in summaries {
    bounds = bounds.including(piece.bounds.low).including(piece.bounds.high)
  }

  var sums = no_sums
  for piece in summaries {
    place = place_hash(piece.bounds.low, bounds.low)
    sums.connections +%= hash.pair(0, piece.sums.connections)
    sums.shape +%= hash.pair(place, piece.sums.shape)
    sums.facing +%= hash.pair(place, piece.sums.facing)
  }

  Summary { sums, bounds, face_count: summaries.sum(piece => piece.face_count) }
}
