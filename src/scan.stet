// A mesh with its fingerprint, and one for each of its pieces.
import parallel
import ./buckets { bucket }
import ./hash
import ./meaning { describes, is_total, place, wrapped }
import ./mesh { Bounds, Mesh, Point }
import ./pieces { Piece, Pieces }
import ./refine
import ./terms

// Refining until the colors settle can take a thousand rounds on a regular grid, so the number is
// fixed. It's part of what a sum means, and must never change.
pub const rounds = 8

// Each sum covers the one before it, so the first that differs says what kind of change was made.
pub data Sums {
  connections: u64,  // Which points each face joins.
  shape: u64,        // Also where the points are, measured from the low corner of their bounds.
  facing: u64,       // Also which way each face is turned.
}

pub Sums is Ordered

pub Sums is Shown {
  fn text(self) -> Text { "{@connections.hex(16)} {@shape.hex(16)} {@facing.hex(16)}" }
}

pub const no_sums = Sums { connections: 0, shape: 0, facing: 0 }

pub fn Sums.add(edit self, other: Sums) {
  @connections +%= other.connections
  @shape +%= other.shape
  @facing +%= other.facing
}

pub fn Sums.subtract(edit self, other: Sums) {
  @connections -%= other.connections
  @shape -%= other.shape
  @facing -%= other.facing
}

pub data Summary { sums: Sums, bounds: Bounds, face_count: Int }

// All that a report needs of a scan. The fields are those of a Scan.
pub data Outline { whole: Summary, summaries: List<Summary>, ranked: List<Int> }

pub fn Outline.new(take summaries: List<Summary>) -> Outline {
  claim result.summaries == old summaries and is_total(result.whole, result.summaries)

  Outline { whole: add_up(summaries), ranked: rank(summaries), summaries }
}

// Whether two pieces rank the same, and it matters which comes first.
pub fn Outline.has_tie(self, matters: fn(Summary, Summary) -> Bool) -> Bool {
  for i in 1..@ranked.size {
    (one, other) = (@summaries[@ranked[i - 1]], @summaries[@ranked[i]])
    if rank_key(one) == rank_key(other) and matters(one, other) { return true }
  }

  false
}

pub type Scan {
  pub readonly whole: Summary,
  pub readonly split: Pieces,
  pub readonly summaries: List<Summary>,  // One for each piece.
  shape_colors: List<u64>,                // One for each point.

  // The pieces' indexes, largest first, in an order that doesn't depend on the file's.
  pub readonly ranked: List<Int>,
}
  claim meaning.describe_all(@summaries, @split.source.points, @split.source.faces, @split.labels)
  claim @summaries.size == @split.count() and is_total(@whole, @summaries)

pub fn Scan.new(take original: Mesh) -> Scan {
  require original.faces.size > 0
  claim result.split.source == old original

  split = Pieces.new(original)
  drop(original)
  bounds = List.filled_by(split.count(), index => Bounds.around(split.piece(index).points))
  (plain_colors, shape_colors) = parallel.both_complete(
    () => refine.colors(split, List.filled(split.points.size, u64(0)), rounds),
    () => refine.colors(split, position_seeds(split, bounds), rounds),
  )

  summaries = parallel.filled_by(split.count(), index => {
    summarize(
      split.piece(index),
      bounds[index],
      split.part(plain_colors, index),
      split.part(shape_colors, index),
    )
  })

  prove every index, summary in summaries {
    describes(summary, split.source.points, pieces.labeled(split.source.faces, split.labels, index))
  } by {
    spec piece = split.piece(index)
    meaning.piece_survives(
      summary,
      summary,
      piece.points,
      piece.faces,
      split.source.points,
      pieces.labeled(split.source.faces, split.labels, index),
      mesh.origin,
      bucket(split.origins, split.point_starts, index),
    )
  }

  Scan { whole: add_up(summaries), ranked: rank(summaries), split, summaries, shape_colors }
}

// Resaving or moving a mesh changes none of the sums that the general code gives it.
pub proof fn resaving_keeps_sums(first: Scan, second: Scan, shift: Point, new_index: [u32]) {
  spec (one, other) = (first.split.source, second.split.source)

  require terms.is_resaved(one.points, one.faces, other.points, other.faces, shift, new_index)

  claim second.whole.sums == first.whole.sums
  claim is_permutation(
    first.summaries.map(piece => piece.sums),
    second.summaries.map(piece => piece.sums),
  )

  meaning.sums_survive_resaving(first.summed(), second.summed(), shift, new_index)
}

pub spec fn Scan.summed(self) -> meaning.Summed {
  Mesh { points, faces } = @split.source
  meaning.Summed { points, faces, labels: @split.labels, pieces: @summaries, whole: @whole }
}

pub fn Scan.outline(take self) -> Outline {
  Outline { whole: @whole, summaries: @summaries, ranked: @ranked }
}

// Returns the colors of a piece's points, which stand for their places and their surroundings.
pub fn Scan.colors(self, index: Int) -> [u64] { @split.part(@shape_colors, index) }

fn rank(summaries: [Summary]) -> List<Int> {
  var indexes = List.filled_by(summaries.size, index => index)
  parallel.sort_by(edit indexes, index => rank_key(summaries[index]))
  indexes
}

inline fn rank_key(piece: Summary) -> (Int, Point, Sums) {
  (-piece.face_count, piece.bounds.low, piece.sums)
}

fn position_seeds(split: Pieces, bounds: [Bounds]) -> List<u64> {
  require bounds.size == split.count()
  claim every index, own in bounds {
    bucket(result, split.point_starts, index)
      == split.piece(index).points.map(point => place(point, own.low))
  }

  var seeds = List<u64>()
  seeds.reserve_exact(split.points.size)
  for index, own in bounds {
    invariant seeds.size == split.point_starts[index] and every done in 0..index {
      split.point_starts[done + 1] <= seeds.size
        and bucket(seeds, split.point_starts, done)
          == split.piece(done).points.map(point => place(point, bounds[done].low))
    }

    seeds.append(split.piece(index).points.map(point => place_hash(point, own.low)))
  }

  seeds
}

pub inline fn place_hash(point: Point, corner: Point) -> u64 {
  claim result == place(point, corner)

  hash.of_point(point.minus(corner))
}

fn summarize(piece: Piece, bounds: Bounds, plain_colors: [u64], shape_colors: [u64]) -> Summary {
  claim result.bounds == bounds
  claim if meaning.is_low_corner(bounds.low, piece.points)
      and (every point in 0..piece.points.size { terms.is_used(piece.faces, point) })
      and plain_colors == meaning.plain_colors(piece.points, piece.faces)
      and shape_colors == meaning.shape_colors(piece.points, piece.faces, bounds.low) {
    describes(result, piece.points, piece.faces)
  }

  var facing: u64 = 0
  for i, face in piece.faces {
    invariant facing == meaning.ring_sum(piece.faces[..i], shape_colors)

    facing +%= hash.of_directed_face(face, shape_colors)
  }

  proof meaning.all_used(piece.faces, piece.points, plain_colors)
  proof meaning.all_used(piece.faces, piece.points, shape_colors)
  sums = Sums { connections: total_of(plain_colors), shape: total_of(shape_colors), facing }
  Summary { sums, bounds, face_count: piece.faces.size }
}

fn total_of(colors: [u64]) -> u64 {
  claim result == wrapped(colors.sum())

  var total: u64 = 0
  for color in colors { total +%= color }

  total
}

// The whole mesh's shape and facing also cover where each piece lies among the others.
fn add_up(summaries: [Summary]) -> Summary {
  claim is_total(result, summaries)

  low = Bounds.around(summaries.map(piece => piece.bounds.low)).low
  high = Bounds.around(summaries.map(piece => piece.bounds.high)).high
  var sums = no_sums
  for i, piece in summaries {
    invariant meaning.adds_up(sums, summaries[..i].map(done => meaning.share_of(done, low)))

    at = place_hash(piece.bounds.low, low)
    sums.connections +%= hash.pair(0, piece.sums.connections)
    sums.shape +%= hash.pair(at, piece.sums.shape)
    sums.facing +%= hash.pair(at, piece.sums.facing)
  }

  bounds = Bounds { low, high }
  Summary { sums, bounds, face_count: summaries.sum(piece => piece.face_count) }
}
