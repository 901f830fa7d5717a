// Finds how far a scan has been moved, even if it was also changed.
//
// A landmark is a point whose surroundings are found just once in each scan. Each one votes for a
// shift, and the favorite is tried against a few other guesses by counting the faces that it lines
// up. A poor choice here makes a report longer, but it can't hide a difference.
import parallel
import ./hash
import ./mesh { Point }
import ./pieces { Piece, Pieces }
import ./pool { Pool }
import ./refine
import ./scan { Scan }

// Near surroundings survive in a small or badly damaged piece. Wider ones are needed where the same
// few triangles repeat, as in a surface of voxels.
pub const wide_rounds = 3

// Where a scan's surroundings were seen, if that was just once.
type Sighting = nowhere | at(u32) | several

// A landmark, as the index of its point in each scan.
type Landmark { first: u32, second: u32 }

// Returns the shift that takes most of the first scan's faces to the second's.
pub fn whole_shift(first: Scan, second: Scan) -> Point {
  (from_box, to_box) = (first.whole.bounds, second.whole.bounds)
  if first.whole.sums.shape == second.whole.sums.shape { return to_box.low.minus(from_box.low) }

  var guesses: List<Point> = [mesh.origin]
  votes =
    landmarks(first, first.ranked, second, second.ranked).map(mark => vote(first, second, mark))
  if favorite(votes) is some(shift) { guesses.push_unique(shift) }
  guesses.push_unique(to_box.low.minus(from_box.low))
  guesses.push_unique(to_box.high.minus(from_box.high))
  if guesses.size == 1 { return mesh.origin }

  targets = face_places(first, first.ranked)
  misses = parallel.map(guesses, shift => {
    second.ranked.sum(index => count_misses(second.split.piece(index), shift, targets))
  })

  guesses[misses.find_min_by(count => count) else panic("there's a guess")]
}

// Returns a shift for each of the second scan's listed pieces, to line it up with the first's. A
// piece keeps the usual shift unless another lines up more of its faces.
pub fn piece_shifts(
  first: Scan,
  first_pieces: [Int],
  second: Scan,
  second_pieces: [Int],
  usual: Point,
) -> List<Point> {
  targets = face_places(first, first_pieces)
  misses =
    parallel.map(second_pieces, index => count_misses(second.split.piece(index), usual, targets))

  var votes = Map<Int, List<Point>>()
  sizes = second_pieces.map(index => second.summaries[index].face_count)
  needs_vote = any i in 0..sizes.size { is_badly_lined_up(misses[i], sizes[i]) }
  if needs_vote {
    for mark in landmarks(first, first_pieces, second, second_pieces) {
      votes.get_or_insert(second.split.owner(mark.second), []).push(vote(first, second, mark))
    }
  }

  parallel.filled_by(second_pieces.size, i => {
    shift = favorite(votes.get(second_pieces[i]) else return usual) else return usual
    piece = second.split.piece(second_pieces[i])
    if shift != usual and count_misses(piece, shift, targets) < misses[i] { shift } else { usual }
  })
}

// A vote is slow, so it's held only if some piece has more than one face in a hundred to gain.
pub fn is_badly_lined_up(misses: Int, face_count: Int) -> Bool { 100 * misses > face_count }

fn vote(first: Scan, second: Scan, mark: Landmark) -> Point {
  second.split.points[mark.second].minus(first.split.points[mark.first])
}

// A tie goes to the lowest shift, so that the order of the votes doesn't matter.
fn favorite(votes: [Point]) -> Point? {
  var tally = Map<Point, Int>()
  for shift in votes { tally.increment(shift) }
  tally.entry_list().min_by(entry => (-entry.value, entry.key))?.key
}

// Looks only at the listed pieces of each scan.
fn landmarks(
  first: Scan,
  first_pieces: [Int],
  second: Scan,
  second_pieces: [Int],
) -> List<Landmark> {
  (first_keys, second_keys) =
    parallel.both_complete(() => surroundings(first.split), () => surroundings(second.split))

  parallel
    .filled_by(2, reach => {
      var seen = Map<u64, (Sighting, Sighting)>()
      each_point(first.split, first_pieces, point => {
        seen.get_or_insert(first_keys[reach][point], (:nowhere, :nowhere)).0.add(point)
      })

      each_point(second.split, second_pieces, point => {
        if edit seen.get(second_keys[reach][point]) is some(both) { both.1.add(point) }
      })

      seen.filter_map((_, both) => {
        (:at(one), :at(other)) = both else return none
        Landmark { first: one, second: other }
      })
    })
    .flatten()
}

fn Sighting.add(edit self, point: u32) {
  self = if self is :nowhere { :at(point) } else { :several }
}

fn each_point(split: Pieces, indexes: [Int], visit: fn(u32)) {
  for index in indexes {
    for point in split.point_starts[index]..split.point_starts[index + 1] { visit(point) }
  }
}

// Hashes the near and the wide surroundings of each point, by the edges that lead away from it.
fn surroundings(split: Pieces) -> [List<u64>; 2] {
  var near = List.filled(split.points.size, u64(0))
  for index in 0..split.count() {
    piece = split.piece(index)
    folded = piece.points.map(point => fold(point))
    edit own = near[split.point_starts[index]..split.point_starts[index + 1]]
    for face in piece.faces {
      for turned in face.rotations() {
        one_edge = hash.pair(0, folded[turned.b] -% folded[turned.a])
        other_edge = hash.pair(0, folded[turned.c] -% folded[turned.a])
        own[turned.a] +%= hash.unordered(one_edge, other_edge, 0)
      }
    }
  }

  wide = refine.colors(split, near, wide_rounds)
  [near, wide]
}

// Packs a point into one number, in such a way that subtracting two of them packs their edge.
pub inline fn fold(point: Point) -> u64 {
  u64.wrap(point.x) *% 0x9e37_79b9_7f4a_7c15
    +% u64.wrap(point.y) *% 0xbf58_476d_1ce4_e5b9
    +% u64.wrap(point.z)
}

// Hashes each face of the listed pieces by where its corners are.
fn face_places(scanned: Scan, indexes: [Int]) -> Pool {
  var keys = List<u64>()
  for index in indexes {
    piece = scanned.split.piece(index)
    places = piece.points.map(point => hash.of_point(point))
    for face in piece.faces { keys.push(hash.of_face(face, places)) }
  }

  Pool.new(keys)
}

// Counts the faces that land on no target when they're moved back by the shift.
fn count_misses(piece: Piece, shift: Point, targets: Pool) -> Int {
  places = piece.points.map(point => hash.of_point(point.minus(shift)))
  targets.count_missing(piece.faces.map(face => hash.of_face(face, places)))
}
