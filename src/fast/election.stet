// Shows that align.stet would choose the shift that two scans were overlaid by, without holding its
// votes. If that can't be shown, the general code holds them.
//
// A landmark that votes for another shift has to be near a difference, because any other point has
// the same surroundings as its partner. So it's enough to find more landmarks than there are points
// near the differences, and to see that each other guess misses more faces.
import parallel
import ../align
import ../mesh { Bounds, Face, Point }
import ./border { Border, words }
import ./cloud { Cloud }
import ./nearby { Nearby }
import ./overlap { Overlap }
import ./parts { Parts, PieceTable, no_piece }
import ./tiles { Inner }

pub data Forecast {
  is_certain: Bool,  // Whether the overlaid shift would be chosen for the whole scan.

  // The second scan's pieces whose own votes might go to another shift.
  in_doubt: Set<Int>,
}

// A hash of the edges around a point. Points that are landmarks for each other have the same one.
type Signed { id: u32, signature: u64 }

// Some of the first scan's points: a fair sample that keeps equal signatures together, and all that
// are near enough to a difference to vote for another shift.
type Census { sample: List<Signed>, suspects: List<Signed> }

// Takes each scan's bounds, and the second's pieces.
pub fn forecast(
  both: Overlap,
  near: Nearby,
  first: Bounds,
  second: Bounds,
  split: Parts,
  pieces: PieceTable,
) -> Forecast {
  // A point that's unique in the first scan is a landmark, unless it's touched by a difference, or
  // one of the second scan's touched points looks like it.
  touched = near.count_within(0)
  most_for_others = touched + near.count_within(align.wide_rounds)
  needed = most_for_others + 2 * touched + 1

  var census = Census.new(both, near, 3 * needed / 2)
  var unique_ids = unique_in(census.sample)
  if unique_ids.size < needed and census.sample.size < both.points.size() / 2 {
    census = Census.new(both, near, 16 * needed)
    unique_ids = unique_in(census.sample)
  }

  var landmarks = List.filled(pieces.extents.size, 0), in_doubt = Set<Int>()
  for id in unique_ids {
    piece = pieces.of_part[split.of(id)]
    if piece != no_piece { landmarks[piece] += 1 }
  }

  for id in lookalikes(both, census.suspects) {
    piece = pieces.of_part[split.of(id)]
    if piece != no_piece and landmarks[piece] < needed { in_doubt.add(piece) }
  }

  // Staying in place is the first guess, so it wins if it misses nothing.
  is_unbeatable = both.shift == mesh.origin and both.really_gained.is_empty()
  guesses: List<Point> = [mesh.origin, second.low.minus(first.low), second.high.minus(first.high)]
  are_beaten = parallel.map(guesses, guess => guess == both.shift or misses_more(both, guess))
  is_certain = is_unbeatable or (unique_ids.size >= needed and not are_beaten.has(false))
  Forecast { is_certain, in_doubt }
}

// The overlaid shift misses at most the gained faces. A face that has a corner where the first scan
// has no point is surely missed.
fn misses_more(both: Overlap, guess: Point) -> Bool {
  var misses = 0, tries_left = 8 * both.gained.size + 1000
  var last_id = u32.max_value(), is_missed = false
  for index, tile in both.common {
    corners = tile.faces.map(face => face.in_tile(index, both.points.bits).a)
    for id in corners + tile.crossing.map(item => item.face.a) {
      if id != last_id {
        place = both.points.spot(id).point().plus(both.shift).minus(guess)
        (last_id, is_missed) = (id, both.cells.is_vacant(both.points, place))
      }

      misses += Int(is_missed)
      tries_left -= 1
      if misses > both.gained.size { return true }
      if tries_left == 0 { return false }
    }
  }

  false
}

// The sample has about `wanted` points.
fn Census.new(both: Overlap, near: Nearby, wanted: Int) -> Census {
  others = Border.new(both.common, both.lost, both.points.bits)
  var hashed = others.blank_hashes()
  hashed.parallel_each((k, edit hashes) => {
    for i, face in others.share(k) { hashes[i][0] = signature_of(both.points, face) }
  })

  highest = u64.max_value() / u64(max(both.points.size() / wanted, 1))
  by_tile = parallel.filled_by(both.common.size, index => {
    spots = both.points.tiles[index]
    var folded = List.filled(words, u64(0)), gathered = List.filled(words, u64(0))
    for i, spot in spots { folded[2 * i] = align.fold(spot.point()) }
    gather(both.common[index].faces, folded, edit gathered)
    others.gather(index, hashed, edit gathered)

    var own = Census { sample: [], suspects: [] }
    first_id = index << both.points.bits
    for i, level in near.levels[first_id..first_id + spots.size] {
      signed = Signed { id: u32(first_id + i), signature: gathered[2 * i] }
      if level > near.depth - align.wide_rounds { own.suspects.push(signed) }

      // An unused point's is 0.
      if signed.signature -% 1 < highest { own.sample.push(signed) }
    }

    own
  })

  Census {
    sample: by_tile.flat_map(own => own.sample),
    suspects: by_tile.flat_map(own => own.suspects),
  }
}

// Returns the suspects that look, in the second scan, as another suspect does in the first.
fn lookalikes(both: Overlap, suspects: [Signed]) -> List<u32> {
  var in_second = Map.of(suspects, point => (point.id, point.signature))
  for item in both.lost {
    signature = signature_of(both.points, item.face)
    for id in item.face.corners() { in_second[id] -%= signature }
  }

  for item in both.gained {
    signature = signature_of(both.points, item.face)
    for id in item.face.corners() { in_second[id] +%= signature }
  }

  var in_first = Map<u64, Int>()
  for point in suspects { in_first.increment(point.signature) }
  suspects.filter_map(point => {
    signature = in_second[point.id]
    if (in_first.get(signature) else 0) > Int(signature == point.signature) {
      point.id
    } else {
      none
    }
  })
}

inline fn signature_of(points: Cloud, face: Face) -> u64 {
  (a, b, c) = (points.spot(face.a), points.spot(face.b), points.spot(face.c))
  of_face(align.fold(a.point()), align.fold(b.point()), align.fold(c.point()))
}

fn gather(faces: [Inner], folded: [u64], edit gathered: [u64]) {
  require folded.size == words, gathered.size == words

  for face in faces {
    signature = of_face(folded[face.a], folded[face.b], folded[face.c])
    gathered[face.a] +%= signature
    gathered[face.b] +%= signature
    gathered[face.c] +%= signature
  }
}

// Half the sum of the squares of a face's edges, which is the same from any corner and either side.
inline fn of_face(a: u64, b: u64, c: u64) -> u64 {
  (one, other) = (b -% a, c -% a)
  one *% (one -% other) +% other *% other
}

// Returns the ids of the points whose signatures are their own.
fn unique_in(take sample: List<Signed>) -> List<u32> {
  parallel.sort_by_int(edit sample, point => Int.wrap(point.signature))
  var ids = List<u32>()
  for i, point in sample {
    (before, after) = (sample.get(i - 1)?.signature, sample.get(i + 1)?.signature)
    if before != point.signature and after != point.signature { ids.push(point.id) }
  }

  ids
}
