// Shows that align.whole_shift would choose the shift that two scans were overlaid by, without
// holding its vote. If that can't be shown, the general code holds the vote.
//
// A landmark that votes for another shift has to be near a difference, because any other point has
// the same surroundings as its partner. So it's enough to find more landmarks than there are points
// near the differences, and to see that each other guess misses more faces.
import parallel
import ../align
import ../mesh { Bounds, Face, Point }
import ./border { Border, words }
import ./cloud { Cloud }
import ./nearby { Nearby }
import ./overlap { Overlap }
import ./tiles { Inner }

// Takes each scan's bounds.
pub fn is_certain(both: Overlap, near: Nearby, first: Bounds, second: Bounds) -> Bool {
  guesses: List<Point> = [mesh.origin, second.low.minus(first.low), second.high.minus(first.high)]
  are_beaten = parallel.map(guesses, guess => guess == both.shift or misses_more(both, guess))
  are_beaten.all(is_beaten => is_beaten) and wins_vote(both, near)
}

// The overlaid shift misses at most the gained faces. A face that has a corner where the first scan
// has no point is surely missed.
fn misses_more(both: Overlap, guess: Point) -> Bool {
  var misses = 0, tries_left = 8 * both.gained.size + 1000
  var last_id = u32.max_value(), is_missed = false
  for index, tile in both.common {
    corners = tile.faces.map(face => face.in_tile(index, both.points.bits).a)
    for id in corners + tile.crossing.map(item => item.face.a) {
      if id != last_id {
        place = both.points.spot(id).point().plus(both.shift).minus(guess)
        (last_id, is_missed) = (id, both.cells.is_vacant(both.points, place))
      }

      misses += Int(is_missed)
      tries_left -= 1
      if misses > both.gained.size { return true }
      if tries_left == 0 { return false }
    }
  }

  false
}

fn wins_vote(both: Overlap, near: Nearby) -> Bool {
  touched = near.count_within(0)
  most_for_others = touched + near.count_within(align.wide_rounds)

  // A point that's unique in the first scan is a landmark, unless it's touched by a difference, or
  // one of the second scan's touched points looks like it.
  needed = most_for_others + 2 * touched + 1
  [2, 16].any(margin => {
    fraction = u64(max(both.points.size() / (margin * needed), 1))
    count_unique(signatures(both, u64.max_value() / fraction)) >= needed
  })
}

// Returns the first scan's signatures that are at most `highest`, which is a fair sample that keeps
// equal ones together. Points that have the same edges around them have the same signature.
fn signatures(both: Overlap, highest: u64) -> List<u64> {
  others = Border.new(both.common, both.lost, both.points.bits)
  var hashed = others.blank_hashes()
  others.hash_into(edit hashed, (faces, edit hashes) => {
    for i, face in faces {
      (a, b, c) = (fold(both.points, face.a), fold(both.points, face.b), fold(both.points, face.c))
      hashes[i][0] = of_face(a, b, c)
    }
  })

  parallel
    .filled_by(both.common.size, index => {
      spots = both.points.tiles[index]
      var folded = List.filled(words, u64(0)), gathered = List.filled(words, u64(0))
      for i, spot in spots { folded[2 * i] = align.fold(spot.point()) }
      gather(both.common[index].faces, folded, edit gathered)
      others.gather(index, hashed, edit gathered)

      var sample = List<u64>()
      for i in 0..spots.size {
        // An unused point's is 0.
        if gathered[2 * i] -% 1 < highest { sample.push(gathered[2 * i]) }
      }

      sample
    })
    .flatten()
}

inline fn fold(points: Cloud, id: u32) -> u64 { align.fold(points.spot(id).point()) }

fn gather(faces: [Inner], folded: [u64], edit gathered: [u64]) {
  require folded.size == words, gathered.size == words

  for face in faces {
    signature = of_face(folded[face.a], folded[face.b], folded[face.c])
    gathered[face.a] +%= signature
    gathered[face.b] +%= signature
    gathered[face.c] +%= signature
  }
}

// Half the sum of the squares of a face's edges, which is the same from any corner and either side.
inline fn of_face(a: u64, b: u64, c: u64) -> u64 {
  (one, other) = (b -% a, c -% a)
  one *% (one -% other) +% other *% other
}

fn count_unique(take values: List<u64>) -> Int {
  parallel.sort_by_int(edit values, value => Int.wrap(value))
  var count = 0
  for i, value in values {
    count += Int(values.get(i - 1) != value and values.get(i + 1) != value)
  }

  count
}
