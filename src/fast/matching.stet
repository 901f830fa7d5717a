// Gives a second scan's points the ids of the first scan's points at the same places, so that a
// face which both scans have is the same three numbers in both.
import parallel
import cpu/simd512
import ../mesh { Point }
import ./batches { Triples, Unusual }
import ./cloud { Cells, Cloud, Spot }
import ./finder { Finder, missing }

const sample_size = 200
const share_count = 4

pub data Matching {
  ids: List<u32>,  // One for each of the second scan's points, in its file's order.

  // A point that has no partner gets a new id, from this one up.
  first_new_id: u32,

  // The first scan's points that were given no partner because, in one scan or the other, several
  // points are at their place.
  ambiguous: List<u32>,
}

// The furthest point in each direction along each axis. Of several, it's the lowest.
pub fn extremes(parts: [Triples]) -> List<Point> {
  by_part = parallel.map(parts, part => {
    var found = List<Point>()
    for along in [part.first[..], part.second[..], part.third[..]] {
      (low, high) = range_of(along)
      found.extend([lowest_at(part, along, low), lowest_at(part, along, high)])
    }

    found
  })

  List.filled_by(6, k => {
    furthest = by_part.min_by(found => {
      along = [found[k].x, found[k].y, found[k].z][k / 2]
      (if k % 2 == 0 { along } else { -along }, found[k])
    })

    (furthest else panic("there's a part"))[k]
  })
}

// Guesses how far the second scan is from the first, by trying the shifts between their extremes on
// a sample of its points. Whether that's the shift to report is decided later.
pub fn guess_shift(
  first_extremes: [Point],
  second: [Triples],
  is_in_first: fn(Spot) -> Bool,
) -> Point {
  var sample = List<Point>(), guesses: List<Point> = [mesh.origin]
  step = second.sum(part => part.size()).ceil_div(sample_size)
  for part in second {
    for i in 0..part.size() by step { sample.push(part.point(i)) }
  }

  for k, extreme in extremes(second) { guesses.push_unique(extreme.minus(first_extremes[k])) }
  misses = guesses.map(shift => {
    sample.count(point => not (Spot.of(point.minus(shift)) is some(spot) and is_in_first(spot)))
  })

  best = misses.find_min_by(count => count) else panic("there's a guess")
  if 4 * misses[best] > sample.size { fail Unusual {} }
  guesses[best]
}

// Moves the second scan's points back by the shift, and adds those that have no partner to the
// cloud.
pub fn match_points(
  edit points: Cloud,
  cells: Cells,
  take index: Finder,
  take second: List<Triples>,
  shift: Point,
) -> Matching {
  second.parallel_each((_, edit part) => {
    move_back(edit part.first, shift.x)
    move_back(edit part.second, shift.y)
    move_back(edit part.third, shift.z)
  })

  firsts = batches.first_indexes(second)
  var ids = List.filled(firsts[second.size], u32(0))
  parallel.parts(edit ids, firsts, (k, edit own) => {
    index.find_all(points, cells, second[k], edit own)
  })

  first_new_id = u32(points.size())
  var ambiguous = repeated(ids, points.size()) + index.coinciding
  ambiguous.sort()
  ambiguous.dedup()
  if not ambiguous.is_empty() {
    var is_ambiguous = List.filled(points.size(), false)
    for id in ambiguous { is_ambiguous[id] = true }
    ids.parallel_each((_, edit id) => {
      if id != missing and is_ambiguous[id] { id = missing }
    })
  }

  for k, part in second {
    edit own = ids[firsts[k]..firsts[k + 1]]
    var at = 0
    while next_missing(own[at..]) is some(offset) {
      at += offset
      own[at] = points.push(Spot { x: part.first[at], y: part.second[at], z: part.third[at] })
    }
  }

  Matching { ids, first_new_id, ambiguous }
}

// Returns the ids that are in the list more than once, some of them several times.
fn repeated(ids: [u32], id_count: Size) -> List<u32> {
  shares = parallel.map(ids.chunks(ids.size.ceil_div(share_count)).list(), share => {
    var seen = List.filled(id_count.ceil_div(64), u64(0)), repeats = List<u32>()
    for id in share {
      if id == missing { continue }
      bit = u64(1) << (id % 64)
      if seen[id / 64] & bit != 0 { repeats.push(id) }
      seen[id / 64] |= bit
    }

    (seen, repeats)
  })

  var repeats = shares.flat_map(share => share.1)
  for word in 0..id_count.ceil_div(64) {
    var once: u64 = 0, twice: u64 = 0
    for (seen, _) in shares {
      (once, twice) = (once | seen[word], twice | (once & seen[word]))
    }

    while twice != 0 {
      repeats.push(u32(64 * word + twice.trailing_zeros()))
      twice &= twice - 1
    }
  }

  repeats
}

simd fn next_missing(ids: [u32]) -> Int? {
  for i, id in ids {
    if id == missing { return i }
  }

  none
}

simd fn range_of(values: [i32]) -> (i32, i32) {
  simd512.enable()

  var low = i32.max_value(), high = i32.min_value()
  for value in values { (low, high) = (min(low, value), max(high, value)) }
  (low, high)
}

// Returns the lowest of the points whose item in `along` has this value.
fn lowest_at(part: Triples, along: [i32], value: i32) -> Point {
  var at = first_at(along, value) else panic("a point has it"), lowest = part.point(at)
  while first_at(along[at + 1..], value) is some(offset) {
    at += offset + 1
    lowest = min(lowest, part.point(at))
  }

  lowest
}

simd fn first_at(values: [i32], wanted: i32) -> Int? {
  for i, value in values {
    if value == wanted { return i }
  }

  none
}

simd fn move_back(edit coordinates: [i32], by: Int) {
  (low, high) = range_of(coordinates)
  if i32.of(low - by) is none or i32.of(high - by) is none { fail Unusual {} }

  // The shift itself may not fit in 32 bits, but each result does.
  step = i32.wrap(by)
  for edit coordinate in coordinates { coordinate -%= step }
}
