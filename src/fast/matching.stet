// Gives a second scan's points the ids of the first scan's points at the same places, so that a
// face which both scans have is the same three numbers in both.
import parallel
import splitmix
import cpu/simd512
import ../align
import ../mesh { Point }
import ./batches { Triples, Unusual }
import ./cloud { Cells, Cloud, Sorted, Spot, TileBits }

const sample_size = 200
const missing = u32.max_value()

pub data Matching {
  ids: List<u32>,  // One for each of the second scan's points, in its file's order.

  // A point that has no partner gets a new id, from this one up.
  first_new_id: Size,

  // The first scan's points that were given no partner because, in one scan or the other, several
  // points are at their place.
  ambiguous: List<u32>,

  sorted: List<Sorted>,  // The second scan's points as they were read, tagged with their ids.
}

// The second scan's points that are in one block, in the order of the portions of its file.
type Block {
  ids: List<u32>,
  starts: List<u32>,             // Where each portion's ids start.
  unmatched: List<(u32, Spot)>,  // The positions in `ids` that still need a new id.
  ambiguous: List<u32>,
}

// The furthest point in each direction along each axis. Of several, it's the lowest.
pub fn extremes(portions: [Triples]) -> List<Point> {
  by_portion = parallel.map(portions, portion => {
    var found = List<Point>()
    for along in [portion.first[..], portion.second[..], portion.third[..]] {
      (low, high) = range_of(along)
      found.extend([lowest_at(portion, along, low), lowest_at(portion, along, high)])
    }

    found
  })

  List.filled_by(6, k => {
    furthest = by_portion.min_by(found => {
      along = [found[k].x, found[k].y, found[k].z][k / 2]
      (if k % 2 == 0 { along } else { -along }, found[k])
    })

    (furthest else panic("there's a portion"))[k]
  })
}

// Guesses how far the second scan is from the first, by trying the shifts between their extremes on
// a sample of its points. Whether that's the shift to report is decided later.
pub fn guess_shift(
  first_extremes: [Point],
  second: [Triples],
  is_in_first: fn(Point) -> Bool,
) -> Point {
  var sample = List<Point>(), guesses: List<Point> = [mesh.origin]
  step = second.sum(portion => portion.size()).ceil_div(sample_size)
  for portion in second {
    for i in 0..portion.size() by step { sample.push(portion.point(i)) }
  }

  for k, extreme in extremes(second) { guesses.push_unique(extreme.minus(first_extremes[k])) }
  misses = guesses.map(shift => { sample.count(point => not is_in_first(point.minus(shift))) })

  best = misses.find_min_by(count => count) else panic("there's a guess")
  if 4 * misses[best] > sample.size { fail Unusual {} }
  guesses[best]
}

// Moves the second scan's points back by the shift, and adds those that have no partner to the
// cloud. Looking each one up in a table of all the points would wait for memory twice. So they're
// sorted into blocks of cells, and each block is matched in the cache.
pub fn match_points(
  edit points: Cloud,
  cells: Cells,
  take second: List<Triples>,
  shift: Point,
) -> Matching {
  claim points.extends(old points)
  claim if succeeds { result.first_new_id == (old points).count() }
  claim if succeeds { cloud.are_tagged(result.sorted, old second, result.ids) }

  spec old_second = second
  firsts = batches.first_indexes(second)
  first_new_id = points.size()

  // A block has the cells that start in one tile.
  block_count = (points.size() >> points.bits) + 1
  var sorted = sort_by_block(second, shift, cells, points.bits, block_count)
  var blocks =
    parallel.filled_by(block_count, block => match_block(points, cells, sorted, shift, block))
  var ambiguous = List<u32>()
  for edit block in blocks {
    ambiguous.extend(block.ambiguous)
    for (at, spot) in block.unmatched { block.ids[at] = points.push(spot) }
  }

  var ids = List.filled(u32(firsts[sorted.size]), u32(0))
  parallel.parts(edit ids, firsts, (k, edit own) => {
    for number, block in blocks {
      found = block.ids[block.starts[k]..]
      for i, item in sorted[k].under(number) { own[item.tag] = found[i] }
    }
  })

  tag_with_ids(edit sorted, proof_only(old_second), firsts, ids)
  Matching { ids, first_new_id, ambiguous, sorted }
}

// Whether each portion has its points, tagged with where they were in it.
spec fn are_indexed(sorted: [Sorted], portions: [Triples]) -> Bool {
  sorted.size == portions.size and every k, portion in portions { is_indexed(sorted[k], portion) }
}

spec fn is_indexed(sorted: Sorted, portion: Triples) -> Bool {
  sorted.has_all(portion.points(), range_list(0, portion.size()).map(i => u32.wrap(i)))
}

fn sort_by_block(
  take portions: List<Triples>,
  shift: Point,
  cells: Cells,
  bits: TileBits,
  block_count: Size,
) -> List<Sorted> {
  claim if succeeds { are_indexed(result, old portions) }

  var sorted = List.filled(portions.size, Sorted { items: [], starts: [] })
  var fits = List.filled(portions.size, false)
  parallel.each_index(portions.size, k => {
    portion = replace(edit portions[k], Triples {})
    var moved = copy portion, blocks = List.filled(portion.size(), u32(0))
    fits[k] = move_back(edit moved.first, shift.x)
      & move_back(edit moved.second, shift.y)
      & move_back(edit moved.third, shift.z)
    cells.grid.find_cells(moved, edit blocks)
    for edit block in blocks { block = cells.starts[block] >> bits }
    sorted[k] = index_and_sort(portion, blocks, block_count)
  })

  if fits.has(false) { fail Unusual {} }
  sorted
}

fn index_and_sort(portion: Triples, blocks: [u32], block_count: Size) -> Sorted {
  claim is_indexed(result, portion)

  Sorted.new(portion, List.filled_by(portion.size(), i => u32.wrap(i)), blocks, block_count)
}

fn tag_with_ids(
  edit sorted: [Sorted],
  _portions: ProofOnly<List<Triples>>,
  firsts: [Int],
  ids: [u32],
) {
  proved require are_indexed(sorted, _portions) and ids.size == batches.points_of(_portions).size
  proved require ids.size <= 1 << 32 and firsts.size == _portions.size + 1
  proved require every k, first in firsts { first == batches.points_of(_portions[..k]).size }
  claim cloud.are_tagged(sorted, _portions, ids)

  sorted.parallel_each((k, edit portion) => {
    invariant every i, read in _portions {
      if i < k {
        sorted[i].has_all(read.points(), cloud.ids_of(_portions, i, ids))
      } else {
        is_indexed(sorted[i], read)
      }
    }

    own = ids[firsts[k]..firsts[k + 1]]
    prove own == cloud.ids_of(_portions, k, ids) and own.size == _portions[k].size()
    prove is_indexed(portion, _portions[k])
    portion.look_up(own)
  })
}

fn match_block(points: Cloud, cells: Cells, second: [Sorted], shift: Point, number: Int) -> Block {
  (start, end) =
    (cells.first_from(number << points.bits), cells.first_from((number + 1) << points.bits))
  spots = points.range(start, end)

  // An entry is an index into `spots`. Only the first of several at one place is entered.
  var table = List.filled(2 << u64(spots.size + spots.size / 2).bit_width(), missing)
  var is_used = List.filled(spots.size, false), coinciding = List<u32>()
  for index, spot in spots {
    edit entry = table[probe(table, spots, spot)]
    if entry == missing { entry = u32(index) } else { coinciding.extend([entry, u32(index)]) }
  }

  var block = Block { ids: [], starts: [], unmatched: [], ambiguous: [] }
  block.ids.reserve_exact(second.sum(portion => portion.under(number).size))
  for k, portion in second {
    if second.get(k + 2) is some(later) { later.prefetch(number) }
    block.starts.push(u32(block.ids.size))
    for item in portion.under(number) {
      spot = moved_back(item.spot, shift)
      index = table[probe(table, spots, spot)]
      if index == missing {
        block.unmatched.push((u32(block.ids.size), spot))
      } else {
        if is_used[index] { coinciding.push(index) }
        is_used[index] = true
      }

      block.ids.push(if index == missing { missing } else { start + index })
    }
  }

  if coinciding.is_empty() { return block }

  ambiguous = Set.of(coinciding.map(index => start + index))
  for at, id in block.ids {
    if ambiguous.has(id) { block.unmatched.push((u32(at), spots[id - start])) }
  }

  block.ambiguous = ambiguous.keys()
  block
}

// Returns the index of the entry for this position, or else of the free one where it would go.
inline fn probe(table: [u32], spots: [Spot], spot: Spot) -> Int {
  folded = align.fold(spot.point())
  hashed = (folded ^ (folded >> 32)) *% splitmix.increment
  var at = Int(hashed.mul_high(u64(table.size)))
  while table[at] != missing and spots[table[at]] != spot { at = (at + 1) & (table.size - 1) }
  at
}

simd fn range_of(values: [i32]) -> (i32, i32) {
  simd512.enable()

  var low = i32.max_value(), high = i32.min_value()
  for value in values { (low, high) = (min(low, value), max(high, value)) }
  (low, high)
}

// Returns the lowest of the points whose item in `along` has this value.
fn lowest_at(portion: Triples, along: [i32], value: i32) -> Point {
  var at = first_at(along, value) else panic("a point has it"), lowest = portion.point(at)
  while first_at(along[at + 1..], value) is some(offset) {
    at += offset + 1
    lowest = min(lowest, portion.point(at))
  }

  lowest
}

simd fn first_at(values: [i32], wanted: i32) -> Int? {
  for i, value in values {
    if value == wanted { return i }
  }

  none
}

// `move_back` has found that the result fits.
inline fn moved_back(spot: Spot, by: Point) -> Spot {
  Spot { x: spot.x -% i32.wrap(by.x), y: spot.y -% i32.wrap(by.y), z: spot.z -% i32.wrap(by.z) }
}

// Returns whether each result fits in 32 bits.
simd fn move_back(edit coordinates: [i32], by: Int) -> Bool {
  (low, high) = range_of(coordinates)

  // The shift itself may not fit in 32 bits, even if each result does.
  step = i32.wrap(by)
  for edit coordinate in coordinates { coordinate -%= step }
  i32.of(low - by) is not none and i32.of(high - by) is not none
}
