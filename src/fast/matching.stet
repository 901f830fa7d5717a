// Gives a second scan's points the ids of the first scan's points at the same places, so that a
// face which both scans have is the same three numbers in both.
import parallel
import splitmix
import cpu/simd512
import ../align
import ../mesh { Point }
import ./batches { Triples, Unusual }
import ./cloud { Cells, Cloud, Sorted, Spot, TileBits }

const sample_size = 200
const missing = u32.max_value()

pub data Matching {
  ids: List<u32>,  // One for each of the second scan's points, in its file's order.

  // A point that has no partner gets a new id, from this one up.
  first_new_id: u32,

  // The first scan's points that were given no partner because, in one scan or the other, several
  // points are at their place.
  ambiguous: List<u32>,
}

// The second scan's points that are in one block, in the order of the parts of its file.
type Block {
  ids: List<u32>,
  starts: List<u32>,             // Where each part's ids start.
  unmatched: List<(u32, Spot)>,  // The positions in `ids` that still need a new id.
  ambiguous: List<u32>,
}

// The furthest point in each direction along each axis. Of several, it's the lowest.
pub fn extremes(parts: [Triples]) -> List<Point> {
  by_part = parallel.map(parts, part => {
    var found = List<Point>()
    for along in [part.first[..], part.second[..], part.third[..]] {
      (low, high) = range_of(along)
      found.extend([lowest_at(part, along, low), lowest_at(part, along, high)])
    }

    found
  })

  List.filled_by(6, k => {
    furthest = by_part.min_by(found => {
      along = [found[k].x, found[k].y, found[k].z][k / 2]
      (if k % 2 == 0 { along } else { -along }, found[k])
    })

    (furthest else panic("there's a part"))[k]
  })
}

// Guesses how far the second scan is from the first, by trying the shifts between their extremes on
// a sample of its points. Whether that's the shift to report is decided later.
pub fn guess_shift(
  first_extremes: [Point],
  second: [Triples],
  is_in_first: fn(Point) -> Bool,
) -> Point {
  var sample = List<Point>(), guesses: List<Point> = [mesh.origin]
  step = second.sum(part => part.size()).ceil_div(sample_size)
  for part in second {
    for i in 0..part.size() by step { sample.push(part.point(i)) }
  }

  for k, extreme in extremes(second) { guesses.push_unique(extreme.minus(first_extremes[k])) }
  misses = guesses.map(shift => { sample.count(point => not is_in_first(point.minus(shift))) })

  best = misses.find_min_by(count => count) else panic("there's a guess")
  if 4 * misses[best] > sample.size { fail Unusual {} }
  guesses[best]
}

// Moves the second scan's points back by the shift, and adds those that have no partner to the
// cloud. Looking each one up in a table of all the points would wait for memory twice. So they're
// sorted into blocks of cells, and each block is matched in the cache.
pub fn match_points(
  edit points: Cloud,
  cells: Cells,
  take second: List<Triples>,
  shift: Point,
) -> Matching {
  firsts = batches.first_indexes(second)
  first_new_id = u32(points.size())

  // A block has the cells that start in one tile.
  block_count = (points.size() >> points.bits) + 1
  var sorted = List.filled(second.size, Sorted { items: [], starts: [] })
  parallel.each_index(second.size, k => {
    var part = replace(edit second[k], Triples {})
    move_back(edit part.first, shift.x)
    move_back(edit part.second, shift.y)
    move_back(edit part.third, shift.z)
    sorted[k] = sort_by_block(part, cells, points.bits, block_count)
  })

  var blocks = parallel.filled_by(block_count, block => match_block(points, cells, sorted, block))
  var ambiguous = List<u32>()
  for edit block in blocks {
    ambiguous.extend(block.ambiguous)
    for (at, spot) in block.unmatched { block.ids[at] = points.push(spot) }
  }

  var ids = List.filled(firsts[sorted.size], u32(0))
  parallel.parts(edit ids, firsts, (k, edit own) => {
    for number, block in blocks {
      found = block.ids[block.starts[k]..]
      for i, item in sorted[k].under(number) { own[item.index] = found[i] }
    }
  })

  Matching { ids, first_new_id, ambiguous }
}

// Each item's index is where it was in the part.
fn sort_by_block(part: Triples, cells: Cells, bits: TileBits, block_count: Size) -> Sorted {
  var blocks = List.filled(part.size(), u32(0))
  cells.grid.find_cells(part, edit blocks)
  for edit block in blocks { block = cells.starts[block] >> bits }
  Sorted.new(part, blocks, block_count, i => i)
}

fn match_block(points: Cloud, cells: Cells, second: [Sorted], number: Int) -> Block {
  (start, end) =
    (cells.first_from(number << points.bits), cells.first_from((number + 1) << points.bits))
  spots = points.range(start, end)

  // An entry is an index into `spots`. Only the first of several at one place is entered.
  var table = List.filled(2 << u64(spots.size + spots.size / 2).bit_width(), missing)
  var is_used = List.filled(spots.size, false), coinciding = List<u32>()
  for index, spot in spots {
    edit entry = table[probe(table, spots, spot)]
    if entry == missing { entry = u32(index) } else { coinciding.extend([entry, u32(index)]) }
  }

  var block = Block { ids: [], starts: [], unmatched: [], ambiguous: [] }
  block.ids.reserve_exact(second.sum(part => part.under(number).size))
  for k, part in second {
    if second.get(k + 2) is some(later) { later.prefetch(number) }
    block.starts.push(u32(block.ids.size))
    for item in part.under(number) {
      index = table[probe(table, spots, item.spot)]
      if index == missing {
        block.unmatched.push((u32(block.ids.size), item.spot))
      } else {
        if is_used[index] { coinciding.push(index) }
        is_used[index] = true
      }

      block.ids.push(if index == missing { missing } else { start + index })
    }
  }

  if coinciding.is_empty() { return block }

  ambiguous = Set.of(coinciding.map(index => start + index))
  for at, id in block.ids {
    if ambiguous.has(id) { block.unmatched.push((u32(at), spots[id - start])) }
  }

  block.ambiguous = ambiguous.keys()
  block
}

// Returns the index of the entry for this position, or else of the free one where it would go.
inline fn probe(table: [u32], spots: [Spot], spot: Spot) -> Int {
  folded = align.fold(spot.point())
  hashed = (folded ^ (folded >> 32)) *% splitmix.increment
  var at = Int(hashed.mul_high(u64(table.size)))
  while table[at] != missing and spots[table[at]] != spot { at = (at + 1) & (table.size - 1) }
  at
}

simd fn range_of(values: [i32]) -> (i32, i32) {
  simd512.enable()

  var low = i32.max_value(), high = i32.min_value()
  for value in values { (low, high) = (min(low, value), max(high, value)) }
  (low, high)
}

// Returns the lowest of the points whose item in `along` has this value.
fn lowest_at(part: Triples, along: [i32], value: i32) -> Point {
  var at = first_at(along, value) else panic("a point has it"), lowest = part.point(at)
  while first_at(along[at + 1..], value) is some(offset) {
    at += offset + 1
    lowest = min(lowest, part.point(at))
  }

  lowest
}

simd fn first_at(values: [i32], wanted: i32) -> Int? {
  for i, value in values {
    if value == wanted { return i }
  }

  none
}

simd fn move_back(edit coordinates: [i32], by: Int) {
  (low, high) = range_of(coordinates)
  if i32.of(low - by) is none or i32.of(high - by) is none { fail Unusual {} }

  // The shift itself may not fit in 32 bits, but each result does.
  step = i32.wrap(by)
  for edit coordinate in coordinates { coordinate -%= step }
}
