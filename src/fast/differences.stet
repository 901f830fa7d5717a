// Checks a second scan's faces off against the first's as they're read, so that the second is never
// held. Faces match only if their corners have the same ids, in the same order around them.
import parallel
import ../hash
import ../mesh { Face }
import ../pool
import ./batches { Plan, Unusual }
import ./cloud { Cloud }
import ./source { Source }
import ./tiles { Batch, Inner, Numbered, Tile }

// The faces that only the first scan has, and those that only the second has.
pub data Differences { lost: List<Numbered>, gained: List<Numbered> }

// A face is looked for among this many, starting at the first that has its first corner.
const reach = 8

// Beyond this, the general code is the quicker way to compare two scans.
pub fn is_too_many(differing: Int, total: Int) -> Bool { differing > total / 8 + 10_000 }

// What has been found in one tile so far.
type Checklist {
  is_matched: List<u64>,  // A bit for each inner face.
  rest: List<Numbered>,   // The second scan's faces that cross, or weren't found at once.
  not_found: Int = 0,     // How many of those are inner ones.
}

// Leaves just the faces that both scans have in the tiles, without their numbers. `ids` has the id
// of each of the second scan's points.
pub fn subtract(
  edit filed: [Tile],
  points: Cloud,
  second: Source,
  plan: Plan,
  take ids: List<u32>,
) -> Differences {
  var lists = filed.map(tile => {
    Checklist { is_matched: List.filled(tile.faces.size.ceil_div(64), u64(0)), rest: [] }
  })

  var inner_count = 0
  tiles.each_wave(second, plan, ids, points, wave => {
    lists.parallel_each((index, edit list) => {
      tile = filed[index]
      tile.prefetch()
      for batch in wave {
        list.check_off(tile, batch, index, points.bits)
        batch.add_crossing(index, edit list.rest)
      }
    })

    inner_count += wave.sum(batch => batch.inner_count())
    if is_too_many(lists.sum(list => list.not_found), inner_count) { fail Unusual {} }
  })

  var by_tile = List<Differences?>.filled(filed.size, none)
  parallel.each_index(filed.size, index => {
    by_tile[index] = settle(edit filed[index], lists[index], index, points)
  })

  var all = Differences { lost: [], gained: [] }
  for found in by_tile {
    own = found else fail Unusual {}
    all.lost.extend(own.lost)
    all.gained.extend(own.gained)
  }

  common_count = filed.sum(tile => tile.faces.size + tile.crossing.size)
  if is_too_many(max(all.lost.size, all.gained.size), common_count) { fail Unusual {} }
  all
}

// Returns, for each of the first faces, the index of an equal one among the second.
pub fn pair_up(first: [Numbered], second: [Numbered]) -> List<u32> {
  pool.pair_up(first.map(item => key(item.face)), second.map(item => key(item.face)), (i, j) => {
    first[i].face == second[j].face
  })
}

inline fn key(face: Face) -> u64 { hash.pair(u64(face.a), (u64(face.b) << 32) | u64(face.c)) }

simd fn Checklist.check_off(edit self, tile: Tile, batch: Batch, index: Int, bits: cloud.TileBits) {
  (faces, starts) = (tile.faces[..], tile.starts[..])
  for i, face in batch.faces_in(index) {
    if faces.size >= reach {
      start = min(Int(starts[face.a / 2]), faces.size - reach)
      offset = find_among(faces[start..start + reach], face)
      if offset < reach {
        at = start + offset
        edit word = @is_matched[at / 64]
        bit = u64(1) << (at % 64)
        if word & bit == 0 {
          word |= bit
          continue
        }
      }
    }

    @not_found += 1
    number = batch.first_number + batch.indexes_in(index)[i]
    @rest.push(Numbered { face: face.in_tile(index, bits), number })
  }
}

// Returns `reach` or more if the face isn't there.
inline fn find_among(near: [Inner], wanted: Inner) -> Int {
  require near.size == reach

  var found: u32 = 0
  for k in 0..reach {
    is_equal = (near[k].a ^ wanted.a) | (near[k].b ^ wanted.b) | (near[k].c ^ wanted.c) == 0
    found |= if is_equal { u32(1) << k } else { 0 }
  }

  found.trailing_zeros()
}

// Pairs the faces that are left on both sides. Returns none if one scan has a face more often than
// the other, since which copy to report then depends on an order that isn't kept here.
fn settle(edit tile: Tile, list: Checklist, index: Int, points: Cloud) -> Differences? {
  var left = tile.crossing.take()
  move_unmatched(edit tile, list.is_matched, index, points.bits, edit left)
  (tile.numbers, tile.starts) = ([], [])

  var found = Differences { lost: [], gained: [] }, is_paired = List.filled(list.rest.size, false)
  tile.crossing.reserve_exact(left.size)
  for i, partner in pair_up(left, list.rest) {
    if partner == pool.unpaired {
      found.lost.push(left[i])
    } else {
      tile.crossing.push(left[i])
      is_paired[partner] = true
    }
  }

  for i, item in list.rest {
    if not is_paired[i] { found.gained.push(item) }
  }

  if has_any(tile, found.lost + found.gained, index, points) { none } else { found }
}

fn move_unmatched(
  edit tile: Tile,
  is_matched: [u64],
  index: Int,
  bits: cloud.TileBits,
  edit to: List<Numbered>,
) {
  var kept = 0
  for word, marks in is_matched {
    if marks == u64.max_value() and kept == 64 * word {
      kept += 64
      continue
    }

    for at in 64 * word..min(64 * word + 64, tile.faces.size) {
      if (marks >> (at % 64)) & 1 == 1 {
        tile.faces[kept] = tile.faces[at]
        kept += 1
      } else {
        to.push(Numbered { face: tile.faces[at].in_tile(index, bits), number: tile.numbers[at] })
      }
    }
  }

  tile.faces.truncate(kept)
}

fn has_any(tile: Tile, wanted: [Numbered], index: Int, points: Cloud) -> Bool {
  if wanted.is_empty() { return false }

  all = Set.of(wanted.map(item => item.face))
  var starts_one = List.filled(points.tiles[index].size, false)
  for item in wanted { starts_one[points.index_of(item.face.a)] = true }
  tile.faces.any(face => starts_one[face.a / 2] and all.has(face.in_tile(index, points.bits)))
    or tile.crossing.any(item => starts_one[points.index_of(item.face.a)] and all.has(item.face))
}
