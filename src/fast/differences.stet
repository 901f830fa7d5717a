// Checks a second scan's faces off against the first's as they're read, so that the second is never
// held. Faces match only if their corners have the same ids, in the same order around them.
import parallel
import ../hash
import ../mesh { Face }
import ../pool
import ../terms { are_within, by_ids }
import ./batches { Input, Plan, Unusual }
import ./cloud { Cloud, TileBits }
import ./marks { is_marked, is_one_more, mark, no_marks }
import ./model { copies, copies_under, have_tiles, inner_copies, is_face, is_made_of }
import ./tiles { FiledBatch, Inner, Numbered, Tile, copies_in, written_in }

// The faces that only the first scan has, and those that only the second has.
pub data Differences { lost: List<Numbered>, gained: List<Numbered> }

// A face is looked for among this many, starting at the first that has its first corner.
const reach = 8

// Beyond this, the general code is the quicker way to compare two scans.
pub fn is_too_many(differing: Int, total: Int) -> Bool { differing > total / 8 + 10_000 }

// What has been found in one tile so far.
type Checklist {
  is_matched: List<u64>,  // A bit for each inner face.
  rest: List<Numbered>,   // The second scan's faces that cross, or weren't found at once.
  not_found: Int = 0,     // How many of those are inner ones.
}

// Leaves just the faces that both scans have in the tiles, without their numbers. `ids` has the id
// of each of the second scan's points. For proofs, it takes the first scan's faces by their ids,
// and returns the second's as its file has them.
pub fn subtract(
  edit filed: [Tile],
  _first: ProofOnly<List<Face>>,
  points: Cloud,
  second: Input,
  plan: Plan,
  take ids: List<u32>,
) -> (Differences, ProofOnly<List<Face>>) {
  proved require filed.size == points.tiles.size and tiles.have_just(filed, _first, points.bits)
  proved require have_tiles(_first, filed.size, points.bits)
  proved require every id in ids { id >> points.bits < filed.size }
  claim if succeeds {
    are_within(result.1, (old ids).size)
      and is_made_of(_first, filed, result.0.lost, points.bits)
      and is_made_of(by_ids(result.1, old ids), filed, result.0.gained, points.bits)
  }

  (lists, written) = check_off_all(filed, points, second, plan, ids)
  spec by_id = by_ids(written, ids)
  prove have_tiles(by_id, filed.size, points.bits)

  var by_tile = List<Differences?>.filled(filed.size, none)
  parallel.each_index(filed.size, index => {
    invariant every i in 0..index {
      if by_tile[i] is some(own) {
        is_split(_first, filed[i], own.lost, i, points.bits)
          and is_split(by_id, filed[i], own.gained, i, points.bits)
      }
    }

    by_tile[index] = settle(edit filed[index], lists[index], index, points)
  })

  var all = Differences { lost: [], gained: [] }
  for index, found in by_tile {
    invariant is_gathered(_first, filed, all.lost, index, points.bits)
    invariant is_gathered(by_id, filed, all.gained, index, points.bits)

    own = found else fail Unusual {}
    all.lost.extend(own.lost)
    all.gained.extend(own.gained)
  }

  common_count = filed.sum(tile => tile.faces.size + tile.crossing.size)
  if is_too_many(max(all.lost.size, all.gained.size), common_count) { fail Unusual {} }
  (all, written)
}

// Whether a scan's faces under one tile are that tile's and some more.
spec fn is_split(faces: [Face], tile: Tile, more: [Numbered], index: Int, bits: TileBits) -> Bool {
  every face: Face {
    copies_under(faces, index, bits, face) == tile.copies(index, bits, face) + copies(more, face)
  }
}

// Whether `more` has what the tiles before `end` lack of a scan's faces, and nothing else.
spec fn is_gathered(
  faces: [Face],
  filed: [Tile],
  more: [Numbered],
  end: Int,
  bits: TileBits,
) -> Bool {
  every face: Face {
    copies(more, face)
      == if face.a >> bits < end {
        faces.count_of(face) - model.filed_copies(filed, bits, face)
      } else {
        0
      }
  }
}

fn check_off_all(
  filed: [Tile],
  points: Cloud,
  second: Input,
  plan: Plan,
  ids: [u32],
) -> (List<Checklist>, ProofOnly<List<Face>>) {
  proved require filed.size == points.tiles.size
  claim if succeeds {
    are_within(result.1, ids.size)
      and have_seen(result.0, filed, by_ids(result.1, ids), points.bits)
  }

  var lists = filed.map(tile => Checklist.new(tile)), inner_count = 0
  var written: ProofOnly<List<Face>> = proof_only([])
  tiles.each_wave(second, plan, ids, points, wave => {
    invariant are_within(written, ids.size)
    invariant have_seen(lists, filed, by_ids(written, ids), points.bits)

    check_off_wave(edit lists, filed, wave, points.bits)
    prove by_ids(written + written_in(wave), ids)
      == by_ids(written, ids) + by_ids(written_in(wave), ids)
    written = tiles.followed_by(written, wave)

    inner_count += wave.sum(batch => batch.inner_count())
    if is_too_many(lists.sum(list => list.not_found), inner_count) { fail Unusual {} }
  })

  (lists, written)
}

// Whether the lists have met just these faces.
spec fn have_seen(lists: [Checklist], filed: [Tile], faces: [Face], bits: TileBits) -> Bool {
  lists.size == filed.size and every index, list in lists {
    list.fits(filed[index]) and every face: Face {
      list.seen(filed[index], index, bits, face) == copies_under(faces, index, bits, face)
    }
  }
}

fn check_off_wave(edit lists: [Checklist], filed: [Tile], wave: [FiledBatch], bits: TileBits) {
  proved require lists.size == filed.size
  claim every i, list in lists { list.has_added(wave, (old lists)[i], filed[i], i, bits) }

  lists.parallel_each((index, edit list) => list.add(wave, filed[index], index, bits))
}

// Returns the faces that both lists have, as the first numbers them, and those that only one has.
pub fn cancel(first: [Numbered], second: [Numbered]) -> (List<Numbered>, Differences) {
  claim every face: Face {
    copies(first, face) == copies(result.0, face) + copies(result.1.lost, face)
      and copies(second, face) == copies(result.0, face) + copies(result.1.gained, face)
  }

  partners = pool.pair_up(
    first.map(item => key(item.face)),
    second.map(item => key(item.face)),
    (i, j) => { first[i].face == second[j].face },
  )

  var common = List<Numbered>(), found = Differences { lost: [], gained: [] }
  var is_paired = List.filled(second.size, false)
  common.reserve_exact(first.size)
  for i, item in first {
    invariant every face: Face {
      copies(first[..i], face) == copies(common, face) + copies(found.lost, face)
        and copies(common, face) == paired_copies(second, is_paired, second.size, face)
    }

    partner = partners[i]
    if partner == pool.unpaired {
      found.lost.push(item)
      continue
    }

    if is_paired[partner] or second[partner].face != item.face { panic("a pair is of equal faces") }
    proof one_more_paired(second, is_paired, partner, second.size)
    common.push(item)
    is_paired[partner] = true
  }

  for j, item in second {
    invariant every face: Face {
      copies(second[..j], face)
        == paired_copies(second, is_paired, j, face) + copies(found.gained, face)
    }

    if not is_paired[j] { found.gained.push(item) }
  }

  (common, found)
}

spec fn paired_copies(items: [Numbered], is_paired: [Bool], end: Int, face: Face) -> Int {
  require 0 <= end <= items.size, is_paired.size == items.size

  range_list(0, end).count(j => is_paired[j] and items[j].face == face)
}

proof fn one_more_paired(items: [Numbered], is_paired: [Bool], at: Int, end: Int) {
  require 0 <= end <= items.size,
    is_paired.size == items.size,
    0 <= at < items.size,
    not is_paired[at]
  decreases end
  claim every face: Face {
    paired_copies(items, is_paired.with_item_at(at, true), end, face)
      == paired_copies(items, is_paired, end, face) + Int(at < end and items[at].face == face)
  }

  if end > 0 { one_more_paired(items, is_paired, at, end - 1) }
}

inline fn key(face: Face) -> u64 { hash.pair(u64(face.a), (u64(face.b) << 32) | u64(face.c)) }

// How often a face is among the marked ones of a tile's first inner faces.
spec fn marked_copies(faces: [Inner], marks: [u64], index: Int, bits: TileBits, face: Face) -> Int {
  range_list(0, faces.size)
    .count(at => is_marked(marks, at) and is_face(faces[at], index, bits, face))
}

// How often the second scan has had a face so far.
spec fn Checklist.seen(self, tile: Tile, index: Int, bits: TileBits, face: Face) -> Int {
  marked_copies(tile.faces, @is_matched, index, bits, face) + copies(@rest, face)
}

spec fn Checklist.fits(self, tile: Tile) -> Bool {
  @is_matched.size == tile.faces.size.ceil_div(64)
}

spec fn Checklist.has_added(
  self,
  wave: [FiledBatch],
  before: Checklist,
  tile: Tile,
  index: Int,
  bits: TileBits,
) -> Bool {
  @is_matched.size == before.is_matched.size and every face: Face {
    @seen(tile, index, bits, face)
      == before.seen(tile, index, bits, face) + copies_in(wave, index, bits, face)
  }
}

fn Checklist.new(tile: Tile) -> Checklist {
  claim result.fits(tile) and result.rest.is_empty()
  claim every at in 0..tile.faces.size { not is_marked(result.is_matched, at) }

  Checklist { is_matched: no_marks(tile.faces.size), rest: [] }
}

fn Checklist.add(edit self, wave: [FiledBatch], tile: Tile, index: Int, bits: TileBits) {
  claim @has_added(wave, old self, tile, index, bits)

  tile.prefetch()
  for k, batch in wave {
    invariant @has_added(wave[..k], old self, tile, index, bits)

    @check_off(tile, batch.faces_in(index), batch, index, bits)
    batch.add_crossing(index, edit @rest)
  }
}

// `wanted` is the batch's inner faces in this tile.
simd fn Checklist.check_off(
  edit self,
  tile: Tile,
  wanted: [Inner],
  batch: FiledBatch,
  index: Int,
  bits: TileBits,
) {
  claim @is_matched.size == old @is_matched.size and every face: Face {
    @seen(tile, index, bits, face)
      == (old self).seen(tile, index, bits, face) + inner_copies(wanted, index, bits, face)
  }

  (faces, starts) = (tile.faces[..], tile.starts[..])
  for i, inner in wanted {
    invariant @is_matched.size == old @is_matched.size and every face: Face {
      @seen(tile, index, bits, face)
        == (old self).seen(tile, index, bits, face) + inner_copies(wanted[..i], index, bits, face)
    }

    if faces.size >= reach {
      start = min(Int(starts[inner.a / 2]), faces.size - reach)
      offset = find_among(faces[start..start + reach], inner)
      spec before = @is_matched
      if offset < reach and mark(edit @is_matched, start + offset) {
        proof one_more_marked(faces, before, @is_matched, start + offset, index, bits)
        continue
      }
    }

    @not_found += 1
    number = batch.first_number + batch.indexes_in(index)[i]
    @rest.push(Numbered { face: inner.in_tile(index, bits), number })
  }
}

proof fn one_more_marked(
  faces: [Inner],
  before: [u64],
  marks: [u64],
  at: Int,
  index: Int,
  bits: TileBits,
) {
  require at >= 0, faces.size <= 1 << 48, is_one_more(marks, before, at)
  decreases faces.size
  claim every face: Face {
    marked_copies(faces, marks, index, bits, face)
      == marked_copies(faces, before, index, bits, face)
        + Int(at < faces.size and is_face(faces[at], index, bits, face))
  }

  if faces.size > 0 {
    one_more_marked(faces[..faces.size - 1], before, marks, at, index, bits)
  }
}

// Returns `reach` or more if the face isn't there.
inline fn find_among(near: [Inner], wanted: Inner) -> Int {
  require near.size == reach
  claim result >= 0 and if result < reach { near[result] == wanted }

  var found: u32 = 0
  for k in 0..reach {
    is_equal = (near[k].a ^ wanted.a) | (near[k].b ^ wanted.b) | (near[k].c ^ wanted.c) == 0
    found |= if is_equal { u32(1) << k } else { 0 }
  }

  found.trailing_zeros()
}

// Pairs the faces that are left on both sides. Returns none if one scan has a face more often than
// the other, since which copy to report then depends on an order that isn't kept here.
fn settle(edit tile: Tile, list: Checklist, index: Int, points: Cloud) -> Differences? {
  proved require list.fits(tile)
  claim if result is some(found) {
    every face: Face {
      (old tile).copies(index, points.bits, face)
          == tile.copies(index, points.bits, face) + copies(found.lost, face)
        and list.seen(old tile, index, points.bits, face)
          == tile.copies(index, points.bits, face) + copies(found.gained, face)
    }
  }

  var left = tile.crossing.take()
  move_unmatched(edit tile.faces, tile.numbers, list.is_matched, index, points.bits, edit left)
  (tile.numbers, tile.starts) = ([], [])

  (common, found) = cancel(left, list.rest)
  tile.crossing = common
  if has_any(tile, found.lost + found.gained, index, points) { none } else { found }
}

fn move_unmatched(
  edit faces: List<Inner>,
  numbers: [u32],
  is_matched: [u64],
  index: Int,
  bits: TileBits,
  edit to: List<Numbered>,
) {
  proved require is_matched.size == faces.size.ceil_div(64)
  spec all = old faces
  claim every face: Face {
    inner_copies(faces, index, bits, face) == marked_copies(all, is_matched, index, bits, face)
      and inner_copies(faces, index, bits, face) + copies(to, face)
        == inner_copies(all, index, bits, face) + copies(old to, face)
  }

  var kept: Size = 0, at: Size = 0
  while at < faces.size {
    invariant kept <= at <= faces.size and faces.size == all.size and faces[at..] == all[at..]
    invariant every face: Face {
      inner_copies(faces[..kept], index, bits, face)
          == marked_copies(all[..at], is_matched, index, bits, face)
        and inner_copies(faces[..kept], index, bits, face) + copies(to, face)
          == inner_copies(all[..at], index, bits, face) + copies(old to, face)
    }

    marks = is_matched[at / 64]
    if marks == u64.max_value() and kept == at and at % 64 == 0 and at + 64 <= faces.size {
      proof all_marked(all, is_matched, at, at + 64, index, bits)
      prove faces[..at + 64] == faces[..at] + all[at..at + 64]
      prove all[..at + 64] == all[..at] + all[at..at + 64]
      (kept, at) = (at + 64, at + 64)
      continue
    }

    proof one_more_face(all, is_matched, at, index, bits)
    if (marks >> (at % 64)) & 1 == 1 {
      spec done = faces[..kept]
      faces[kept] = faces[at]
      kept += 1
      prove faces[..kept] == done + [all[at]]
    } else {
      to.push(Numbered { face: faces[at].in_tile(index, bits), number: numbers[at] })
    }

    at += 1
  }

  faces.truncate(kept)
}

proof fn one_more_face(faces: [Inner], marks: [u64], at: Int, index: Int, bits: TileBits) {
  require 0 <= at < faces.size
  claim every face: Face {
    marked_copies(faces[..at + 1], marks, index, bits, face)
      == marked_copies(faces[..at], marks, index, bits, face)
        + Int(is_marked(marks, at) and is_face(faces[at], index, bits, face))
  }
}

proof fn all_marked(
  faces: [Inner],
  marks: [u64],
  start: Int,
  end: Int,
  index: Int,
  bits: TileBits,
) {
  require 0 <= start <= end <= faces.size, every at in start..end { is_marked(marks, at) }
  decreases end
  claim every face: Face {
    marked_copies(faces[..end], marks, index, bits, face)
      == marked_copies(faces[..start], marks, index, bits, face)
        + inner_copies(faces[start..end], index, bits, face)
  }

  if end > start { all_marked(faces, marks, start, end - 1, index, bits) }
}

fn has_any(tile: Tile, wanted: [Numbered], index: Int, points: Cloud) -> Bool {
  if wanted.is_empty() { return false }

  all = Set.of(wanted.map(item => item.face))
  var starts_one = List.filled(points.tiles[index].size, false)
  for item in wanted { starts_one[points.index_of(item.face.a)] = true }
  tile.faces.any(face => starts_one[face.a / 2] and all.has(face.in_tile(index, points.bits)))
    or tile.crossing.any(item => starts_one[points.index_of(item.face.a)] and all.has(item.face))
}
