// A scan's faces, each filed under the tile of its lowest corner, and started at that corner.
import cores
import io
import cpu/simd512
import ../buckets { Order, bucket, having }
import ../mesh { Face }
import ../refusal
import ../terms { are_within, by_ids, spelled }
import ./batches { Batch, Faces, Input, Plan, TooHasty, Unusual }
import ./cloud { Cloud, TileBits }
import ./model { copies, copies_under, inner_copies, is_face }

// Twice a point's index in its tile. Refinement keeps two words for each point, and this is the
// index of the first.
pub type Slot = u16 where it <= 2 * cloud.max_tile_size - 2

// A face that has all of its corners in one tile, as all but a few in a hundred do.
pub data Inner { a: Slot, b: Slot, c: Slot }

// A face by its points' ids, and where it was in the file, counting from 1.
pub data Numbered { face: Face, number: u32 }

pub data Tile {
  faces: List<Inner> = [],        // In order of their first corners.
  crossing: List<Numbered> = [],  // The others, which reach into later tiles.

  // These are kept only for a comparison: each inner face's number, and where each point's inner
  // faces start. That's only a hint, and stops at 65,535.
  numbers: List<u32> = [],
  starts: List<u16> = [],
}

// One batch's faces, filed under their tiles.
pub type FiledBatch {
  faces: List<Inner>,
  indexes: List<u32>,  // Where each of those was in the batch.
  starts: List<u32>,
  crossing: List<Numbered>,  // Their numbers are their indexes in the batch.
  crossing_starts: List<u32>,
  pub readonly first_number: u32 = 0,
  pub readonly written: ProofOnly<List<Face>>,  // The faces as the file has them.
}

// How many batches are read before the tiles take their faces.
const wave_size = 96

const no_inner = Inner { a: 0, b: 0, c: 0 }

pub inline fn Inner.in_tile(self, tile: Int, bits: TileBits) -> Face {
  claim is_face(self, tile, bits, result)

  first = u32(tile << bits)
  Face { a: first + @a / 2, b: first + @b / 2, c: first + @c / 2 }
}

// How often a tile has a face.
pub spec fn Tile.copies(self, index: Int, bits: TileBits, face: Face) -> Int {
  inner_copies(@faces, index, bits, face) + copies(@crossing, face)
}

// How often a batch has a face under one tile.
pub spec fn FiledBatch.copies(self, tile: Int, bits: TileBits, face: Face) -> Int {
  inner_copies(bucket(@faces, @starts, tile), tile, bits, face)
    + copies(bucket(@crossing, @crossing_starts, tile), face)
}

// Whether a batch has each of its faces under the right tile, and has no others.
pub spec fn FiledBatch.is_filed(self, ids: [u32], bits: TileBits, tile_count: Int) -> Bool {
  are_within(@written, ids.size) and every tile in 0..tile_count {
    every face: Face {
      @copies(tile, bits, face) == copies_under(by_ids(@written, ids), tile, bits, face)
    }
  }
}

// Whether the tiles have just these faces, each as often as it's listed.
pub spec fn have_just(tiles: [Tile], faces: [Face], bits: TileBits) -> Bool {
  every index, tile in tiles { tile.has_just(faces, index, bits) }
}

pub spec fn Tile.has_just(self, faces: [Face], index: Int, bits: TileBits) -> Bool {
  every face: Face {
    @copies(index, bits, face) == copies_under(faces, index, bits, face)
  }
}

pub spec fn written_in(wave: [FiledBatch]) -> [Face] { wave.flat_map(batch => batch.written) }

pub fn followed_by(earlier: ProofOnly<List<Face>>, wave: [FiledBatch]) -> ProofOnly<List<Face>> {
  proof_only(earlier + written_in(wave))
}

// Reads a file's faces. `ids` has each point's id, in the file's order. For proofs, it also returns
// the faces as the file has them.
pub fn read(
  input: Input,
  plan: Plan,
  take ids: List<u32>,
  points: Cloud,
  keeps_numbers: Bool,
) -> (List<Tile>, ProofOnly<List<Face>>) {
  claim if succeeds {
    result.0.size == points.tiles.size
      and are_within(result.1, (old ids).size)
      and have_just(result.0, by_ids(result.1, old ids), points.bits)
  }

  var tiles = List.filled(points.tiles.size, Tile {})
  var written: ProofOnly<List<Face>> = proof_only([])
  each_wave(input, plan, ids, points, wave => {
    invariant tiles.size == points.tiles.size and are_within(written, ids.size)
    invariant have_just(tiles, by_ids(written, ids), points.bits)

    add_wave(edit tiles, wave, points, keeps_numbers)
    prove by_ids(written + written_in(wave), ids)
      == by_ids(written, ids) + by_ids(written_in(wave), ids)
    written = followed_by(written, wave)
  })

  tiles.parallel_each((index, edit tile) => {
    invariant have_just(tiles, by_ids(written, ids), points.bits)

    tile.sort(points.tiles[index].size)
  })

  (tiles, written)
}

fn add_wave(edit tiles: [Tile], wave: [FiledBatch], points: Cloud, keeps_numbers: Bool) {
  claim every index, tile in tiles { tile.has_added(wave, (old tiles)[index], index, points.bits) }

  tiles.parallel_each((index, edit tile) => {
    if tile.faces.is_empty() {
      // A surface has twice as many faces as points.
      expected = 2 * points.tiles[index].size
      tile.faces.reserve_exact(expected)
      if keeps_numbers { tile.numbers.reserve_exact(expected) }
    }

    tile.add(wave, index, points.bits, keeps_numbers)
  })
}

spec fn Tile.has_added(self, wave: [FiledBatch], before: Tile, index: Int, bits: TileBits) -> Bool {
  every face: Face {
    @copies(index, bits, face)
      == before.copies(index, bits, face) + copies_in(wave, index, bits, face)
  }
}

// How often a wave of batches has a face under one tile.
pub spec fn copies_in(wave: [FiledBatch], tile: Int, bits: TileBits, face: Face) -> Int {
  wave.sum(batch => batch.copies(tile, bits, face))
}

// A wave's batches together have each of its faces under the right tile.
proof fn wave_is_filed(wave: [FiledBatch], ids: [u32], bits: TileBits, tile_count: Int, tile: Int) {
  require 0 <= tile < tile_count, every batch in wave { batch.is_filed(ids, bits, tile_count) }
  decreases wave.size
  claim every face: Face {
    copies_in(wave, tile, bits, face)
      == copies_under(by_ids(written_in(wave), ids), tile, bits, face)
  }

  if wave.last() is some(last) {
    wave_is_filed(wave[..wave.size - 1], ids, bits, tile_count, tile)
  }
}

// Reads a file's faces on all cores, and visits them in order, some batches at a time.
pub fn each_wave<E>(
  input: Input,
  plan: Plan,
  ids: [u32],
  points: Cloud,
  visit: fn([FiledBatch]) fails E | Unusual | TooHasty | io.Error,
) {
  var face_count = 0
  for ranges in plan.batches.chunks(wave_size) {
    visit(read_wave(input, plan, ranges, ids, points, edit face_count))
  }

  if face_count == 0 { fail Unusual {} }
}

fn read_wave(
  input: Input,
  plan: Plan,
  ranges: [Batch],
  ids: [u32],
  points: Cloud,
  edit face_count: Int,
) -> List<FiledBatch> {
  claim if succeeds {
    are_within(written_in(result), ids.size) and every tile in 0..points.tiles.size {
      every face: Face {
        copies_in(result, tile, points.bits, face)
          == copies_under(by_ids(written_in(result), ids), tile, points.bits, face)
      }
    }
  }

  var wave = cores.map(ranges, range => {
    FiledBatch.new(plan.read_faces(input, range, ids), ids, points.bits, points.tiles.size)
  })

  for edit batch in wave {
    invariant every each_batch in wave { each_batch.is_filed(ids, points.bits, points.tiles.size) }

    batch.first_number = u32(face_count + 1)
    face_count += batch.faces.size + batch.crossing.size
    if face_count > refusal.max_items { fail Unusual {} }
  }

  prove every tile in 0..points.tiles.size {
    every face: Face {
      copies_in(wave, tile, points.bits, face)
        == copies_under(by_ids(written_in(wave), ids), tile, points.bits, face)
    }
  } by {
    wave_is_filed(wave, ids, points.bits, points.tiles.size, tile)
  }

  wave
}

pub fn FiledBatch.inner_count(self) -> Size { @faces.size }

pub fn FiledBatch.faces_in(self, tile: Int) -> [Inner] { buckets.of(@faces, @starts, tile) }

pub fn FiledBatch.indexes_in(self, tile: Int) -> [u32] { buckets.of(@indexes, @starts, tile) }

pub fn FiledBatch.add_crossing(self, tile: Int, edit to: List<Numbered>) {
  claim every face: Face {
    copies(to, face)
      == copies(old to, face) + copies(bucket(@crossing, @crossing_starts, tile), face)
  }

  for item in buckets.of(@crossing, @crossing_starts, tile) {
    to.push(Numbered { ..item, number: @first_number + item.number })
  }
}

fn FiledBatch.new(read: Faces, _ids: [u32], bits: TileBits, tile_count: Size) -> FiledBatch {
  proved require read.corners.size() == read.written.size
  proved require read.corners.starts_with(read.written, _ids)
  claim result.is_filed(_ids, bits, tile_count)

  size = read.corners.size()
  (a, b, c) = (read.corners.first[..size], read.corners.second[..size], read.corners.third[..size])
  var keys = List.filled(size, u32(0)), unsorted = List.filled(size, no_inner)
  classify(a, b, c, bits, u32(tile_count), edit keys, edit unsorted)

  Order { indexes, starts } = take buckets.sort(keys, tile_count + 1)
  faces = indexes[..starts[tile_count]].map(i => unsorted[i])
  others = buckets.of(indexes, starts, tile_count).map(i => {
    Numbered { face: lowest_first(u32.wrap(a[i]), u32.wrap(b[i]), u32.wrap(c[i])), number: i }
  })

  other_keys = others.map(item => item.face.a >> bits)
  order = buckets.sort(other_keys, tile_count)
  crossing = order.indexes.map(i => others[i])

  spec all = by_ids(read.written, _ids)
  prove every i in 0..size { all[i] == spelled(read.corners.face(i)) }
  prove every i in 0..size {
    is_classified(all[i], keys[i], unsorted[i], bits, tile_count)
  }

  prove every tile in 0..tile_count {
    every face: Face {
      inner_copies(bucket(faces, starts, tile), tile, bits, face)
          + copies(bucket(crossing, order.starts, tile), face)
        == copies_under(all, tile, bits, face)
    }
  } by {
    prove bucket(faces, starts, tile) == having(keys, tile, size).map(i => unsorted[i])
    prove bucket(crossing, order.starts, tile)
      == having(other_keys, tile, others.size).map(i => others[i])
    prove others.map(item => item.face) == having(keys, tile_count, size).map(i => all[i])
    counted_once(all, keys, unsorted, bits, tile_count, tile, face, size)
    in_bucket(others, other_keys, bits, tile, face, others.size)
  }

  FiledBatch {
    faces,
    indexes,
    starts,
    crossing,
    crossing_starts: order.starts,
    written: read.written,
  }
}

// Whether a face's key says that it crosses, or else its key and its slots give it back.
spec fn is_classified(face: Face, key: u32, inner: Inner, bits: TileBits, crosses: Int) -> Bool {
  key == crosses or (key == face.a >> bits and is_face(inner, key, bits, face))
}

// Each face is counted either as an inner face of its tile, or as one that crosses.
proof fn counted_once(
  all: [Face],
  keys: [u32],
  inner: [Inner],
  bits: TileBits,
  crosses: Int,
  tile: Int,
  face: Face,
  end: Int,
) {
  require 0 <= end <= all.size, keys.size == all.size, inner.size == all.size, 0 <= tile < crosses
  require every i in 0..all.size { is_classified(all[i], keys[i], inner[i], bits, crosses) }
  decreases end
  claim inner_copies(having(keys, tile, end).map(i => inner[i]), tile, bits, face)
      + copies_under(having(keys, crosses, end).map(i => all[i]), tile, bits, face)
    == copies_under(all[..end], tile, bits, face)

  if end > 0 {
    counted_once(all, keys, inner, bits, crosses, tile, face, end - 1)
  }
}

proof fn in_bucket(
  items: [Numbered],
  keys: [u32],
  bits: TileBits,
  tile: Int,
  face: Face,
  end: Int,
) {
  require 0 <= end <= items.size, keys.size == items.size
  require every i in 0..items.size { keys[i] == items[i].face.a >> bits }
  decreases end
  claim copies(having(keys, tile, end).map(i => items[i]), face)
    == copies_under(items[..end].map(item => item.face), tile, bits, face)

  if end > 0 { in_bucket(items, keys, bits, tile, face, end - 1) }
}

// A triangle has just one such spelling, even if it repeats a point.
pub inline fn lowest_first(a: u32, b: u32, c: u32) -> Face {
  claim result == spelled(Face { a, b, c })

  (starts_at_b, starts_at_c) = ((b < a) & (b <= c), (c < b) & (c <= a))
  Face {
    a: min(a, min(b, c)),
    b: if starts_at_b { c } else if starts_at_c { a } else { b },
    c: if starts_at_b { a } else if starts_at_c { b } else { c },
  }
}

// Finds each face's tile, or `crosses` if it isn't all in one, and its corners' slots.
simd fn classify(
  a: [i32],
  b: [i32],
  c: [i32],
  bits: TileBits,
  crosses: u32,
  edit keys: [u32],
  edit faces: [Inner],
) {
  require a.size == keys.size, b.size == keys.size, c.size == keys.size, faces.size == keys.size
  claim every i in 0..keys.size {
    is_classified(
      lowest_first(u32.wrap(a[i]), u32.wrap(b[i]), u32.wrap(c[i])),
      keys[i],
      faces[i],
      bits,
      crosses,
    )
  }

  simd512.enable()

  for i in 0..keys.size {
    face = lowest_first(u32.wrap(a[i]), u32.wrap(b[i]), u32.wrap(c[i]))
    (keys[i], faces[i]) = key_and_slots(face, bits, crosses)
  }
}

inline fn key_and_slots(face: Face, bits: TileBits, crosses: u32) -> (u32, Inner) {
  claim is_classified(face, result.0, result.1, bits, crosses)

  is_inner = ((face.a ^ face.b) | (face.a ^ face.c)) >> bits == 0
  slots = Inner { a: slot_of(face.a, bits), b: slot_of(face.b, bits), c: slot_of(face.c, bits) }
  (if is_inner { face.a >> bits } else { crosses }, slots)
}

pub inline fn slot_of(id: u32, bits: TileBits) -> Slot {
  claim result == 2 * (id & ((1 << bits) - 1))

  u16(2 * (id & (u32(cloud.max_tile_size - 1) >> (cloud.max_tile_bits - bits))))
}

// Fetches the inner faces and their starts, in order, before they're read in any order.
pub fn Tile.prefetch(self) {
  for at in 0..@faces.size by 10 { @faces.prefetch(at) }
  for at in 0..@starts.size by 32 { @starts.prefetch(at) }
}

fn Tile.add(edit self, wave: [FiledBatch], index: Int, _bits: TileBits, keeps_numbers: Bool) {
  claim @has_added(wave, old self, index, _bits)

  for k, batch in wave {
    invariant @has_added(wave[..k], old self, index, _bits)

    @faces.extend(batch.faces_in(index))
    if keeps_numbers {
      for at in batch.indexes_in(index) { @numbers.push(batch.first_number + at) }
    }

    batch.add_crossing(index, edit @crossing)
  }
}

// Sorting keeps the points that a loop over the faces is using in the nearest cache.
fn Tile.sort(edit self, point_count: Size) {
  claim is_permutation(@faces, old @faces) and @crossing == old @crossing

  keys = @faces.map(face => u32(face.a / 2))
  order = buckets.sort(keys, point_count)
  proof buckets.keeps_all(@faces, order.indexes)
  @faces.copy_from(order.indexes.map(i => @faces[i]))
  if @numbers.is_empty() { return }
  @numbers.copy_from(order.indexes.map(i => @numbers[i]))
  @starts = order.starts.map(start => u16(min(start, 65_535)))
}
