// A scan's faces, each filed under the tile of its lowest corner, and started at that corner.
import cores
import io
import cpu/simd512
import ../mesh { Face }
import ../obj
import ./batches { Plan, TooHasty, Triples, Unusual }
import ./buckets { Order }
import ./cloud { Cloud, TileBits }
import ./source { Source }

// Twice a point's index in its tile. Refinement keeps two words for each point, and this is the
// index of the first.
pub type Slot = u16 where it <= 2 * cloud.max_tile_size - 2

// A face that has all of its corners in one tile, as all but a few in a hundred do.
pub data Inner { a: Slot, b: Slot, c: Slot }

// A face by its points' ids, and where it was in the file, counting from 1.
pub data Numbered { face: Face, number: u32 }

pub data Tile {
  faces: List<Inner> = [],        // In order of their first corners.
  crossing: List<Numbered> = [],  // The others, which reach into later tiles.

  // These are kept only for a comparison: each inner face's number, and where each point's inner
  // faces start. That's only a hint, and stops at 65,535.
  numbers: List<u32> = [],
  starts: List<u16> = [],
}

// One batch of faces, sorted by tile.
pub type Batch {
  faces: List<Inner>,
  indexes: List<u32>,  // Where each of those was in the batch.
  starts: List<u32>,
  crossing: List<Numbered>,  // Their numbers are their indexes in the batch.
  crossing_starts: List<u32>,
  pub readonly first_number: u32 = 0,
}

// How many batches are read before the tiles take their faces.
const wave_size = 96

const no_inner = Inner { a: 0, b: 0, c: 0 }

pub inline fn Inner.in_tile(self, tile: Int, bits: TileBits) -> Face {
  first = u32(tile << bits)
  Face { a: first + @a / 2, b: first + @b / 2, c: first + @c / 2 }
}

// Reads a file's faces. `ids` has each point's id, in the file's order.
pub fn read(
  input: Source,
  plan: Plan,
  take ids: List<u32>,
  points: Cloud,
  keeps_numbers: Bool,
) -> List<Tile> {
  var tiles = List.filled(points.tiles.size, Tile {})
  each_wave(input, plan, ids, points, wave => {
    tiles.parallel_each((index, edit tile) => {
      if tile.faces.is_empty() {
        // A surface has twice as many faces as points.
        expected = 2 * points.tiles[index].size
        tile.faces.reserve_exact(expected)
        if keeps_numbers { tile.numbers.reserve_exact(expected) }
      }

      for batch in wave { tile.add(batch, index, keeps_numbers) }
    })
  })

  tiles.parallel_each((index, edit tile) => tile.sort(points.tiles[index].size))
  tiles
}

// Reads a file's faces on all cores, and visits them in order, some batches at a time.
pub fn each_wave<E>(
  input: Source,
  plan: Plan,
  ids: [u32],
  points: Cloud,
  visit: fn([Batch]) fails E | Unusual | TooHasty | io.Error,
) {
  var face_count = 0
  for ranges in plan.batches.chunks(wave_size) {
    var wave = cores.map(ranges, range => {
      Batch.new(plan.read_faces(input, range, ids), points.bits, points.tiles.size)
    })

    for edit batch in wave {
      batch.first_number = u32(face_count + 1)
      face_count += batch.faces.size + batch.crossing.size
      if face_count > obj.max_items { fail Unusual {} }
    }

    visit(wave)
  }

  if face_count == 0 { fail Unusual {} }
}

pub fn Batch.inner_count(self) -> Size { @faces.size }

pub fn Batch.faces_in(self, tile: Int) -> [Inner] { buckets.of(@faces, @starts, tile) }

pub fn Batch.indexes_in(self, tile: Int) -> [u32] { buckets.of(@indexes, @starts, tile) }

pub fn Batch.add_crossing(self, tile: Int, edit to: List<Numbered>) {
  for item in buckets.of(@crossing, @crossing_starts, tile) {
    to.push(Numbered { ..item, number: @first_number + item.number })
  }
}

fn Batch.new(corners: Triples, bits: TileBits, tile_count: Size) -> Batch {
  size = corners.size()
  (a, b, c) = (corners.first[..size], corners.second[..size], corners.third[..size])
  var keys = List.filled(size, u32(0)), unsorted = List.filled(size, no_inner)
  classify(a, b, c, bits, u32(tile_count), edit keys, edit unsorted)

  Order { indexes, starts } = take buckets.sort(keys, tile_count + 1)
  faces = indexes[..starts[tile_count]].map(i => unsorted[i])
  others = indexes[starts[tile_count]..].map(i => {
    Numbered { face: lowest_first(u32(a[i]), u32(b[i]), u32(c[i])), number: i }
  })

  order = buckets.sort(others.map(item => item.face.a >> bits), tile_count)
  crossing = order.indexes.map(i => others[i])
  Batch { faces, indexes, starts, crossing, crossing_starts: order.starts }
}

// A triangle has just one such spelling, even if it repeats a point.
pub inline fn lowest_first(a: u32, b: u32, c: u32) -> Face {
  (starts_at_b, starts_at_c) = ((b < a) & (b <= c), (c < b) & (c <= a))
  Face {
    a: min(a, min(b, c)),
    b: if starts_at_b { c } else if starts_at_c { a } else { b },
    c: if starts_at_b { a } else if starts_at_c { b } else { c },
  }
}

// Finds each face's tile, or `crosses` if it isn't all in one, and its corners' slots.
simd fn classify(
  a: [i32],
  b: [i32],
  c: [i32],
  bits: TileBits,
  crosses: u32,
  edit keys: [u32],
  edit faces: [Inner],
) {
  require a.size == keys.size, b.size == keys.size, c.size == keys.size, faces.size == keys.size

  simd512.enable()

  for i in 0..keys.size {
    face = lowest_first(u32.wrap(a[i]), u32.wrap(b[i]), u32.wrap(c[i]))
    is_inner = ((face.a ^ face.b) | (face.a ^ face.c)) >> bits == 0
    keys[i] = if is_inner { face.a >> bits } else { crosses }
    faces[i] = Inner {
      a: slot_of(face.a, bits),
      b: slot_of(face.b, bits),
      c: slot_of(face.c, bits),
    }
  }
}

pub inline fn slot_of(id: u32, bits: TileBits) -> Slot {
  u16(2 * (id & (u32(cloud.max_tile_size - 1) >> (cloud.max_tile_bits - bits))))
}

// Fetches the inner faces and their starts, in order, before they're read in any order.
pub fn Tile.prefetch(self) {
  for at in 0..@faces.size by 10 { @faces.prefetch(at) }
  for at in 0..@starts.size by 32 { @starts.prefetch(at) }
}

fn Tile.add(edit self, batch: Batch, index: Int, keeps_numbers: Bool) {
  @faces.extend(batch.faces_in(index))
  if keeps_numbers {
    for at in batch.indexes_in(index) { @numbers.push(batch.first_number + at) }
  }

  batch.add_crossing(index, edit @crossing)
}

// Sorting keeps the points that a loop over the faces is using in the nearest cache.
fn Tile.sort(edit self, point_count: Size) {
  order = buckets.sort(@faces.map(face => u32(face.a / 2)), point_count)
  @faces.copy_from(order.indexes.map(i => @faces[i]))
  if @numbers.is_empty() { return }
  @numbers.copy_from(order.indexes.map(i => @numbers[i]))
  @starts = order.starts.map(start => u16(min(start, 65_535)))
}
