// Finds a cloud's points by their positions. Each cell of the grid has a small hash table, with two
// entries for each of its points, so that the tables can be built in order and on all cores.
import parallel
import cpu/simd512
import ./batches { Triples }
import ./cloud { Cells, Cloud, Spot }

pub const missing = u32.max_value()

const share_count = 64

// How many lookups ahead memory is fetched.
const lead = 24

// An entry is 0 if it's free. Otherwise it has an id plus one under `id_mask`, and the rest is from
// the position's hash. There's a free one at the end.
pub type Finder {
  entries: List<u32>,
  id_mask: u32,
  pub readonly coinciding: List<u32>,  // The points that share a position. Only one is found.
}

pub fn Finder.new(points: Cloud, cells: Cells) -> Finder {
  count = Int(cells.starts[cells.starts.size - 1])
  id_mask = u32((1 << u64(count).bit_width()) - 1)
  first_cells = List.filled_by(share_count + 1, share => {
    cells.starts.partition_point(start => start < count * share / share_count)
  })

  var entries = List.filled(2 * count + 1, u32(0))
  bounds = first_cells.map(cell => 2 * Int(cells.starts[cell]))
  coinciding = parallel.map_parts(edit entries, bounds, (share, edit own) => {
    var repeats = List<u32>()
    for cell in first_cells[share]..first_cells[share + 1] {
      (start, end) = (cells.starts[cell], cells.starts[cell + 1])
      edit table = own[2 * Int(start) - bounds[share]..2 * Int(end) - bounds[share]]
      for id in start..end {
        spot = points.spot(id)
        edit entry = table[probe(table, id_mask, points, spot)]
        if entry == 0 {
          entry = (hash_of(spot) <<% id_mask.count_ones()) | (id + 1)
        } else {
          repeats.extend([(entry & id_mask) - 1, id])
        }
      }
    }

    repeats
  })

  Finder { entries, id_mask, coinciding: coinciding.flatten() }
}

// Returns the id of a point at this position, or `missing`.
pub fn Finder.find(self, points: Cloud, cells: Cells, spot: Spot) -> u32 {
  cell = cells.grid.cell(spot.x, spot.y, spot.z)
  table = @entries[2 * Int(cells.starts[cell])..2 * Int(cells.starts[cell + 1])]
  if table.is_empty() { return missing }
  (table[probe(table, @id_mask, points, spot)] & @id_mask) -% 1
}

// Does what `find` does for each of many points, without waiting for memory.
pub fn Finder.find_all(self, points: Cloud, cells: Cells, wanted: Triples, edit ids: [u32]) {
  size = ids.size
  (xs, ys, zs) = (wanted.first[..size], wanted.second[..size], wanted.third[..size])
  var tags = List.filled(size, u32(0))
  hash_all(xs, ys, zs, edit tags)

  // Each item of `ids` is in turn a cell, an entry's index, a likely id, and the answer.
  cells.grid.find_cells(wanted, edit ids)
  for i, edit item in ids {
    (start, end) = (cells.starts[item], cells.starts[item + 1])
    item = 2 * start + u32(home(tags[i], 2 * Int(end - start)))
  }

  (entries, id_bits) = (@entries[..], @id_mask.count_ones())
  for i in 0..size + lead {
    if i + lead < size { entries.prefetch(ids[i + lead]) }
    if i < size {
      var at = Int(ids[i])
      tag = tags[i] <<% id_bits
      while (entries[at] != 0) & (entries[at] & ~@id_mask != tag) { at += 1 }
      ids[i] = (entries[at] & @id_mask) -% 1
      if ids[i] != missing { points.prefetch(ids[i]) }
    }

    if i >= lead {
      earlier = i - lead
      spot = Spot { x: xs[earlier], y: ys[earlier], z: zs[earlier] }
      if ids[earlier] == missing or points.spot(ids[earlier]) != spot {
        ids[earlier] = @find(points, cells, spot)
      }
    }
  }
}

// Returns the index of the entry that has this position, or else of the free one where it would go.
inline fn probe(table: [u32], id_mask: u32, points: Cloud, spot: Spot) -> Int {
  hashed = hash_of(spot)
  tag = hashed <<% id_mask.count_ones()
  var at = home(hashed, table.size)
  while table[at] != 0 {
    if table[at] & ~id_mask == tag and points.spot((table[at] & id_mask) - 1) == spot { break }
    at = if at + 1 == table.size { 0 } else { at + 1 }
  }

  at
}

inline fn home(hashed: u32, size: Int) -> Int { Int((u64(hashed) * u64(size)) >> 32) }

inline fn hash_of(spot: Spot) -> u32 {
  folded = u32.wrap(spot.x) *% 0x9e37_79b1
    +% u32.wrap(spot.y) *% 0x85eb_ca77
    +% u32.wrap(spot.z) *% 0xc2b2_ae3d
  (folded ^ (folded >> 15)) *% 0x2c1b_3c6d
}

simd fn hash_all(xs: [i32], ys: [i32], zs: [i32], edit hashes: [u32]) {
  require xs.size == hashes.size, ys.size == hashes.size, zs.size == hashes.size

  simd512.enable()

  for i in 0..hashes.size { hashes[i] = hash_of(Spot { x: xs[i], y: ys[i], z: zs[i] }) }
}
