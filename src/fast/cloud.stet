// A scan's points, renumbered by the grid and cut into tiles that fit in a core's cache. A point's
// new number is its id, whose high bits are its tile.
import parallel
import ../mesh { Face, Point }
import ./batches { Triples }
import ./buckets { Order }
import ./grid { Grid }

pub const max_tile_bits = 14
pub const max_tile_size = 1 << max_tile_bits

// Tests use small tiles, so that a small mesh has many.
pub type TileBits = Int where 0 <= it <= max_tile_bits

// A point in half the space.
pub data Spot { x: i32, y: i32, z: i32 }

// Every tile but the last is full.
pub data Cloud { bits: TileBits, tiles: List<List<Spot>> }

// Which ids each cell of the grid has.
pub data Cells { grid: Grid, starts: List<u32> }

// Each share of the points takes a table of the cells, so there's no more than one for each core.
const shares = 4

// How many batches are sorted before their points are put in the tiles.
const wave_size = 64

pub data Placed { spot: Spot, index: u32 }

// Some points, sorted by a key.
pub data Sorted { items: List<Placed>, starts: List<u32> }

// A cell with more points than this isn't searched.
const crowded_cell = 2048

pub const blank = Spot { x: 0, y: 0, z: 0 }

pub inline fn Spot.point(self) -> Point { Point { x: @x, y: @y, z: @z } }

pub fn Spot.of(point: Point) -> Spot? {
  Spot { x: try i32.of(point.x), y: try i32.of(point.y), z: try i32.of(point.z) }
}

pub inline fn Cloud.tile_of(self, id: u32) -> Int { Int(id) >> @bits }

pub inline fn Cloud.index_of(self, id: u32) -> Int { Int(id) & ((1 << @bits) - 1) }

pub inline fn Cloud.spot(self, id: u32) -> Spot { @tiles[@tile_of(id)][@index_of(id)] }

pub fn Cloud.corners(self, face: Face) -> [Point; 3] {
  [@spot(face.a).point(), @spot(face.b).point(), @spot(face.c).point()]
}

// Copies the points that have a range of ids.
pub fn Cloud.range(self, start: u32, end: u32) -> List<Spot> {
  var spots = List<Spot>(), id = start
  spots.reserve_exact(end - start)
  while id < end {
    rest = @tiles[@tile_of(id)][@index_of(id)..].first_items(end - id)
    spots.extend(rest)
    id += u32(rest.size)
  }

  spots
}

// The first id of the first cell that starts at this id or later, or else the number of ids.
pub fn Cells.first_from(self, id: Int) -> u32 {
  @starts[@starts[..@starts.size - 1].partition_point(start => start < id)]
}

// Whether it's sure that no cell has a point at this place.
pub fn Cells.is_vacant(self, points: Cloud, place: Point) -> Bool {
  spot = Spot.of(place) else return true
  cell = @grid.cell(spot.x, spot.y, spot.z)
  (start, end) = (@starts[cell], @starts[cell + 1])
  end - start <= crowded_cell and every id in start..end { points.spot(id) != spot }
}

pub fn Cloud.size(self) -> Size { ((@tiles.size - 1) << @bits) + @tiles[@tiles.size - 1].size }

// Adds a point that's in no cell, and returns its id.
pub fn Cloud.push(edit self, spot: Spot) -> u32 {
  id = u32(@size())
  if @index_of(id) == 0 { @tiles.push([]) }
  @tiles[@tile_of(id)].push(spot)
  id
}

// Also returns each point's id, in the file's order.
pub fn Cloud.new(take parts: List<Triples>, bits: TileBits) -> (Cloud, List<u32>, Cells) {
  firsts = batches.first_indexes(parts)
  count = firsts[parts.size]
  grid = Grid.new(parts, count, 1 << bits)
  (ids, starts) = number_points(parts, firsts, grid)

  var tiles = List<List<Spot>>.filled(count.ceil_div(1 << bits), [])
  while not parts.is_empty() {
    first_part = max(parts.size - wave_size, 0)
    wave = parts.split_off(first_part)
    sorted = parallel.filled_by(wave.size, k => {
      own = ids[firsts[first_part + k]..firsts[first_part + k + 1]]
      Sorted.new(wave[k], own.map(id => id >> bits), tiles.size, i => own[i] & u32((1 << bits) - 1))
    })

    tiles.parallel_each((tile, edit spots) => {
      spots.grow_to(min(1 << bits, count - (tile << bits)), blank)
      for at in 0..spots.size by 5 { spots.prefetch(at) }
      for k, part in sorted {
        if sorted.get(k + 2) is some(later) { later.prefetch(tile) }
        for item in part.under(tile) { spots[item.index] = item.spot }
      }
    })
  }

  (Cloud { bits, tiles }, ids, Cells { grid, starts })
}

// Returns each point's id, and each cell's first id. `firsts` has the index of each part's first
// point.
fn number_points(parts: [Triples], firsts: [Int], grid: Grid) -> (List<u32>, List<u32>) {
  first_parts = List.filled_by(shares + 1, share => parts.size * share / shares)
  bounds = first_parts.map(part => firsts[part])

  // Until the second pass, this has each point's cell.
  var ids = List.filled(firsts[parts.size], u32(0))
  var counts = parallel.map_parts(edit ids, bounds, (share, edit own) => {
    var in_cell = List.filled(grid.cell_count(), u32(0))
    for part in first_parts[share]..first_parts[share + 1] {
      edit cells = own[firsts[part] - bounds[share]..firsts[part + 1] - bounds[share]]
      grid.find_cells(parts[part], edit cells)
      for cell in cells { in_cell[cell] += 1 }
    }

    in_cell
  })

  var starts = List.filled(grid.cell_count() + 1, u32(0))
  for in_cell in counts { add_to(edit starts[1..], in_cell) }
  var total: u32 = 0
  for edit start in starts {
    total += start
    start = total
  }

  parallel.parts(edit ids, bounds, (share, edit own) => {
    var next = copy starts[..grid.cell_count()]
    for earlier in counts[..share] { add_to(edit next, earlier) }
    for edit id in own {
      edit free = next[id]
      id = free
      free += 1
    }
  })

  (ids, starts)
}

simd fn add_to(edit totals: [u32], counts: [u32]) {
  require totals.size == counts.size

  for i, count in counts { totals[i] += count }
}

pub inline fn Sorted.new(
  part: Triples,
  keys: [u32],
  key_count: Size,
  index: fn(u32) -> u32,
) -> Sorted {
  (xs, ys, zs) = (part.first[..keys.size], part.second[..keys.size], part.third[..keys.size])
  Order { indexes, starts } = take buckets.sort(keys, key_count)
  items = indexes.map(i => Placed { spot: Spot { x: xs[i], y: ys[i], z: zs[i] }, index: index(i) })
  Sorted { items, starts }
}

pub inline fn Sorted.under(self, key: Int) -> [Placed] { buckets.of(@items, @starts, key) }

pub inline fn Sorted.prefetch(self, key: Int) {
  for at in @starts[key]..@starts[key + 1] by 4 { @items.prefetch(at) }
}
