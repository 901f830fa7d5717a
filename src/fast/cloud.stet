// A scan's points, renumbered by the grid and cut into tiles that fit in a core's cache. A point's
// new number is its id, whose high bits are its tile.
import parallel
import ../buckets { Order, bucket, having }
import ../mesh { Face, Point }
import ./audit
import ./batches { Triples, points_of }
import ./grid { Grid }

part proofs/cloud

pub const max_tile_bits = 14
pub const max_tile_size = 1 << max_tile_bits

// Tests use small tiles, so that a small mesh has many.
pub type TileBits = Int where 0 <= it <= max_tile_bits

// A point in half the space.
pub data Spot { x: i32, y: i32, z: i32 }

// Every tile but the last is full.
pub data Cloud { bits: TileBits, tiles: List<List<Spot>> }

// Which ids each cell of the grid has.
pub data Cells { grid: Grid, starts: List<u32> }

// Each share of the points takes a table of the cells, so there's no more than one for each core.
const shares = 4

// A point, and a number that goes with it.
pub data Placed { spot: Spot, tag: u32 }

// One portion of a file's points, sorted by a key.
pub data Sorted { items: List<Placed>, starts: List<u32> }

// Whether it has each of these points, with its tag.
pub spec fn Sorted.has_all(self, read: [Point], tags: [u32]) -> Bool {
  tags.size == read.size and every i, point in read {
    any item in @items { item.tag == tags[i] and item.spot.point() == point }
  }
}

// Whether each portion has its points, tagged with their ids.
pub spec fn are_tagged(sorted: [Sorted], portions: [Triples], ids: [u32]) -> Bool {
  sorted.size == portions.size
    and ids.size == points_of(portions).size
    and every k, portion in portions {
      sorted[k].has_all(portion.points(), ids_of(portions, k, ids))
    }
}

// One portion's share of a file's ids.
pub spec fn ids_of(portions: [Triples], k: Int, ids: [u32]) -> [u32] {
  require 0 <= k < portions.size

  (start, end) = (points_of(portions[..k]).size, points_of(portions[..k + 1]).size)
  if start <= end <= ids.size { ids[start..end] } else { [] }
}

// A cell with more points than this isn't searched.
const crowded_cell = 2048

pub const blank = Spot { x: 0, y: 0, z: 0 }

pub inline fn Spot.point(self) -> Point { Point { x: @x, y: @y, z: @z } }

pub fn Spot.of(point: Point) -> Spot? {
  Spot { x: try i32.of(point.x), y: try i32.of(point.y), z: try i32.of(point.z) }
}

pub inline fn Cloud.tile_of(self, id: u32) -> Int { Int(id) >> @bits }

pub inline fn Cloud.index_of(self, id: u32) -> Int { Int(id) & ((1 << @bits) - 1) }

pub inline fn Cloud.spot(self, id: u32) -> Spot { @tiles[@tile_of(id)][@index_of(id)] }

// Where the point that has an id is, if there is one.
pub spec fn Cloud.place(self, id: u32) -> Point? {
  (try (try @tiles.get(@tile_of(id))).get(@index_of(id))).point()
}

pub spec fn Cloud.count(self) -> Int {
  if @tiles.last() is some(last) { ((@tiles.size - 1) << @bits) + last.size } else { 0 }
}

// The points, by their ids.
pub spec fn Cloud.all_points(self) -> [Point] {
  range_list(0, @count()).map(id => {
    if @tiles.get(id >> @bits)?.get(id & ((1 << @bits) - 1)) is some(spot) {
      spot.point()
    } else {
      mesh.origin
    }
  })
}

pub spec fn Cloud.is_regular(self) -> Bool {
  @tiles.size > 0 and @count() <= 1 << 31 and every index, spots in @tiles {
    spots.size == 1 << @bits or (index == @tiles.size - 1 and spots.size < 1 << @bits)
  }
}

pub fn Cloud.check_regular(self) -> Bool {
  claim if result { @is_regular() }

  @size() <= 1 << 31
    and @tiles[..@tiles.size - 1].all(spots => spots.size == 1 << @bits)
    and @tiles[@tiles.size - 1].size <= 1 << @bits
}

// Each id is that of one point of one tile.
pub proof fn id_is_point(points: Cloud, id: Int) {
  require points.is_regular(), 0 <= id < points.count()

  spec (tile, point) = (id >> points.bits, id & ((1 << points.bits) - 1))
  claim 0 <= tile < points.tiles.size
    and 0 <= point < points.tiles[tile].size
    and id == (tile << points.bits) + point
    and points.all_points()[id] == points.tiles[tile][point].point()
}

pub proof fn point_has_id(points: Cloud, tile: Int, point: Int) {
  require points.is_regular(), 0 <= tile < points.tiles.size, 0 <= point < points.tiles[tile].size

  spec id = (tile << points.bits) + point
  claim 0 <= id < points.count()
    and id >> points.bits == tile
    and id & ((1 << points.bits) - 1) == point
    and points.all_points()[id] == points.tiles[tile][point].point()
}

// Whether it has all of an earlier cloud's points, with the same ids.
pub spec fn Cloud.extends(self, earlier: Cloud) -> Bool {
  @bits == earlier.bits
    and @tiles.size >= earlier.tiles.size
    and every index, spots in earlier.tiles { spots.is_prefix_of(@tiles[index]) }
}

pub fn Cloud.corners(self, face: Face) -> [Point; 3] {
  [@spot(face.a).point(), @spot(face.b).point(), @spot(face.c).point()]
}

// Copies the points that have a range of ids.
pub fn Cloud.range(self, start: u32, end: u32) -> List<Spot> {
  var spots = List<Spot>(), id = start
  spots.reserve_exact(end - start)
  while id < end {
    rest = @tiles[@tile_of(id)][@index_of(id)..].first_items(end - id)
    spots.extend(rest)
    id += u32(rest.size)
  }

  spots
}

// The first id of the first cell that starts at this id or later, or else the number of ids.
pub fn Cells.first_from(self, id: Int) -> u32 {
  @starts[@starts[..@starts.size - 1].partition_point(start => start < id)]
}

// Whether it's sure that no cell has a point at this place.
pub fn Cells.is_vacant(self, points: Cloud, place: Point) -> Bool {
  spot = Spot.of(place) else return true
  cell = @grid.cell(spot.x, spot.y, spot.z)
  (start, end) = (@starts[cell], @starts[cell + 1])
  end - start <= crowded_cell and every id in start..end { points.spot(id) != spot }
}

pub fn Cloud.size(self) -> Size { ((@tiles.size - 1) << @bits) + @tiles[@tiles.size - 1].size }

// Adds a point that's in no cell, and returns its id.
pub fn Cloud.push(edit self, spot: Spot) -> u32 {
  claim @extends(old self)

  id = u32(@size())
  if @index_of(id) == 0 { @tiles.push([]) }
  @tiles[@tile_of(id)].push(spot)
  id
}

// Also returns each point's id, in the file's order.
pub fn Cloud.new(take portions: List<Triples>, bits: TileBits) -> (Cloud, List<u32>, Cells) {
  spec read = points_of(old portions)
  claim audit.are_faithful(result.1, read, result.0, mesh.origin)

  firsts = batches.first_indexes(portions)
  count = firsts[portions.size]
  grid = Grid.new(portions, count, 1 << bits)
  (ids, starts) = number_points(portions, firsts, grid)

  tile_count = count.ceil_div(1 << bits)
  var sorted = List.filled(portions.size, Sorted { items: [], starts: [] })
  parallel.each_index(portions.size, k => {
    invariant sorted.size == portions.size and every i, portion in old portions {
      if i < k {
        sorted[i].is_by_tile(read, ids, firsts[i], firsts[i + 1], bits, tile_count)
      } else {
        portions[i] == portion
      }
    }

    own = ids[firsts[k]..firsts[k + 1]]
    sorted[k] =
      Sorted.new(replace(edit portions[k], Triples {}), own, own.map(id => id >> bits), tile_count)
    proof portion_is_by_tile(sorted[k], old portions, k, ids, bits, tile_count)
  })

  (taken, tiles) = parallel.both_complete(
    () => audit.taken_once(ids, count),
    () => parallel.filled_by(
      tile_count,
      tile => fill_tile(sorted, tile, min(1 << bits, count - (tile << bits)), bits),
    ),
  )

  if taken is none { panic("two points have one id") }
  proof tiles_have_all(Cloud { bits, tiles }, sorted, firsts, read, ids)
  (Cloud { bits, tiles }, ids, Cells { grid, starts })
}

fn fill_tile(sorted: [Sorted], tile: Int, size: Size, bits: TileBits) -> List<Spot> {
  spec items = all_under(sorted, tile)
  claim if have_own_places(items, bits) { are_in_place(items, result, bits) }

  var spots = List.filled(size, blank)
  for k, portion in sorted {
    invariant if have_own_places(items, bits) {
      are_in_place(all_under(sorted[..k], tile), spots, bits)
    }

    if sorted.get(k + 2) is some(later) { later.prefetch(tile) }
    own = portion.under(tile)
    spec earlier = all_under(sorted[..k], tile)
    prove items == (earlier + own) + all_under(sorted[k + 1..], tile)

    for i, item in own {
      invariant if have_own_places(items, bits) {
        are_in_place(items[..earlier.size + i], spots, bits)
      }

      spots[place_of(item, bits)] = item.spot
    }
  }

  spots
}

inline fn place_of(item: Placed, bits: TileBits) -> Int { Int(item.tag) & ((1 << bits) - 1) }

// Returns each point's id, and each cell's first id. `firsts` has the index of each portion's first
// point.
fn number_points(portions: [Triples], firsts: [Int], grid: Grid) -> (List<u32>, List<u32>) {
  claim result.0.size == firsts[portions.size]

  first_portions = List.filled_by(shares + 1, share => portions.size * share / shares)
  bounds = first_portions.map(portion => firsts[portion])

  // Until the second pass, this has each point's cell.
  var ids = List.filled(firsts[portions.size], u32(0))
  var counts = parallel.map_parts(edit ids, bounds, (share, edit own) => {
    var in_cell = List.filled(grid.cell_count(), u32(0))
    for portion in first_portions[share]..first_portions[share + 1] {
      edit cells = own[firsts[portion] - bounds[share]..firsts[portion + 1] - bounds[share]]
      grid.find_cells(portions[portion], edit cells)
      for cell in cells { in_cell[cell] += 1 }
    }

    in_cell
  })

  var starts = List.filled(grid.cell_count() + 1, u32(0))
  for in_cell in counts { add_to(edit starts[1..], in_cell) }
  var total: u32 = 0
  for edit start in starts {
    total += start
    start = total
  }

  parallel.parts(edit ids, bounds, (share, edit own) => {
    var next = copy starts[..grid.cell_count()]
    for earlier in counts[..share] { add_to(edit next, earlier) }
    for edit id in own {
      edit free = next[id]
      id = free
      free += 1
    }
  })

  (ids, starts)
}

simd fn add_to(edit totals: [u32], counts: [u32]) {
  require totals.size == counts.size

  for i, count in counts { totals[i] += count }
}

pub fn Sorted.new(portion: Triples, tags: [u32], keys: [u32], key_count: Size) -> Sorted {
  require tags.size == portion.size(), keys.size == portion.size()
  claim result.has_all(portion.points(), tags) and result.items.size == portion.size()
  claim result.is_by_key(portion.points(), tags, keys, key_count)

  (xs, ys, zs) =
    (portion.first[..keys.size], portion.second[..keys.size], portion.third[..keys.size])
  Order { indexes, starts } = take buckets.sort(keys, key_count)
  items = indexes.map(i => Placed { spot: Spot { x: xs[i], y: ys[i], z: zs[i] }, tag: tags[i] })
  proof is_sorted_by_key(Sorted { items, starts }, indexes, portion.points(), tags, keys, key_count)
  Sorted { items, starts }
}

// Replaces each tag, which was an index in the file's order, with the id at that index.
pub fn Sorted.look_up(edit self, ids: [u32]) {
  claim @items.size == old @items.size and every at, item in old @items {
    @items[at].spot == item.spot and ids.get(item.tag) == @items[at].tag
  }

  for at in 0..ids.size by 16 { ids.prefetch(at) }
  for edit item in @items { item.tag = ids[item.tag] }
}

pub inline fn Sorted.under(self, key: Int) -> [Placed] { buckets.of(@items, @starts, key) }

pub inline fn Sorted.prefetch(self, key: Int) {
  for at in @starts[key]..@starts[key + 1] by 4 { @items.prefetch(at) }
}
