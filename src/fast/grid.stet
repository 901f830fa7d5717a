// Divides space into columns along x, and each column into thin slanted slabs, its cells. Numbering
// points by their cells sweeps along one strip of a surface after another, so that a face's corners
// have numbers that are close. No answer depends on the grid, so it affects only the speed.
import cpu/simd512
import ./batches { Triples }

const sample_size = 1024

// The stretch of an axis that the grid covers. A point outside it counts as being at its end.
type Span { low: i32, high: i32 }

type Bits = Int where 0 <= it < 40

// The bits are the logarithms of a column's width, and of twice a slab's thickness.
pub type Grid { x: Span, y: Span, z: Span, column_bits: Bits, slab_bits: Bits }

// A column is about as wide as a square patch of `patch_size` points, and a slab as thick as an
// edge.
pub fn Grid.new(portions: [Triples], point_count: Size, patch_size: Size) -> Grid {
  require point_count > 0

  var xs = List<i32>(), ys = List<i32>(), zs = List<i32>()
  for portion in portions {
    for i in 0..portion.size() by point_count.ceil_div(sample_size) {
      xs.push(portion.first[i])
      ys.push(portion.second[i])
      zs.push(portion.third[i])
    }
  }

  (x, y, z) = (bulk(xs), bulk(ys), bulk(zs))
  (dx, dy, dz) = (F64(x.size()), F64(y.size()), F64(z.size()))
  edge = ((dx * dy + dy * dz + dz * dx) / F64(point_count)).sqrt()
  var grid = Grid {
    x: x.widened(),
    y: y.widened(),
    z: z.widened(),
    column_bits: nearest_bits(edge * F64(patch_size).sqrt()),
    slab_bits: nearest_bits(2.0 * edge),
  }

  while F64(grid.columns(grid.y)) * F64(grid.columns(grid.z)) * F64(grid.slabs())
      > F64(point_count / 4 + 16) {
    grid.column_bits = min(grid.column_bits + 1, 32)
    grid.slab_bits += 1
  }

  grid
}

pub fn Grid.cell_count(self) -> Size { @columns(@y) * @columns(@z) * @slabs() }

pub inline fn Grid.cell(self, x: i32, y: i32, z: i32) -> u32 {
  (along, across, up) = (@x.offset(x), @y.offset(y), @z.offset(z))

  // The slant keeps a flat surface that lies across the column from being all in one slab.
  in_column = (u64(1) << @column_bits) - 1
  slab = (2 * along + (across & in_column) + (up & in_column)) >> @slab_bits
  column =
    u32.wrap(up >> @column_bits) *% u32.wrap(@columns(@y)) +% u32.wrap(across >> @column_bits)
  column *% u32.wrap(@slabs()) +% u32.wrap(slab)
}

pub simd fn Grid.find_cells(self, points: Triples, edit cells: [u32]) {
  simd512.enable()

  grid = self
  (xs, ys, zs) =
    (points.first[..cells.size], points.second[..cells.size], points.third[..cells.size])
  for i in 0..cells.size { cells[i] = grid.cell(xs[i], ys[i], zs[i]) }
}

inline fn Grid.columns(self, span: Span) -> Int { (span.size() >> @column_bits) + 1 }

inline fn Grid.slabs(self) -> Int { ((2 * @x.size() + (2 << @column_bits)) >> @slab_bits) + 1 }

// Leaves out the furthest few, so that stray points don't stretch the grid.
fn bulk(take sample: List<i32>) -> Span {
  sample.sort()
  Span { low: sample[sample.size / 50], high: sample[sample.size - 1 - sample.size / 50] }
}

inline fn Span.size(self) -> Int { Int(@high) - @low }

fn Span.widened(self) -> Span {
  Span {
    low: i32(max(Int(@low) - @size() / 8, i32.min_value())),
    high: i32(min(Int(@high) + @size() / 8, i32.max_value())),
  }
}

inline fn Span.offset(self, coordinate: i32) -> u64 {
  u64(u32.wrap(min(max(coordinate, @low), @high) -% @low))
}

fn nearest_bits(length: F64) -> Bits { length.log2().round().to_int_clamped(0, 32) }
