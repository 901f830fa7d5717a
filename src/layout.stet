// Orders a piece's points and faces so that those that are near in space are near in memory. In a
// shuffled file nearly every corner is a cache miss, and each round of refinement would pay for
// them again. No sum depends on the numbering, so this affects only the speed.
import parallel
import ./buckets
import ./mesh { Bounds, Face, Point }

const bits_per_axis = 16

// Faces are sorted only by which block of this many points they start in, which takes one pass.
const block_size = 1024

// Sorts the indexes of some points along a Z-order curve.
pub fn sort_points(edit indexes: [u32], points: [Point]) {
  require indexes.size > 0
  claim is_permutation(indexes, old indexes)

  var bounds = Bounds.around([points[indexes[0]]])
  for index in indexes { bounds = bounds.including(points[index]) }
  extent = bounds.high.minus(bounds.low)
  spare_bits = max(u64(extent.x | extent.y | extent.z).bit_width() - bits_per_axis, 0)
  var order = parallel.map(indexes, index => {
    at = points[index].minus(bounds.low)
    (z_order(at.x >> spare_bits, at.y >> spare_bits, at.z >> spare_bits), index)
  })

  prove order.map(item => item.1) == indexes
  parallel.sort_by_int(edit order, ((key, _)) => key)
  indexes.copy_from(order.map(item => item.1))
}

// Sorts the indexes of a piece's faces by where their first corners now are in that piece.
pub fn sort_faces(edit indexes: [u32], faces: [Face], new_index: [u32], point_count: Size) {
  claim is_permutation(indexes, old indexes)

  blocks = parallel.map(indexes, index => new_index[faces[index].a] / block_size)
  order = buckets.sort(blocks, point_count.ceil_div(block_size))
  proof buckets.keeps_all(indexes, order.indexes)
  indexes.copy_from(parallel.map(order.indexes, at => indexes[at]))
}

fn z_order(x: Int, y: Int, z: Int) -> Int {
  Int(spread(u16(x)) | (spread(u16(y)) << 1) | (spread(u16(z)) << 2))
}

// Moves bit n to bit 3n.
fn spread(value: u16) -> u64 {
  var bits = u64(value)
  bits = (bits | (bits << 16)) & 0x0000_ff00_00ff
  bits = (bits | (bits << 8)) & 0x00f0_0f00_f00f
  bits = (bits | (bits << 4)) & 0x0c30_c30c_30c3
  (bits | (bits << 2)) & 0x2492_4924_9249
}
