// Renumbers a mesh so that points and faces that are near in space are near in memory. In a
// shuffled file nearly every corner is a cache miss, and each round of refinement would pay for
// them again. No sum depends on the numbering, so this affects only the speed.
import parallel
import ./mesh { Bounds, Face, Point }

const bits_per_axis = 16

// Faces are sorted only by which block of this many points they start in, which takes fewer passes.
const block_size = 1024

// Each face takes its number along with it.
pub fn arrange(edit points: [Point], edit faces: [Face], edit face_numbers: [u32]) {
  require points.size > 0, face_numbers.size == faces.size

  new_index = sort_points(edit points)
  var numbered =
    parallel.filled_by(faces.size, i => (faces[i].renumbered(new_index), face_numbers[i]))
  parallel.sort_by_int(edit numbered, ((face, _)) => Int(face.a) / block_size)
  for i, (face, number) in numbered { (faces[i], face_numbers[i]) = (face, number) }
}

// Sorts the points along a Z-order curve, and returns where each one went.
fn sort_points(edit points: [Point]) -> List<u32> {
  bounds = Bounds.around(points)
  extent = bounds.high.minus(bounds.low)
  spare_bits = max(u64(extent.x | extent.y | extent.z).bit_width() - bits_per_axis, 0)
  var order = parallel.filled_by(points.size, i => {
    at = points[i].minus(bounds.low)
    (z_order(at.x >> spare_bits, at.y >> spare_bits, at.z >> spare_bits), u32(i))
  })

  parallel.sort_by_int(edit order, ((key, _)) => key)
  points.copy_from(parallel.map(order, ((_, index)) => points[index]))

  var new_index = List.filled(points.size, u32(0))
  for position, (_, index) in order { new_index[index] = u32(position) }
  new_index
}

fn z_order(x: Int, y: Int, z: Int) -> Int {
  Int(spread(u16(x)) | (spread(u16(y)) << 1) | (spread(u16(z)) << 2))
}

// Moves bit n to bit 3n.
fn spread(value: u16) -> u64 {
  var bits = u64(value)
  bits = (bits | (bits << 16)) & 0x0000_ff00_00ff
  bits = (bits | (bits << 8)) & 0x00f0_0f00_f00f
  bits = (bits | (bits << 4)) & 0x0c30_c30c_30c3
  (bits | (bits << 2)) & 0x2492_4924_9249
}
