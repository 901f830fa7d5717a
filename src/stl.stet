// Reads a mesh from an STL file. It has every corner's place written out, which makes it large, so
// it's read in batches on all cores and never held whole.
import cores
import ./fast/source { Source }
import ./mesh { Face, Mesh, Point }
import ./number
import ./refusal { Refusal, max_items }
import ./weld

// A binary file has 80 bytes of anything, a count and the triangles. Each of those has a normal,
// three corners and two spare bytes.
const count_offset = 80
pub const header_size = 84
pub const triangle_size = 50
const vector_size = 12

// The size that a file which begins like this has, if it's a binary STL.
pub fn declared_size(opening: [u8]) -> Int? {
  header_size + triangle_size * Int(try opening.le32(count_offset))
}

// Takes a file that has its `declared_size`.
pub fn read_binary(file: Source, faces_per_batch: Size = 10_000) -> Mesh {
  count = (file.size() - header_size) / triangle_size
  if count > max_items { fail Refusal.too_many_items }

  var room = List<Point>()
  room.reserve_exact(3 * count)
  mesh_of(
    cores.fold(
      List.filled_by(count.ceil_div(faces_per_batch), k => k * faces_per_batch),
      :in_order,
      room,
      first => binary_corners(file, first, min(faces_per_batch, count - first)),
      (edit corners, take more) => corners.extend(more),
    )
  )
}

fn binary_corners(file: Source, first: Size, count: Size) -> List<Point> {
  bytes = file.part(header_size + triangle_size * first, triangle_size * count)
  var corners = List<Point>()
  corners.reserve_exact(3 * count)
  for face in 0..count {
    for corner in 1..=3 {
      at = triangle_size * face + vector_size * corner
      corners.push(Point {
        x: float_at(bytes, at),
        y: float_at(bytes, at + 4),
        z: float_at(bytes, at + 8),
      }) catch e {
        fail Refusal.bad_record("face", first + face + 1, e)
      }
    }
  }

  corners
}

inline fn float_at(bytes: [u8], at: Size) -> Int {
  number.binary_coordinate(F64(F32.from_bits(bytes.load_le32(at))))
}

// Takes three corners for each face.
fn mesh_of(take corners: List<Point>) -> Mesh {
  if corners.is_empty() { fail Refusal.no_faces }
  faces = List.filled_by(corners.size / 3, i => {
    Face { a: u32(3 * i), b: u32(3 * i + 1), c: u32(3 * i + 2) }
  })

  whole = weld.welded(Mesh { points: corners, faces })
  if whole.points.size > max_items { fail Refusal.too_many_items }
  whole
}
