// Writes the tests' meshes in other formats than OBJ.
import ./fast/source { Source }
import ./mesh { Mesh }

pub fn source_of(contents: [u8]) -> Source { Source.bytes(copy contents) }

// The normals are NaN, and the spare bytes aren't zero.
pub fn binary_stl(original: Mesh, title: Str = "") -> List<u8> {
  var bytes = title.pad_end(80).into_bytes()
  bytes.put_le32(u32(original.faces.size))
  for face in original.faces {
    for _ in 0..3 { bytes.put_le32(F32.nan().bits()) }
    for corner in face.corners() {
      place = original.points[corner]
      for along in [place.x, place.y, place.z] { bytes.put_le32(F32(along).bits()) }
    }

    bytes.put_le16(0x1234)
  }

  bytes
}
