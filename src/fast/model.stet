// The terms in which the fast code's claims are stated. None of this is built.
import ../mesh { Face }
import ./cloud { TileBits }
import ./tiles { Inner, Numbered }

// A file's face, by the ids of its corners. `ids` has one for each of the file's points.
pub spec fn with_ids(face: Face, ids: [u32]) -> Face {
  Face { a: ids.get(face.a) else 0, b: ids.get(face.b) else 0, c: ids.get(face.c) else 0 }
}

pub spec fn is_within(face: Face, point_count: Int) -> Bool {
  face.a < point_count and face.b < point_count and face.c < point_count
}

// A file's faces as the fast code keeps them: by ids, and each started at its lowest corner.
pub spec fn by_ids(faces: [Face], ids: [u32]) -> [Face] {
  faces.map(face => spelled(with_ids(face, ids)))
}

pub spec fn spelled(face: Face) -> Face { tiles.lowest_first(face.a, face.b, face.c) }

// How often a face is among those that are filed under one tile.
pub spec fn copies_under(faces: [Face], tile: Int, bits: TileBits, face: Face) -> Int {
  if face.a >> bits == tile { faces.count_of(face) } else { 0 }
}

// How often a face is among the inner faces of a tile.
pub spec fn inner_copies(faces: [Inner], tile: Int, bits: TileBits, face: Face) -> Int {
  faces.count(inner => is_face(inner, tile, bits, face))
}

pub spec fn is_face(inner: Inner, tile: Int, bits: TileBits, face: Face) -> Bool {
  first = tile << bits
  face.a == first + inner.a / 2 and face.b == first + inner.b / 2 and face.c == first + inner.c / 2
}

pub spec fn copies(items: [Numbered], face: Face) -> Int { items.count(item => item.face == face) }

pub spec fn are_within(faces: [Face], point_count: Int) -> Bool {
  every face in faces { is_within(face, point_count) }
}
