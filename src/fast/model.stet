// The terms in which the fast code's claims are stated. None of this is built.
import ../mesh { Face, Point }
import ./cloud { TileBits }
import ./tiles { Inner, Numbered, Tile }

// A file's face, by the ids of its corners. `ids` has one for each of the file's points.
pub spec fn with_ids(face: Face, ids: [u32]) -> Face {
  Face { a: ids.get(face.a) else 0, b: ids.get(face.b) else 0, c: ids.get(face.c) else 0 }
}

pub spec fn is_within(face: Face, point_count: Int) -> Bool {
  face.a < point_count and face.b < point_count and face.c < point_count
}

// A file's faces as the fast code keeps them: by ids, and each started at its lowest corner.
pub spec fn by_ids(faces: [Face], ids: [u32]) -> [Face] {
  faces.map(face => spelled(with_ids(face, ids)))
}

pub spec fn spelled(face: Face) -> Face { tiles.lowest_first(face.a, face.b, face.c) }

// How often a face is among those that are filed under one tile.
pub spec fn copies_under(faces: [Face], tile: Int, bits: TileBits, face: Face) -> Int {
  if face.a >> bits == tile { faces.count_of(face) } else { 0 }
}

// How often a face is among the inner faces of a tile.
pub spec fn inner_copies(faces: [Inner], tile: Int, bits: TileBits, face: Face) -> Int {
  faces.count(inner => is_face(inner, tile, bits, face))
}

pub spec fn is_face(inner: Inner, tile: Int, bits: TileBits, face: Face) -> Bool {
  first = tile << bits
  face.a == first + inner.a / 2 and face.b == first + inner.b / 2 and face.c == first + inner.c / 2
}

pub spec fn copies(items: [Numbered], face: Face) -> Int { items.count(item => item.face == face) }

pub spec fn are_within(faces: [Face], point_count: Int) -> Bool {
  every face in faces { is_within(face, point_count) }
}

// How often a tiled scan has a face.
pub spec fn filed_copies(filed: [Tile], bits: TileBits, face: Face) -> Int {
  if filed.get(face.a >> bits) is some(tile) { tile.copies(face.a >> bits, bits, face) } else { 0 }
}

// Whether a scan's faces are those of some tiles and some more, each as often as the scan has it.
pub spec fn is_made_of(faces: [Face], filed: [Tile], more: [Numbered], bits: TileBits) -> Bool {
  every face: Face {
    faces.count_of(face) == filed_copies(filed, bits, face) + copies(more, face)
  }
}

// Whether each of some faces belongs under one of the tiles.
pub spec fn have_tiles(faces: [Face], tile_count: Int, bits: TileBits) -> Bool {
  every face in faces { face.a >> bits < tile_count }
}

pub spec fn are_distinct(ids: [u32]) -> Bool {
  every j in 0..ids.size {
    every i in 0..j { ids[i] != ids[j] }
  }
}

// A scan's points and faces as its file has them, and an id for each point.
pub spec data Reading { points: List<Point>, faces: List<Face>, ids: List<u32> }

pub spec fn Reading.faces_by_id(self) -> [Face] { by_ids(@faces, @ids) }
