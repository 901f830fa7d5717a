// The terms in which the fast code's claims are stated. None of this is built.
import ../mesh { Face, Point }
import ../terms { by_ids }
import ./cloud { TileBits }
import ./tiles { Inner, Numbered, Tile }

// How often a face is among those that are filed under one tile.
pub spec fn copies_under(faces: [Face], tile: Int, bits: TileBits, face: Face) -> Int {
  if face.a >> bits == tile { faces.count_of(face) } else { 0 }
}

// How often a face is among the inner faces of a tile.
pub spec fn inner_copies(faces: [Inner], tile: Int, bits: TileBits, face: Face) -> Int {
  faces.count(inner => is_face(inner, tile, bits, face))
}

pub spec fn is_face(inner: Inner, tile: Int, bits: TileBits, face: Face) -> Bool {
  first = tile << bits
  face.a == first + inner.a / 2 and face.b == first + inner.b / 2 and face.c == first + inner.c / 2
}

pub spec fn copies(items: [Numbered], face: Face) -> Int { items.count(item => item.face == face) }

// How often a tiled scan has a face.
pub spec fn filed_copies(filed: [Tile], bits: TileBits, face: Face) -> Int {
  if filed.get(face.a >> bits) is some(tile) { tile.copies(face.a >> bits, bits, face) } else { 0 }
}

// Whether a scan's faces are those of some tiles and some more, each as often as the scan has it.
pub spec fn is_made_of(faces: [Face], filed: [Tile], more: [Numbered], bits: TileBits) -> Bool {
  every face: Face {
    faces.count_of(face) == filed_copies(filed, bits, face) + copies(more, face)
  }
}

// Whether each of some faces belongs under one of the tiles.
pub spec fn have_tiles(faces: [Face], tile_count: Int, bits: TileBits) -> Bool {
  every face in faces { face.a >> bits < tile_count }
}

pub spec fn id_in(tile: Int, point: Int, bits: TileBits) -> Int { (tile << bits) + point }

pub proof fn id_splits(tile: Int, point: Int, bits: TileBits) {
  require 0 <= tile, 0 <= point < 1 << bits

  spec id = id_in(tile, point, bits)
  claim id >= 0 and id >> bits == tile and id & ((1 << bits) - 1) == point
}

// An inner face of a tile, by ids.
pub spec fn placed(inner: Inner, tile: Int, bits: TileBits) -> Face {
  Face {
    a: u32(id_in(tile, inner.a / 2, bits).floor_mod(1 << 32)),
    b: u32(id_in(tile, inner.b / 2, bits).floor_mod(1 << 32)),
    c: u32(id_in(tile, inner.c / 2, bits).floor_mod(1 << 32)),
  }
}

// The inner faces of the first tiles.
pub spec fn inner_faces(filed: [Tile], bits: TileBits, end: Int) -> [Face] {
  require end <= filed.size
  decreases end

  if end <= 0 { return [] }
  inner_faces(filed, bits, end - 1)
    + filed[end - 1].faces.map(inner => placed(inner, end - 1, bits))
}

pub spec fn faces_of(items: [Numbered]) -> [Face] { items.map(item => item.face) }

pub spec fn crossing_faces(filed: [Tile]) -> [Face] {
  filed.flat_map(tile => faces_of(tile.crossing))
}

pub proof fn inner_are_placed(filed: [Tile], bits: TileBits, end: Int) {
  require 0 <= end <= filed.size
  decreases end
  claim every tile in 0..end {
    every inner in filed[tile].faces {
      inner_faces(filed, bits, end).has(placed(inner, tile, bits))
    }
  }

  claim every face in inner_faces(filed, bits, end) {
    any tile in 0..end {
      any inner in filed[tile].faces { placed(inner, tile, bits) == face }
    }
  }

  if end > 0 { inner_are_placed(filed, bits, end - 1) }
}

// A scan's points and faces as its file has them, and an id for each point.
pub spec data Reading { points: List<Point>, faces: List<Face>, ids: List<u32> }

pub spec fn Reading.faces_by_id(self) -> [Face] { by_ids(@faces, @ids) }
