// The evidence from which identity.stet decides whether two overlaid pieces are identical. It's
// small, so that the overlap can be freed.
import parallel
import ../mesh { Face, Mesh, Point, is_shifted }
import ../terms { are_distinct, are_within, with_ids }
import ./audit { are_faithful }
import ./cloud { Cloud }
import ./model { Reading, copies, filed_copies, is_made_of }
import ./overlap { Overlap, is_laid_out }
import ./parts { Parts, PieceTable, no_piece }
import ./tiles { Numbered, Tile }

// A scan as it was read, and the pieces that it was split into.
pub spec data Divided { read: Reading, split: Parts, pieces: PieceTable }

// Some faces as a mesh of their own, with the id that each of its points had.
pub data Excerpt { mesh: Mesh, ids: List<u32> }

pub type Twins {
  pub readonly shift: Point,
  pub readonly are_all_common: Bool,

  // For each of the first scan's pieces, the second's that has just the same faces, or `no_piece`.
  pub readonly partners: List<u32>,

  // The pieces that have no common face, such as a chip that moved on its own.
  pub readonly first_loose: Map<u32, Excerpt>,
  pub readonly second_loose: Map<u32, Excerpt>,

  pub readonly first: ProofOnly<Divided>,
  pub readonly second: ProofOnly<Divided>,
}
  claim are_aligned(@first.read, @second.read, @shift)
  claim if @are_all_common {
    is_permutation(@first.read.faces_by_id(), @second.read.faces_by_id())
  }
  claim every piece, partner in @partners {
    partner == no_piece or is_permutation(@first.faces_in(piece), @second.faces_in(partner))
  }
  claim every piece, excerpt in @first_loose { excerpt.is_piece(@first, piece) }
  claim every piece, excerpt in @second_loose { excerpt.is_piece(@second, piece) }

// Whether the ids pair off two scans' points: no id is given twice in one scan, and two points that
// share an id are the shift apart.
pub spec fn are_aligned(one: Reading, other: Reading, shift: Point) -> Bool {
  is_numbered(one) and is_numbered(other) and every i, id in one.ids {
    every j, other_id in other.ids {
      id != other_id or is_shifted(one.points[i], other.points[j], shift)
    }
  }
}

spec fn is_numbered(read: Reading) -> Bool {
  read.ids.size == read.points.size
    and are_distinct(read.ids)
    and are_within(read.faces, read.ids.size)
}

// A piece's faces, by their corners' ids.
pub spec fn Divided.faces_in(self, piece: Int) -> [Face] {
  @read.faces_by_id().filter(face => @split.piece_at(@pieces, face.a) == piece)
}

// Whether it has just one piece's faces, with their points where the file has them.
pub spec fn Excerpt.is_piece(self, scan: Divided, piece: Int) -> Bool {
  @ids.size == @mesh.points.size
    and are_distinct(@ids)
    and are_within(@mesh.faces, @ids.size)
    and is_permutation(@faces_by_id(), scan.faces_in(piece))
    and every k, id in @ids {
      every i, file_id in scan.read.ids {
        id != file_id or scan.read.points.get(i) == @mesh.points[k]
      }
    }
}

spec fn Excerpt.faces_by_id(self) -> [Face] { @mesh.faces.map(face => with_ids(face, @ids)) }

pub fn Twins.new(both: Overlap, split: Parts, first: PieceTable, second: PieceTable) -> Twins {
  proved require both.is_faithful()
  claim result.first == Divided { read: both.first, split, pieces: first }
  claim result.second == Divided { read: both.second, split, pieces: second }
  claim result.shift == both.shift

  spec one = Divided { read: both.first, split, pieces: first }
  spec other = Divided { read: both.second, split, pieces: second }
  are_all_common = both.really_lost.is_empty() and both.really_gained.is_empty()
  partners = find_partners(both, split, first, second)

  var first_loose = Map<u32, Excerpt>(), second_loose = Map<u32, Excerpt>()
  if not are_all_common {
    first_loose = find_loose(both, both.lost, mesh.origin, split, first, both.first)
    second_loose = find_loose(both, both.gained, both.shift, split, second, both.second)
  }

  Twins {
    shift: both.shift,
    are_all_common,
    partners,
    first_loose,
    second_loose,
    first: proof_only(one),
    second: proof_only(other),
  }
}

// Two pieces have the same faces if they're made of the same parts, and neither has a face that the
// other scan lacks.
fn find_partners(both: Overlap, split: Parts, first: PieceTable, second: PieceTable) -> List<u32> {
  proved require both.is_faithful()
  spec one = Divided { read: both.first, split, pieces: first }
  spec other = Divided { read: both.second, split, pieces: second }
  claim every piece, partner in result {
    partner == no_piece or is_permutation(one.faces_in(piece), other.faces_in(partner))
  }

  heirs = unchanged_in(first, second, both.really_lost, split)
  bases = unchanged_in(second, first, both.really_gained, split)
  partners = List.filled_by(heirs.size, piece => {
    heir = heirs[piece]
    if heir != no_piece and piece != no_piece and bases[heir] == piece { heir } else { no_piece }
  })

  prove every piece, partner in partners {
    if partner != no_piece { is_permutation(one.faces_in(piece), other.faces_in(partner)) }
  } by {
    prove every face: Face {
      if split.piece_at(first, face.a) == piece {
        copies(both.really_lost, face) == 0 and copies(both.really_gained, face) == 0
      }
    }
  }

  partners
}

// Returns, for each piece that has none of these faces, the other scan's piece that all of its
// parts are in, if there is one.
fn unchanged_in(own: PieceTable, other: PieceTable, faces: [Numbered], split: Parts) -> List<u32> {
  require other.of_part.size == own.of_part.size
  claim every part, piece in own.of_part {
    if piece != no_piece and result.get(piece) is some(found) {
      found == no_piece or found == other.of_part[part]
    }
  }

  claim every item in faces { result.get(split.piece_at(own, item.face.a)) == no_piece }

  var found = List.filled(own.extents.size, no_piece)
  for part, piece in own.of_part {
    if piece != no_piece { found[piece] = other.of_part[part] }
  }

  for part, piece in own.of_part {
    if piece != no_piece and found[piece] != other.of_part[part] { found[piece] = no_piece }
  }

  for item in faces { found[split.piece_of(own, item.face)] = no_piece }
  found
}

// `own` is a scan's faces that aren't common ones, and `shift` is how far it was moved back.
fn find_loose(
  both: Overlap,
  own: [Numbered],
  shift: Point,
  split: Parts,
  pieces: PieceTable,
  _read: ProofOnly<Reading>,
) -> Map<u32, Excerpt> {
  proved require is_laid_out(_read, both.points, shift, both.common, own)
  spec scan = Divided { read: _read, split, pieces }
  claim every piece, excerpt in result { excerpt.is_piece(scan, piece) }

  faces = own.map(item => item.face)
  var loose = Map<u32, Excerpt>(), is_loose = List.filled(pieces.extents.size, false)
  for piece, group in by_piece(faces, split, pieces) {
    invariant every each_piece, excerpt in loose {
      is_loose.get(each_piece) == true
        and excerpt.is_of(
          faces.filter(face => split.piece_at(pieces, face.a) == each_piece),
          both.points,
          shift,
        )
    }

    if group.size < pieces.extents[piece].face_count { continue }
    loose[piece] = Excerpt.new(group, both.points, shift)
    is_loose[piece] = true
  }

  if loose.is_empty() { return loose }
  are_clear = parallel.filled_by(both.common.size, index => {
    has_none_in(both.common[index], index, both.points.bits, split, pieces, is_loose)
  })

  if are_clear.has(false) { panic("a piece's count includes its common faces") }
  prove every index in 0..both.common.size { are_clear[index] }
  prove every face: Face { faces.count_of(face) == copies(own, face) }
  prove every piece, excerpt in loose { excerpt.is_piece(scan, piece) } by {
    prove every face: Face {
      if split.piece_at(pieces, face.a) == piece {
        filed_copies(both.common, both.points.bits, face) == 0
      }
    }

    prove every face: Face {
      excerpt.faces_by_id().count_of(face) == scan.faces_in(piece).count_of(face)
    }
  }

  loose
}

fn by_piece(faces: [Face], split: Parts, pieces: PieceTable) -> Map<u32, List<Face>> {
  claim every piece, group in result {
    group == faces.filter(face => split.piece_at(pieces, face.a) == piece)
  }

  var groups = Map<u32, List<Face>>()
  for i, next in faces {
    invariant every piece: u32 {
      (groups.get(piece) else [])
        == faces[..i].filter(face => split.piece_at(pieces, face.a) == piece)
    }

    groups.get_or_insert(split.piece_of(pieces, next), []).push(next)
  }

  groups
}

// Whether no face of a tile is in one of the chosen pieces.
fn has_none_in(
  tile: Tile,
  index: Int,
  bits: cloud.TileBits,
  split: Parts,
  pieces: PieceTable,
  is_chosen: [Bool],
) -> Bool {
  claim every face: Face {
    if result and is_chosen.get(split.piece_at(pieces, face.a)) == true {
      tile.copies(index, bits, face) == 0
    }
  }

  tile.faces.all(inner => not is_chosen[split.piece_of(pieces, inner.in_tile(index, bits))])
    and tile.crossing.all(item => not is_chosen[split.piece_of(pieces, item.face)])
}

spec fn Excerpt.is_of(self, faces: [Face], points: Cloud, shift: Point) -> Bool {
  are_faithful(@ids, @mesh.points, points, shift)
    and are_within(@mesh.faces, @ids.size)
    and @faces_by_id() == faces
}

fn Excerpt.new(faces: [Face], points: Cloud, shift: Point) -> Excerpt {
  claim result.is_of(faces, points, shift)

  var used = Set<u32>()
  for face in faces { used.extend(face.corners()) }
  ids = used.keys()
  var index_of = Map<u32, u32>()
  for index, id in ids {
    invariant every key, at in index_of { ids.get(at) == key }

    index_of[id] = u32(index)
  }

  picked = Mesh {
    points: ids.map(id => points.spot(id).point().plus(shift)),
    faces: faces.map(face => Face {
      a: index_of[face.a],
      b: index_of[face.b],
      c: index_of[face.c],
    }),
  }

  Excerpt { mesh: picked, ids }
}
