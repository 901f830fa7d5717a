// Splits a tiled scan into pieces. Each tile first finds its parts, by labels.stet. The few other
// faces then join the parts into pieces.
import parallel
import ../groups { Groups }
import ../mesh { Bounds, Face, Point }
import ../pieces { are_pieces, divides_none, keeps_together }
import ../scan { Summary }
import ../terms { along, are_lows, is_below, is_used, is_within }
import ./cloud { Cloud, TileBits }
import ./labels { Compact, Labels, is_labeling, lows_of }
import ./model {
  copies, crossing_faces, faces_of, filed_copies, id_in, inner_copies, inner_faces, placed,
}
import ./tiles { Numbered, Tile }

part proofs/parts

pub data Extent { bounds: Bounds, face_count: Int }

pub type Parts {
  pub readonly bits: TileBits,
  pub readonly tiles: List<Labels>,
  extents: List<Compact>,  // A crossing face counts in the part of its first corner.
  joined: Groups,

  // The points and the tiles' faces, by ids.
  pub readonly points: ProofOnly<List<Point>>,
  pub readonly faces: ProofOnly<List<Face>>,
}
  claim @points.size <= 1 << 31
  claim is_joining(@extents, @joined.roots, parts_of(@tiles, @bits, @points.size), @faces)
  claim are_lows(lows_of(@extents), @points, parts_of(@tiles, @bits, @points.size), @points.size)

// Which piece each part is in, and each piece's extent. A part that no face uses is in `no_piece`.
pub data PieceTable { of_part: List<u32>, extents: List<Extent> }

pub const no_piece = u32.max_value()

// The sums are left as 0.
pub fn PieceTable.summaries(self) -> List<Summary> {
  @extents.map(extent => {
    Summary { sums: scan.no_sums, bounds: extent.bounds, face_count: extent.face_count }
  })
}

pub spec fn PieceTable.lows(self) -> [Point] { @extents.map(extent => extent.bounds.low) }

// The part that a point is in, or -1.
pub spec fn part_at(tiles: [Labels], bits: TileBits, id: Int) -> Int {
  tile = tiles.get(id >> bits) else return -1
  if tile.of_point.get(id & ((1 << bits) - 1)) is some(offset) {
    tile.first_part + offset
  } else {
    -1
  }
}

spec fn parts_of(tiles: [Labels], bits: TileBits, count: Int) -> [Int] {
  range_list(0, count).map(id => part_at(tiles, bits, id))
}

// The piece that a point is in.
pub spec fn Parts.piece_at(self, pieces: PieceTable, id: Int) -> u32 {
  pieces.of_part.get(part_at(@tiles, @bits, id)) else no_piece
}

pub spec fn Parts.labels(self, pieces: PieceTable) -> [u32] {
  range_list(0, @points.size).map(id => @piece_at(pieces, id))
}

// Whether these are the pieces that some faces make, with their low corners.
pub spec fn Parts.splits(self, faces: [Face], pieces: PieceTable) -> Bool {
  are_pieces(faces, @labels(pieces), pieces.extents.size)
    and pieces.extents.size <= no_piece
    and are_lows(pieces.lows(), @points, @labels(pieces), @points.size)
    and every id, piece in @labels(pieces) {
      piece == no_piece or (piece < pieces.extents.size and is_used(faces, id))
    }
}

// Whether it was made of these points and tiles.
pub spec fn Parts.is_of(self, points: Cloud, filed: [Tile]) -> Bool {
  @bits == points.bits
    and points.is_regular()
    and @points == points.all_points()
    and @faces == inner_faces(filed, @bits, filed.size) + crossing_faces(filed)
    and filed.size == points.tiles.size
    and @tiles.size == filed.size
    and every index, own in @tiles {
      own.of_point.size == points.tiles[index].size
        and own.has_runs(filed[index].faces)
        and every item in filed[index].crossing { item.face.a >> @bits == index }
    }
}

// Whether the groups of parts are just what some faces join, and a part's count is above 0 just if
// one of those starts in it.
spec fn is_joining(extents: [Compact], roots: [u32], part_of: [Int], faces: [Face]) -> Bool {
  roots.size == extents.size
    and (every part in part_of { 0 <= part < roots.size })
    and (every face in faces { is_in_group(face, roots, part_of) })
    and (every other: List<u32> {
      if keeps_together(faces, other) { divides_no_group(roots, part_of, other) }
    })
    and are_counted(extents, part_of, faces)
}

spec fn are_counted(extents: [Compact], part_of: [Int], faces: [Face]) -> Bool {
  every part, extent in extents {
    (extent.face_count > 0) == any face in faces { part_of.get(face.a) == part }
  }
}

spec fn group_of(roots: [u32], part_of: [Int], id: Int) -> u32? {
  roots.get(part_of.get(id) else -1)
}

spec fn is_in_group(face: Face, roots: [u32], part_of: [Int]) -> Bool {
  is_within(face, part_of.size)
    and group_of(roots, part_of, face.b) == group_of(roots, part_of, face.a)
    and group_of(roots, part_of, face.c) == group_of(roots, part_of, face.a)
}

spec fn divides_no_group(roots: [u32], part_of: [Int], other: [u32]) -> Bool {
  every i in 0..part_of.size {
    every j in 0..part_of.size {
      group_of(roots, part_of, i) != group_of(roots, part_of, j) or other.get(i) == other.get(j)
    }
  }
}

pub fn Parts.new(points: Cloud, filed: [Tile]) -> Parts {
  claim result.is_of(points, filed)

  if not points.check_regular() or filed.size != points.tiles.size {
    panic("each tile but the last is full")
  }

  found =
    parallel.filled_by(filed.size, tile => labels.label(points.tiles[tile], filed[tile].faces))
  var (by_tile, extents) = number_parts(found)
  var joined = Groups.new(extents.size)

  spec count = points.all_points().size
  spec part_of = parts_of(by_tile, points.bits, count)
  spec inner = inner_faces(filed, points.bits, filed.size)
  spec lows = lows_of(extents)
  proof tiles_add_up(points, filed, found, by_tile, extents, joined.roots)

  proof ids_in_range(points, by_tile)
  all_links = parallel.map(filed, tile => links_of(tile.crossing, by_tile, points.bits))
  for index, tile in filed {
    invariant lows_of(extents) == lows
    invariant is_joining(extents, joined.roots, part_of, inner + crossing_faces(filed[..index]))
    invariant every done in 0..index {
      every item in filed[done].crossing { item.face.a >> points.bits == done }
    }

    if tile.crossing.any(item => points.tile_of(item.face.a) != index) {
      panic("a face is under its first corner's tile")
    }

    add_faces(
      edit extents,
      edit joined,
      tile.crossing,
      all_links[index],
      by_tile,
      points.bits,
      proof_only(part_of),
      proof_only(inner + crossing_faces(filed[..index])),
    )
  }

  Parts {
    bits: points.bits,
    tiles: by_tile,
    extents,
    joined,
    points: proof_only(points.all_points()),
    faces: proof_only(inner + crossing_faces(filed)),
  }
}

// Whether the tiles' parts are numbered one after another, with their extents in one list.
spec fn are_numbered(
  found: [(Labels, List<Compact>)],
  by_tile: [Labels],
  extents: [Compact],
) -> Bool {
  (every index, own in by_tile {
    index < found.size
      and own == Labels { ..found[index].0, first_part: own.first_part }
      and own.first_part + found[index].1.size <= extents.size
      and (every offset, extent in found[index].1 { extents[own.first_part + offset] == extent })
      and every earlier in 0..index {
        by_tile[earlier].first_part + found[earlier].1.size <= own.first_part
      }
  })
    and every part in 0..extents.size {
      any index, own in by_tile {
        index < found.size and own.first_part <= part < own.first_part + found[index].1.size
      }
    }
}

fn number_parts(found: [(Labels, List<Compact>)]) -> (List<Labels>, List<Compact>) {
  claim result.0.size == found.size and are_numbered(found, result.0, result.1)

  var by_tile = List<Labels>(), extents = List<Compact>()
  for (own, own_extents) in found {
    by_tile.push(Labels { ..own, first_part: u32(extents.size) })
    extents.extend(own_extents)
  }

  (by_tile, extents)
}

inline fn part_in(tiles: [Labels], bits: TileBits, id: u32) -> u32 {
  claim result == part_at(tiles, bits, id)

  tile = tiles[Int(id) >> bits]
  tile.first_part + tile.of_point[Int(id) & ((1 << bits) - 1)]
}

// Returns the part that a point is in.
pub inline fn Parts.of(self, id: u32) -> u32 { part_in(@tiles, @bits, id) }

// Returns the piece that a face is in.
pub inline fn Parts.piece_of(self, pieces: PieceTable, face: Face) -> u32 {
  claim result == @piece_at(pieces, face.a)

  pieces.of_part[@of(face.a)]
}

// Returns how many of the tiles' faces each part has.
pub fn Parts.face_counts(self) -> List<u32> { @extents.map(extent => extent.face_count) }

// Returns the pieces that the tiles' faces make together with some more faces.
pub fn Parts.pieces(self, more: [Numbered]) -> PieceTable {
  proved require every item in more { is_within(item.face, @points.size) }
  claim @splits(@faces + faces_of(more), result)

  spec part_of = parts_of(@tiles, @bits, @points.size)
  var extents = copy @extents, joined = copy @joined
  add_faces(
    edit extents,
    edit joined,
    more,
    links_of(more, @tiles, @bits),
    @tiles,
    @bits,
    proof_only(part_of),
    @faces,
  )

  found = number_groups(extents, edit joined)
  proof groups_are_pieces(
    extents,
    joined.roots,
    part_of,
    @points,
    @faces + faces_of(more),
    found,
    @labels(found),
  )
  found
}

// Whether each group that has a face is a piece of its own, with the low corner of its parts.
spec fn are_groups(pieces: PieceTable, extents: [Compact], roots: [u32]) -> Bool {
  pieces.of_part.size == extents.size
    and roots.size == extents.size
    and pieces.extents.size <= no_piece
    and are_lows(pieces.lows(), lows_of(extents), pieces.of_part, extents.size)
    and every part, piece in pieces.of_part {
      (piece != no_piece) == has_face(extents, roots, roots[part], extents.size)
        and (piece == no_piece or piece < pieces.extents.size)
        and every other, its_piece in pieces.of_part {
          piece == no_piece or (its_piece == piece) == (roots[other] == roots[part])
        }
    }
}

// Whether one of a group's first parts has a face.
spec fn has_face(extents: [Compact], roots: [u32], root: Int, end: Int) -> Bool {
  any part in 0..min(end, min(extents.size, roots.size)) {
    roots[part] == root and extents[part].face_count > 0
  }
}

fn number_groups(extents: [Compact], edit joined: Groups) -> PieceTable {
  proved require joined.roots.size == extents.size
  spec roots = old joined.roots
  claim joined.roots == roots and are_groups(result, extents, roots)

  var has_faces = List.filled(extents.size, false)
  for part, own in extents {
    invariant every root, has in has_faces { has == has_face(extents, roots, root, part) }

    if own.face_count > 0 { has_faces[joined.root(u32(part))] = true }
  }

  // A group's root is its first part, so the piece exists by the time that the others are met.
  var found = PieceTable { of_part: List.filled(u32(extents.size), no_piece), extents: [] }
  spec var firsts: List<Int> = []
  for part, own in extents {
    invariant firsts.size == found.extents.size <= part
    invariant are_lows(found.lows(), lows_of(extents), found.of_part, part)
    invariant every i, piece in found.of_part {
      if i < part and has_faces[roots[i]] {
        piece < firsts.size and firsts[piece] == roots[i] and piece == found.of_part[roots[i]]
      } else {
        piece == no_piece
      }
    }

    (root, low, high) = (joined.root(u32(part)), own.low.point(), own.high.point())
    if not has_faces[root] { continue }
    spec before = found
    if root == part {
      found.of_part[part] = u32(found.extents.size)
      found.extents.push(Extent { bounds: Bounds { low, high }, face_count: own.face_count })
      spec firsts += [part]
    } else {
      found.of_part[part] = found.of_part[root]
      edit extent = found.extents[found.of_part[root]]
      extent.bounds = Bounds {
        low: extent.bounds.including(low).low,
        high: extent.bounds.including(high).high,
      }

      extent.face_count += own.face_count
    }

    prove lows_of(extents)[part] == low
    proof terms.lows_grow(
      before.lows(),
      found.lows(),
      lows_of(extents),
      found.of_part,
      part,
      part + 1,
      found.of_part[part],
    )
  }

  found
}

// Whether a link has the parts at a face's corners.
spec fn is_link(link: Face, face: Face, tiles: [Labels], bits: TileBits) -> Bool {
  link.a == part_at(tiles, bits, face.a)
    and link.b == part_at(tiles, bits, face.b)
    and link.c == part_at(tiles, bits, face.c)
}

const no_link = Face { a: 0, b: 0, c: 0 }

spec fn are_links(links: [Face], items: [Numbered], tiles: [Labels], bits: TileBits) -> Bool {
  (every link in links {
    any item in items { is_link(link, item.face, tiles, bits) }
  })
    and every item in items {
      is_link(no_link, item.face, tiles, bits)
        or any link in links { is_link(link, item.face, tiles, bits) }
    }
}

// Returns the parts at each face's corners, without most of the repeats.
fn links_of(items: [Numbered], tiles: [Labels], bits: TileBits) -> List<Face> {
  claim are_links(result, items, tiles, bits)

  var links = List<Face>(), recent = [no_link; 256]
  for i, item in items {
    invariant are_links(links, items[..i], tiles, bits)
    invariant every seen in recent { seen == no_link or links.has(seen) }

    link = Face {
      a: part_in(tiles, bits, item.face.a),
      b: part_in(tiles, bits, item.face.b),
      c: part_in(tiles, bits, item.face.c),
    }

    edit seen = recent[(link.a +% 5 *% link.b +% 23 *% link.c) & 255]
    if seen != link { links.push(link) }
    seen = link
  }

  links
}

// Counts some faces, and joins their parts by their links.
fn add_faces(
  edit extents: [Compact],
  edit joined: Groups,
  items: [Numbered],
  links: [Face],
  tiles: [Labels],
  bits: TileBits,
  _part_of: ProofOnly<List<Int>>,
  _earlier: ProofOnly<List<Face>>,
) {
  proved require every id, part in _part_of { part == part_at(tiles, bits, id) }
  proved require every item in items { is_within(item.face, _part_of.size) }
  proved require are_links(links, items, tiles, bits)
    and is_joining(extents, joined.roots, _part_of, _earlier)
  claim lows_of(extents) == lows_of(old extents)
  claim is_joining(extents, joined.roots, _part_of, _earlier + faces_of(items))

  spec all = _earlier + faces_of(items)
  prove every k, item in items { all[_earlier.size + k] == item.face }
  for i, item in items {
    invariant are_counted(extents, _part_of, all[.._earlier.size + i])

    extents[part_in(tiles, bits, item.face.a)].face_count += 1
  }

  for k, link in links {
    invariant every face in _earlier { is_in_group(face, joined.roots, _part_of) }
    invariant every done in links[..k] {
      joined.roots.get(done.b) == joined.roots.get(done.a)
        and joined.roots.get(done.c) == joined.roots.get(done.a)
    }

    invariant every other: List<u32> {
      if keeps_together(all, other) { divides_no_group(joined.roots, _part_of, other) }
    }

    spec before = joined.roots
    joined.join_corners(link)
    prove every other: List<u32> {
      if keeps_together(all, other) { divides_no_group(joined.roots, _part_of, other) }
    } by {
      if items.first_where(item => is_link(link, item.face, tiles, bits)) is some(item) {
        prove all.has(item.face)
        joins_no_more(before, joined.roots, _part_of, item.face, link, other)
      }
    }
  }
}
