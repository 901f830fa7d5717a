// Works out the second scan's sums from the first's, by refining only near the differences.
//
// In eight rounds a difference reaches seven edges away, so it changes the hashes of faces whose
// corners are up to eight edges away. The colors of those corners depend on the faces up to fifteen
// edges away. That region is refined once for each scan. Its rim gets wrong colors, but they're the
// same both times, and so they cancel.
import parallel
import ../hash
import ../mesh { Face, Point }
import ../refine
import ../scan { Summary, Sums }
import ./nearby { Nearby }
import ./overlap { Overlap }
import ./parts { Parts, PieceTable, no_piece }
import ./tiles { Numbered }

pub const depth = 2 * scan.rounds

// For each of the second scan's pieces, the first scan's piece that it's the same as outside the
// region, or `no_piece` if it's all inside. Then each scan's sums of the region, by piece.
pub type Revision { bases: List<u32>, before: List<Sums>, after: List<Sums> }

// The nearby points and the common faces among them, as a mesh of its own.
type Region { ids: List<u32>, index_of: List<List<u32>>, faces: List<Face> }

// Returns none if a piece that reaches outside the region broke, was glued, or has a new low
// corner, since that changes its colors everywhere.
pub fn Revision.new(
  both: Overlap,
  near: Nearby,
  split: Parts,
  first: PieceTable,
  second: PieceTable,
) -> Revision? {
  require near.depth == depth

  region = Region.new(both, near)
  part_of = region.ids.map(id => split.of(id))
  var faces_outside = split.face_counts()
  for face in region.faces { faces_outside[part_of[face.a]] -= 1 }

  var bases = List.filled(second.extents.size, no_piece)
  var heirs = List.filled(first.extents.size, no_piece)
  for part, count in faces_outside {
    if count == 0 { continue }
    (base, heir) = (first.of_part[part], second.of_part[part])
    if bases[heir] == no_piece and heirs[base] == no_piece {
      (bases[heir], heirs[base]) = (base, heir)
    }

    if bases[heir] != base or first.extents[base].bounds.low != second.extents[heir].bounds.low {
      return none
    }
  }

  (before, after) = parallel.both_complete(
    () => region.sums(both, both.lost, first, part_of),
    () => region.sums(both, both.gained, second, part_of),
  )

  Revision { bases, before, after }
}

// Takes the first scan's summaries, and returns the second's.
pub fn Revision.apply(self, first: [Summary], second: PieceTable) -> List<Summary> {
  var summaries = second.summaries()
  for index, edit piece in summaries {
    piece.sums = @after[index]
    base = @bases[index]
    if base == no_piece { continue }
    piece.sums.add(first[base].sums)
    piece.sums.subtract(@before[base])
  }

  summaries
}

fn Region.new(both: Overlap, near: Nearby) -> Region {
  bits = both.points.bits
  ids_by_tile = parallel.filled_by(both.common.size, tile => {
    levels = near.levels.chunk_up_to(tile, 1 << bits)
    var ids = List<u32>()
    if nearby.count_above(levels, 0) == 0 { return ids }
    for index, level in levels {
      if level > 0 { ids.push(u32((tile << bits) + index)) }
    }

    ids
  })

  var region = Region { ids: [], index_of: [], faces: [] }
  for ids in ids_by_tile {
    var index_of = List.filled(if ids.is_empty() { 0 } else { 1 << bits }, u32(0))
    for id in ids {
      index_of[both.points.index_of(id)] = u32(region.ids.size)
      region.ids.push(id)
    }

    region.index_of.push(index_of)
  }

  faces = parallel.filled_by(both.common.size, tile => {
    var found = List<Face>()

    // All the corners of a face in the region are nearby, so its tile has some.
    if ids_by_tile[tile].is_empty() { return found }
    for inner in both.common[tile].faces {
      face = inner.in_tile(tile, bits)
      if near.levels[face.a] > 0 and nearby.highest(face, near.levels) > 1 {
        found.push(region.renumbered(face, both))
      }
    }

    for item in both.common[tile].crossing {
      if nearby.highest(item.face, near.levels) > 1 {
        found.push(region.renumbered(item.face, both))
      }
    }

    found
  })

  region.faces = faces.flatten()
  region
}

fn Region.renumbered(self, face: Face, both: Overlap) -> Face {
  Face { a: @index(face.a, both), b: @index(face.b, both), c: @index(face.c, both) }
}

fn Region.index(self, id: u32, both: Overlap) -> u32 {
  @index_of[both.points.tile_of(id)][both.points.index_of(id)]
}

// Refines the region as it is in one scan, and adds it up by that scan's pieces.
fn Region.sums(
  self,
  both: Overlap,
  own: [Numbered],
  pieces: PieceTable,
  part_of: [u32],
) -> List<Sums> {
  faces = @faces + own.map(item => @renumbered(item.face, both))
  piece_of = part_of.map(part => pieces.of_part[part])
  seeds = List.filled_by(@ids.size, i => {
    if piece_of[i] == no_piece { return 0 }
    scan.place_hash(both.points.spot(@ids[i]).point(), pieces.extents[piece_of[i]].bounds.low)
  })

  (plain_colors, shape_colors) = parallel.both_complete(
    () => refine.of_faces(faces, List.filled(seeds.size, u64(0)), scan.rounds),
    () => refine.of_faces(faces, seeds, scan.rounds),
  )

  var sums = List.filled(pieces.extents.size, scan.no_sums)
  for i, piece in piece_of {
    if piece == no_piece { continue }
    sums[piece].add(Sums { connections: plain_colors[i], shape: shape_colors[i], facing: 0 })
  }

  for face in faces {
    sums[piece_of[face.a]].facing +%= hash.of_directed_face(face, shape_colors)
  }

  sums
}
