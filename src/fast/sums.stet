// The sums of a tiled scan's pieces, which are those that scan.stet gives.
import parallel
import cpu/simd
import cpu/simd512
import ../hash
import ../mesh { Point }
import ../scan { Outline, Summary, Sums }
import ./batches { Settings, Unusual }
import ./border { Border, words }
import ./cloud { Cloud, Spot, TileBits }
import ./labels { Labels }
import ./parts { Parts, Pieces }
import ./rounds { Colors }
import ./source { Source }
import ./tiles { Inner, Numbered, Tile }

const face_lead = 16

// Sums a file.
pub fn of_file(input: Source, settings: Settings, bits: TileBits) -> Outline {
  (batches_of_points, plan) = batches.read_points(input, settings)
  (points, ids, _, sorted) = Cloud.new(batches_of_points, bits)
  drop(sorted)
  (filed, _) = tiles.read(input, plan, ids, points, false)
  split = Parts.new(points, filed)
  summaries = of_pieces(points, filed, [], split, split.pieces([]))
  outline = Outline.new(summaries)

  // Pieces that tie are listed in the file's order, which isn't kept here.
  if outline.has_tie((one, other) => one.bounds != other.bounds) { fail Unusual {} }
  outline
}

// Sums the pieces that the tiles' faces make together with some more.
pub fn of_pieces(
  take points: Cloud,
  filed: [Tile],
  more: [Numbered],
  split: Parts,
  pieces: Pieces,
) -> List<Summary> {
  var colors = seeds(points, split, pieces)
  colors.refine(
    filed,
    Border.new(filed, more, colors.bits),
    scan.rounds,
    proof_only(split.points.size),
  )

  var summaries = pieces.summaries()
  by_tile = parallel.filled_by(filed.size, tile => {
    part_sums(tile, filed[tile], split.tiles[tile], colors)
  })

  for tile, of_parts in by_tile {
    for offset, own in of_parts {
      piece = pieces.of_part[split.tiles[tile].first_part + offset]
      if piece != parts.no_piece { summaries[piece].sums.add(own) }
    }
  }

  for item in more {
    summaries[pieces.of_part[split.of(item.face.a)]].sums.facing +%= facing(item, colors)
  }

  summaries
}

// Each tile's colors take the place of its points in memory.
fn seeds(take points: Cloud, split: Parts, pieces: Pieces) -> Colors {
  var colors = List<List<u64>>.filled(points.tiles.size, [])
  edit spots = points.tiles[..]
  parallel.each_index(colors.size, tile => {
    colors[tile] = tile_seeds(spots[tile].take(), split.tiles[tile], pieces)
  })

  Colors { bits: points.bits, tiles: colors }
}

fn tile_seeds(take spots: List<Spot>, labels: Labels, pieces: Pieces) -> List<u64> {
  var colors = List.filled(words, u64(0))
  for run in labels.runs {
    piece = pieces.of_part[labels.first_part + run.part]
    if piece == parts.no_piece { continue }
    low = pieces.extents[piece].bounds.low
    seed_run(spots[run.start..run.end], low, edit colors[2 * run.start..2 * run.end])
  }

  colors
}

simd fn seed_run(spots: [Spot], low: Point, edit colors: [u64]) {
  require colors.size == 2 * spots.size

  simd512.enable()

  corner = Spot.of(low) else panic("a corner's coordinates are those of some points")
  for i, spot in spots {
    colors[2 * i] = 0
    colors[2 * i + 1] = scan.place_hash(spot.point(), corner.point())
  }
}

fn part_sums(index: Int, tile: Tile, labels: Labels, colors: Colors) -> List<Sums> {
  own = colors.tiles[index][..]
  var sums = List.filled(labels.part_count, scan.no_sums)
  for run in labels.runs { sums[run.part].add(add_up(own[2 * run.start..2 * run.end])) }
  for run in labels.runs {
    sums[run.part].facing +%= add_rings(tile.faces[run.face_start..run.face_end], own)
  }

  for i, item in tile.crossing {
    if tile.crossing.get(i + face_lead) is some(later) { colors.prefetch(later.face) }
    part = labels.of_point[tiles.slot_of(item.face.a, colors.bits) / 2]
    sums[part].facing +%= facing(item, colors)
  }

  sums
}

simd fn add_rings(faces: [Inner], colors: [u64]) -> u64 {
  require colors.size == words

  simd512.enable()
  simd.enable_gathers()

  var sum: u64 = 0
  for face in faces {
    sum +%= hash.ring(colors[Int(face.a) + 1], colors[Int(face.b) + 1], colors[Int(face.c) + 1])
  }

  sum
}

simd fn add_up(colors: [u64]) -> Sums {
  simd512.enable()

  var connections: u64 = 0, shape: u64 = 0
  for i in 0..colors.size / 2 {
    connections +%= colors[2 * i]
    shape +%= colors[2 * i + 1]
  }

  Sums { connections, shape, facing: 0 }
}

inline fn facing(item: Numbered, colors: Colors) -> u64 {
  hash.ring(colors.at(item.face.a)[1], colors.at(item.face.b)[1], colors.at(item.face.c)[1])
}
