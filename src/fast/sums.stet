// The sums of a tiled scan's pieces, which are those that scan.stet gives.
import parallel
import cpu/simd
import cpu/simd512
import ../hash
import ../meaning { Summed, color, describe_all, describes, place, refined, ring_of, wrapped }
import ../mesh { Face, Point }
import ../pieces as general_pieces { keeps_together, labeled }
import ../scan { Outline, Scan, Summary, Sums }
import ../terms { are_lows, are_within, is_used, is_within }
import ./audit
import ./batches { Input, Settings, Unusual }
import ./border { Border, words }
import ./cloud { Cloud, Spot, TileBits }
import ./labels { Labels }
import ./model { Reading, crossing_faces, faces_of, id_in, inner_faces, placed }
import ./parts { Parts, PieceTable }
import ./rounds { Colors }
import ./tiles { Inner, Numbered, Tile }

part proofs/sums

const face_lead = 16

// Sums a file. For proofs, it also returns the mesh that was read.
pub fn of_file(input: Input, settings: Settings, bits: TileBits) -> (Outline, ProofOnly<Reading>) {
  claim if succeeds { agrees_with_general(result.0, result.1) }

  (portions, plan) = batches.read_points(input, settings)
  spec as_read = batches.points_of(portions)
  (points, ids, _) = Cloud.new(portions, bits)
  spec (ids_were, cloud_was) = (ids, points)
  (filed, faces) = tiles.read(input, plan, ids, points, false)
  spec read = Reading { points: as_read, faces, ids: ids_were }
  split = Parts.new(points, filed)
  pieces = split.pieces([])
  outline = Outline.new(of_pieces(points, filed, [], split, pieces))
  proof is_the_file(read, cloud_was, filed, split)
  proof has_the_sums(outline, read, Summed {
    points: split.points,
    faces: split.faces,
    labels: split.labels(pieces),
    pieces: outline.summaries,
    whole: outline.whole,
  })

  // Pieces that tie are listed in the file's order, which isn't kept here.
  if outline.has_tie((one, other) => one.bounds != other.bounds) { fail Unusual {} }
  (outline, proof_only(read))
}

// Whether the general code, given the same points and faces, has the same sums for the whole and
// for the pieces. So `scan.resaving_keeps_sums` holds of these sums too.
spec fn agrees_with_general(outline: Outline, read: Reading) -> Bool {
  every slow: Scan {
    if slow.split.source.points == read.points and slow.split.source.faces == read.faces {
      outline.whole.sums == slow.whole.sums
        and is_permutation(
          slow.summaries.map(piece => piece.sums),
          outline.summaries.map(piece => piece.sums),
        )
    }
  }
}

// Sums the pieces that the tiles' faces make together with some more.
pub fn of_pieces(
  take points: Cloud,
  filed: [Tile],
  more: [Numbered],
  split: Parts,
  pieces: PieceTable,
) -> List<Summary> {
  proved require split.is_of(points, filed) and split.splits(split.faces + faces_of(more), pieces)
  spec faces = split.faces + faces_of(more)
  claim result.size == pieces.extents.size
  claim describe_all(result, split.points, faces, split.labels(pieces))

  spec cloud_was = points
  spec count = split.points.size
  proof are_inside(points, filed, split)
  var colors = seeds(points, proof_only(filed), split, pieces)
  spec first = colors
  others = Border.new(filed, more, colors.bits)
  prove inner_faces(filed, split.bits, filed.size) + others.faces() == faces

  colors.refine(filed, others, scan.rounds, proof_only(count))

  prove every k, item in more { faces[split.faces.size + k] == item.face }
  var totals = add_tiles(colors, proof_only(cloud_was), filed, split, pieces)
  spec truth = truth_of(colors, split, pieces)
  add_more(edit totals, more, colors, split, pieces)

  summaries = List.filled_by(totals.size, piece => {
    Summary {
      sums: totals[piece],
      bounds: pieces.extents[piece].bounds,
      face_count: pieces.extents[piece].face_count,
    }
  })

  prove every piece, summary in summaries {
    describes(summary, split.points, labeled(faces, truth.labels, piece))
  } by {
    is_described(
      summary,
      piece,
      truth,
      split.points,
      faces,
      pieces.lows(),
      first.lane(0, count),
      first.lane(1, count),
    )
  }

  summaries
}

// Whether each piece's sums are those of the first points and some faces.
spec fn are_totals(totals: [Sums], truth: Truth, end: Int, faces: [Face]) -> Bool {
  every piece, sums in totals {
    every k in 0..3 {
      nth(sums, k) == wrapped(truth.worth(0, end, faces, piece, k))
    }
  }
}

fn add_tiles(
  colors: Colors,
  points: ProofOnly<Cloud>,
  filed: [Tile],
  split: Parts,
  pieces: PieceTable,
) -> List<Sums> {
  proved require split.is_of(points, filed) and are_within(split.faces, split.points.size)
  proved require colors.bits == split.bits
    and colors.tiles.size == filed.size
    and pieces.extents.size <= parts.no_piece
  spec truth = truth_of(colors, split, pieces)
  claim result.size == pieces.extents.size
    and are_totals(result, truth, split.points.size, split.faces)

  by_tile =
    parallel.filled_by(filed.size, index => tile_sums(colors, points, filed, split, pieces, index))
  var totals = List.filled(pieces.extents.size, scan.no_sums)
  for index, by_part in by_tile {
    spec done = inner_faces(filed, split.bits, index) + crossing_faces(filed[..index])

    invariant totals.size == pieces.extents.size
      and are_totals(totals, truth, end_of(split, index), done)

    spec own = placed_in(filed[index].faces, index, split.bits) + faces_of(filed[index].crossing)
    spec earlier = done
    proof is_a_tile(colors, points, filed, split, pieces, index)
    prove truth.is_in(
      by_part,
      pieces_in(split.tiles[index], pieces),
      end_of(split, index),
      end_of(split, index + 1),
      own,
    )
    add_parts(edit totals, by_part, split.tiles[index], pieces)
    proof worth_splits(truth, 0, end_of(split, index), end_of(split, index + 1), earlier, own)
    prove crossing_faces(filed[..index + 1])
      == crossing_faces(filed[..index]) + faces_of(filed[index].crossing)
    prove are_totals(totals, truth, end_of(split, index + 1), earlier + own)
    prove every piece in 0..totals.size {
      face_total(
        truth,
        inner_faces(filed, split.bits, index + 1) + crossing_faces(filed[..index + 1]),
        piece,
      ) == face_total(truth, earlier + own, piece)
    }
  }

  proof are_inside(points, filed, split)
  totals
}

fn add_more(
  edit totals: [Sums],
  more: [Numbered],
  colors: Colors,
  split: Parts,
  pieces: PieceTable,
) {
  spec truth = truth_of(colors, split, pieces)
  spec count = split.points.size
  proved require are_totals(totals, truth, count, split.faces)
  proved require every item in more { is_within(item.face, count) }
  claim are_totals(totals, truth, count, split.faces + faces_of(more))

  for i, item in more {
    spec done = split.faces + faces_of(more[..i])

    invariant are_totals(totals, truth, count, done)

    (piece, ring) = (split.piece_of(pieces, item.face), facing(item, colors))
    spec before = totals
    totals[piece].facing +%= ring
    proof has_ring(colors, item.face, count)
    proof face_adds_up(truth, before, totals, count, done, item.face, piece)
    prove split.faces + faces_of(more[..i + 1]) == done + [item.face]
  }
}

fn add_parts(edit totals: [Sums], by_part: [Sums], own: Labels, pieces: PieceTable) {
  require by_part.size == own.part_count, totals.size <= parts.no_piece
  spec piece_of = pieces_in(own, pieces)
  claim every piece, sums in totals {
    every k in 0..3 {
      nth(sums, k) == wrapped(
        nth((old totals)[piece], k) + part_total(by_part, piece_of, by_part.size, piece, k)
      )
    }
  }

  for offset, more in by_part {
    invariant every piece, sums in totals {
      every k in 0..3 {
        nth(sums, k)
          == wrapped(nth((old totals)[piece], k) + part_total(by_part, piece_of, offset, piece, k))
      }
    }

    piece = pieces.of_part[own.first_part + offset]
    if piece != parts.no_piece { totals[piece].add(more) }
  }
}

// Each tile's colors take the place of its points in memory.
fn seeds(
  take points: Cloud,
  _filed: ProofOnly<List<Tile>>,
  split: Parts,
  pieces: PieceTable,
) -> Colors {
  proved require split.is_of(points, _filed)
  claim result.bits == split.bits and result.tiles.size == _filed.size
  claim every id, piece in split.labels(pieces) {
    if pieces.lows().get(piece) is some(low) and piece != parts.no_piece {
      result.word(id, 0) == 0 and result.word(id, 1) == place(split.points[id], low)
    }
  }

  spec was = points
  var colors = List<List<u64>>.filled(points.tiles.size, [])
  edit spots = points.tiles[..]
  parallel.each_index(colors.size, tile => {
    invariant colors.size == spots.size and every index, own in was.tiles {
      if index < tile {
        are_seeds(colors[index], own, split.tiles[index], pieces, own.size)
      } else {
        spots[index] == own
      }
    }

    colors[tile] = tile_seeds(spots[tile].take(), split.tiles[tile], pieces)
  })

  seeded = Colors { bits: points.bits, tiles: colors }
  prove every id, piece in split.labels(pieces) {
    if pieces.lows().get(piece) is some(low) and piece != parts.no_piece {
      seeded.word(id, 0) == 0 and seeded.word(id, 1) == place(split.points[id], low)
    }
  } by {
    cloud.id_is_point(was, id)
  }

  seeded
}

// Whether the first points that are in a piece have their starting colors.
spec fn are_seeds(colors: [u64], spots: [Spot], own: Labels, pieces: PieceTable, end: Int) -> Bool {
  colors.size == words
    and 0 <= end <= min(min(spots.size, own.of_point.size), words / 2)
    and every point in 0..end {
      if pieces.of_part.get(own.first_part + own.of_point[point]) is some(piece)
          and piece != parts.no_piece
          and pieces.lows().get(piece) is some(low) {
        colors[2 * point] == 0 and colors[2 * point + 1] == place(spots[point].point(), low)
      }
    }
}

fn tile_seeds(take spots: List<Spot>, own: Labels, pieces: PieceTable) -> List<u64> {
  proved require spots.size == own.of_point.size <= words / 2 and own.has_point_runs()
  claim are_seeds(result, old spots, own, pieces, (old spots).size)

  var colors = List.filled(words, u64(0))
  for k, run in own.runs {
    invariant are_seeds(colors, spots, own, pieces, labels.ends_of(own.runs, k).0)

    piece = pieces.of_part[own.first_part + run.part]
    if piece == parts.no_piece { continue }
    low = pieces.extents[piece].bounds.low
    seed_run(spots[run.start..run.end], low, edit colors[2 * run.start..2 * run.end])
  }

  colors
}

simd fn seed_run(spots: [Spot], low: Point, edit colors: [u64]) {
  require colors.size == 2 * spots.size
  claim every i, spot in spots {
    colors[2 * i] == 0 and colors[2 * i + 1] == place(spot.point(), low)
  }

  simd512.enable()

  corner = Spot.of(low) else panic("a corner's coordinates are those of some points")
  for i, spot in spots {
    colors[2 * i] = 0
    colors[2 * i + 1] = scan.place_hash(spot.point(), corner.point())
  }
}

// Returns the sums of each of one tile's parts.
fn tile_sums(
  colors: Colors,
  _points: ProofOnly<Cloud>,
  filed: [Tile],
  split: Parts,
  pieces: PieceTable,
  index: Size,
) -> List<Sums> {
  require index < filed.size
  proved require split.is_of(_points, filed) and are_within(split.faces, split.points.size)
  proved require colors.bits == split.bits and colors.tiles.size == filed.size
  claim truth_of(colors, split, pieces).is_in(
    result,
    pieces_in(split.tiles[index], pieces),
    end_of(split, index),
    end_of(split, index + 1),
    placed_in(filed[index].faces, index, split.bits) + faces_of(filed[index].crossing),
  )

  proof is_a_tile(colors, _points, filed, split, pieces, index)
  part_sums(
    index,
    filed[index],
    split.tiles[index],
    colors,
    proof_only(truth_of(colors, split, pieces)),
    proof_only(pieces_in(split.tiles[index], pieces)),
  )
}

fn part_sums(
  index: Int,
  tile: Tile,
  own: Labels,
  colors: Colors,
  _truth: ProofOnly<Truth>,
  _piece_of: ProofOnly<List<u32>>,
) -> List<Sums> {
  proved require is_tile_of(_truth, colors, index, tile, own, _piece_of)
  spec base = id_in(index, 0, colors.bits)
  spec end = id_in(index, own.of_point.size, colors.bits)
  spec inner = placed_in(tile.faces, index, colors.bits)
  claim _truth.is_in(result, _piece_of, base, end, inner + faces_of(tile.crossing))

  own_colors = colors.tiles[index][..]
  var sums = List.filled(own.part_count, scan.no_sums)
  proof nothing_yet(_truth, sums, _piece_of, base)
  for k, run in own.runs {
    invariant _truth.is_in(
      sums,
      _piece_of,
      base,
      base + labels.ends_of(own.runs, k).0,
      inner[..labels.ends_of(own.runs, k).1],
    )

    faces = tile.faces[run.face_start..run.face_end]
    more = Sums { ..add_up(own_colors, run.start, run.end), facing: add_rings(faces, own_colors) }
    spec before = sums
    sums[run.part].add(more)
    proof {
      run_adds_up(_truth, colors, index, tile, own, _piece_of, k, more)
      part_grows(
        _truth,
        before,
        sums,
        _piece_of,
        run.part,
        more,
        base,
        base + run.start,
        base + run.end,
        inner[..run.face_start],
        placed_in(faces, index, colors.bits),
      )
      prove inner[..run.face_end] == inner[..run.face_start] + placed_in(faces, index, colors.bits)
    }
  }

  for i, item in tile.crossing {
    invariant _truth.is_in(sums, _piece_of, base, end, inner + faces_of(tile.crossing[..i]))

    if tile.crossing.get(i + face_lead) is some(later) { colors.prefetch(later.face) }
    point = tiles.slot_of(item.face.a, colors.bits) / 2
    (part, more) = (own.of_point[point], Sums { ..scan.no_sums, facing: facing(item, colors) })
    spec before = sums
    sums[part].add(more)
    proof {
      prove item.face.a == id_in(index, point, colors.bits)
      has_ring(colors, item.face, _truth.labels.size)
      part_grows(
        _truth,
        before,
        sums,
        _piece_of,
        part,
        more,
        base,
        end,
        end,
        inner + faces_of(tile.crossing[..i]),
        [item.face],
      )
      prove inner + faces_of(tile.crossing[..i + 1])
        == (inner + faces_of(tile.crossing[..i])) + [item.face]
    }
  }

  sums
}

spec fn inner_ring(face: Inner, colors: [u64]) -> u64 {
  hash.ring(color(colors, face.a + 1), color(colors, face.b + 1), color(colors, face.c + 1))
}

simd fn add_rings(faces: [Inner], colors: [u64]) -> u64 {
  require colors.size == words
  claim result == wrapped(faces.sum(face => inner_ring(face, colors)))

  simd512.enable()
  simd.enable_gathers()

  var sum: u64 = 0
  for i, face in faces {
    invariant sum == wrapped(faces[..i].sum(done => inner_ring(done, colors)))

    sum +%= hash.ring(colors[Int(face.a) + 1], colors[Int(face.b) + 1], colors[Int(face.c) + 1])
  }

  sum
}

spec fn lane_sum(colors: [u64], start: Int, end: Int, lane: Int) -> u64 {
  wrapped(range_list(start, end).sum(point => color(colors, 2 * point + lane)))
}

// Adds up the colors of a range of a tile's points.
simd fn add_up(colors: [u64], start: u32, end: u32) -> Sums {
  require start <= end, 2 * Int(end) <= colors.size
  claim result.connections == lane_sum(colors, start, end, 0)
    and result.shape == lane_sum(colors, start, end, 1)

  simd512.enable()

  var connections: u64 = 0, shape: u64 = 0
  for i in Int(start)..Int(end) {
    invariant connections == lane_sum(colors, start, i, 0)
      and shape == lane_sum(colors, start, i, 1)

    connections +%= colors[2 * i]
    shape +%= colors[2 * i + 1]
  }

  Sums { connections, shape, facing: 0 }
}

inline fn facing(item: Numbered, colors: Colors) -> u64 {
  claim result == hash.ring(
    colors.word(item.face.a, 1),
    colors.word(item.face.b, 1),
    colors.word(item.face.c, 1),
  )

  hash.ring(colors.at(item.face.a)[1], colors.at(item.face.b)[1], colors.at(item.face.c)[1])
}
