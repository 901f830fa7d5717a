part of sums

// A scan's finished colors and the piece that each point is in, by ids.
spec data Truth { plain: List<u64>, shape: List<u64>, labels: List<u32> }

spec fn truth_of(colors: Colors, split: Parts, pieces: PieceTable) -> Truth {
  count = split.points.size
  Truth { plain: colors.lane(0, count), shape: colors.lane(1, count), labels: split.labels(pieces) }
}

// The three sums by number, so that one line can speak of them all.
spec fn nth(sums: Sums, k: Int) -> u64 {
  if k == 0 { sums.connections } else if k == 1 { sums.shape } else { sums.facing }
}

spec fn Truth.label(self, id: Int) -> u32 { @labels.get(id) else parts.no_piece }

spec fn point_total(truth: Truth, colors: [u64], start: Int, end: Int, piece: Int) -> Int {
  range_list(start, end)
    .sum(id => if truth.label(id) == piece { Int(color(colors, id)) } else { 0 })
}

spec fn face_total(truth: Truth, faces: [Face], piece: Int) -> Int {
  faces.sum(face => if truth.label(face.a) == piece { Int(ring_of(face, truth.shape)) } else { 0 })
}

// What a range of points and some faces add to one of a piece's sums.
spec fn Truth.worth(self, start: Int, end: Int, faces: [Face], piece: Int, k: Int) -> Int {
  if k == 2 { return face_total(self, faces, piece) }
  point_total(self, if k == 0 { @plain } else { @shape }, start, end, piece)
}

// What a tile's first parts add to one of a piece's sums.
spec fn part_total(by_part: [Sums], piece_of: [u32], end: Int, piece: Int, k: Int) -> Int {
  require end <= by_part.size
  decreases end

  if end <= 0 { return 0 }
  own = if piece_of.get(end - 1) is some(its) and its == piece {
    Int(nth(by_part[end - 1], k))
  } else {
    0
  }

  part_total(by_part, piece_of, end - 1, piece, k) + own
}

// Whether the parts' sums, taken by piece, are those of a range of points and some faces.
spec fn Truth.is_in(
  self,
  by_part: [Sums],
  piece_of: [u32],
  start: Int,
  end: Int,
  faces: [Face],
) -> Bool {
  every piece: u32 {
    every k in 0..3 {
      wrapped(part_total(by_part, piece_of, by_part.size, piece, k))
        == wrapped(@worth(start, end, faces, piece, k))
    }
  }
}

spec fn is_added(after: Sums, before: Sums, more: Sums) -> Bool {
  every k in 0..3 { nth(after, k) == wrapped(Int(nth(before, k)) + nth(more, k)) }
}

// Whether some sums are those of a range of points and some faces, which are all in one piece.
spec fn Truth.is_sum(self, own: Sums, start: Int, end: Int, faces: [Face], piece: Int) -> Bool {
  (every id in start..end { @label(id) == piece })
    and (every face in faces { @label(face.a) == piece })
    and own.connections == wrapped(range_list(start, end).sum(id => color(@plain, id)))
    and own.shape == wrapped(range_list(start, end).sum(id => color(@shape, id)))
    and own.facing == meaning.ring_sum(faces, @shape)
}

proof fn nothing_yet(truth: Truth, by_part: [Sums], piece_of: [u32], start: Int) {
  require every own in by_part { own == scan.no_sums }
  claim truth.is_in(by_part, piece_of, start, start, [])
}

proof fn worth_splits(
  truth: Truth,
  start: Int,
  middle: Int,
  end: Int,
  faces: [Face],
  more: [Face],
) {
  require start <= middle <= end
  claim every piece: u32 {
    every k in 0..3 {
      truth.worth(start, end, faces + more, piece, k)
        == truth.worth(start, middle, faces, piece, k) + truth.worth(middle, end, more, piece, k)
    }
  }
}

proof fn one_part_grows(
  before: [Sums],
  part: Int,
  now: Sums,
  piece_of: [u32],
  end: Int,
  piece: Int,
  k: Int,
) {
  require 0 <= part < before.size, end <= before.size
  decreases end
  claim part_total(before.with_item_at(part, now), piece_of, end, piece, k)
    == part_total(before, piece_of, end, piece, k)
      + if part < end and piece_of.get(part) is some(its) and its == piece {
        Int(nth(now, k)) - nth(before[part], k)
      } else {
        0
      }

  if end > 0 {
    one_part_grows(before, part, now, piece_of, end - 1, piece, k)
  }
}

// Adds some more points and faces to one part.
proof fn part_grows(
  truth: Truth,
  before: [Sums],
  after: [Sums],
  piece_of: [u32],
  part: Int,
  own: Sums,
  start: Int,
  middle: Int,
  end: Int,
  faces: [Face],
  more: [Face],
) {
  require truth.is_in(before, piece_of, start, middle, faces), start <= middle <= end
  require 0 <= part < min(after.size, min(before.size, piece_of.size))
  require after == before.with_item_at(part, after[part]), is_added(after[part], before[part], own)
  require truth.is_sum(own, middle, end, more, piece_of[part])
  claim truth.is_in(after, piece_of, start, end, faces + more)

  worth_splits(truth, start, middle, end, faces, more)
  prove every piece: u32 {
    every k in 0..3 {
      wrapped(part_total(after, piece_of, after.size, piece, k))
        == wrapped(truth.worth(start, end, faces + more, piece, k))
    }
  } by {
    one_part_grows(before, part, after[part], piece_of, before.size, piece, k)
    all_or_nothing(truth, own, middle, end, more, piece_of[part], piece, k)
  }
}

proof fn all_or_nothing(
  truth: Truth,
  own: Sums,
  start: Int,
  end: Int,
  faces: [Face],
  its_piece: Int,
  piece: Int,
  k: Int,
) {
  require truth.is_sum(own, start, end, faces, its_piece), 0 <= k < 3
  claim wrapped(truth.worth(start, end, faces, piece, k))
    == if piece == its_piece { nth(own, k) } else { 0 }

  if piece == its_piece {
    prove point_total(truth, truth.plain, start, end, piece)
      == range_list(start, end).sum(id => color(truth.plain, id))

    // The same goes for the other two sums.
    prove point_total(truth, truth.shape, start, end, piece)
      == range_list(start, end).sum(id => color(truth.shape, id))
    prove face_total(truth, faces, piece) == faces.sum(face => ring_of(face, truth.shape))
  }
}

// Whether a tile has these labels, and its points' pieces are those of their parts.
spec fn is_tile_of(
  truth: Truth,
  colors: Colors,
  index: Int,
  tile: Tile,
  own: Labels,
  piece_of: [u32],
) -> Bool {
  count = truth.labels.size
  0 <= index < colors.tiles.size
    and count <= 1 << 31
    and truth.plain == colors.lane(0, count)
    and truth.shape == colors.lane(1, count)
    and own.has_runs(tile.faces)
    and own.of_point.size <= 1 << colors.bits
    and id_in(index, own.of_point.size, colors.bits) <= count
    and (every point, part in own.of_point {
      piece_of.get(part) == truth.label(id_in(index, point, colors.bits))
    })
    and every item in tile.crossing {
      item.face.a >> colors.bits == index and is_within(item.face, count)
    }
}

spec fn placed_in(faces: [Inner], index: Int, bits: TileBits) -> [Face] {
  faces.map(face => placed(face, index, bits))
}

// The sums that are added up from a run's words are those of its points and faces.
proof fn run_adds_up(
  truth: Truth,
  colors: Colors,
  index: Int,
  tile: Tile,
  own: Labels,
  piece_of: [u32],
  k: Int,
  sums: Sums,
) {
  require is_tile_of(truth, colors, index, tile, own, piece_of), 0 <= k < own.runs.size

  spec run = own.runs[k]
  spec base = id_in(index, 0, colors.bits)
  spec faces = tile.faces[run.face_start..run.face_end]

  require sums.connections == lane_sum(colors.tiles[index], run.start, run.end, 0)
  require sums.shape == lane_sum(colors.tiles[index], run.start, run.end, 1)
  require sums.facing == wrapped(faces.sum(face => inner_ring(face, colors.tiles[index])))

  claim run.part < piece_of.size
    and truth.is_sum(
      sums,
      base + run.start,
      base + run.end,
      placed_in(faces, index, colors.bits),
      piece_of[run.part],
    )

  prove own.of_point[run.start] == run.part
  prove every id in base + run.start..base + run.end {
    own.of_point[id - base] == run.part and truth.label(id) == piece_of[run.part]
  }

  prove every at in 0..faces.size {
    labels.is_in_part(tile.faces[run.face_start + at], own.of_point, run.part)
  }

  prove every face in faces {
    truth.label(placed(face, index, colors.bits).a) == piece_of[run.part]
      and ring_of(placed(face, index, colors.bits), truth.shape)
        == inner_ring(face, colors.tiles[index])
  } by {
    rounds.has_colors(colors, face, index, truth.labels.size, 1)
  }

  spec own_colors = colors.tiles[index]
  meaning.sum_of_map(
    faces,
    face => placed(face, index, colors.bits),
    face => ring_of(face, truth.shape),
    face => inner_ring(face, own_colors),
  )
  lane_adds_up(colors, index, truth.labels.size, run.start, run.end, 0)
  lane_adds_up(colors, index, truth.labels.size, run.start, run.end, 1)
}

proof fn has_ring(colors: Colors, face: Face, count: Int) {
  require is_within(face, count)
  claim ring_of(face, colors.lane(1, count))
    == hash.ring(colors.word(face.a, 1), colors.word(face.b, 1), colors.word(face.c, 1))

  prove color(colors.lane(1, count), face.a) == colors.word(face.a, 1)
  prove color(colors.lane(1, count), face.b) == colors.word(face.b, 1)
  prove color(colors.lane(1, count), face.c) == colors.word(face.c, 1)
}

proof fn face_adds_up(
  truth: Truth,
  before: [Sums],
  after: [Sums],
  count: Int,
  faces: [Face],
  face: Face,
  piece: Int,
) {
  require are_totals(before, truth, count, faces),
    0 <= piece < before.size,
    truth.label(face.a) == piece
  require after == before.with_item_at(piece, Sums {
    ..before[piece],
    facing: before[piece].facing +% ring_of(face, truth.shape),
  })

  claim are_totals(after, truth, count, faces + [face])

  prove every other in 0..after.size {
    face_total(truth, faces + [face], other)
      == face_total(truth, faces, other)
        + if other == piece { Int(ring_of(face, truth.shape)) } else { 0 }
  }
}

proof fn lane_adds_up(colors: Colors, index: Int, count: Int, start: Int, end: Int, lane: Int) {
  require 0 <= index < colors.tiles.size,
    0 <= start <= end <= 1 << colors.bits,
    id_in(index, end, colors.bits) <= count
  decreases end
  claim range_list(start, end).sum(point => color(colors.tiles[index], 2 * point + lane))
    == range_list(id_in(index, start, colors.bits), id_in(index, end, colors.bits))
      .sum(id => color(colors.lane(lane, count), id))

  if end > start {
    lane_adds_up(colors, index, count, start, end - 1, lane)
    model.id_splits(index, end - 1, colors.bits)
  }
}

spec fn pieces_in(own: Labels, pieces: PieceTable) -> [u32] {
  range_list(0, own.part_count)
    .map(part => pieces.of_part.get(own.first_part + part) else parts.no_piece)
}

proof fn is_a_tile(
  colors: Colors,
  points: Cloud,
  filed: [Tile],
  split: Parts,
  pieces: PieceTable,
  index: Int,
) {
  require split.is_of(points, filed),
    colors.bits == split.bits,
    colors.tiles.size == filed.size,
    0 <= index < filed.size
  require are_within(split.faces, split.points.size)
  claim is_tile_of(
    truth_of(colors, split, pieces),
    colors,
    index,
    filed[index],
    split.tiles[index],
    pieces_in(split.tiles[index], pieces),
  )
  claim end_of(split, index + 1) == id_in(index, split.tiles[index].of_point.size, split.bits)
  claim end_of(split, index) == id_in(index, 0, split.bits)

  prove end_of(split, index + 1) == id_in(index, split.tiles[index].of_point.size, split.bits)

  prove every point, part in split.tiles[index].of_point {
    pieces_in(split.tiles[index], pieces).get(part)
      == truth_of(colors, split, pieces).label(id_in(index, point, split.bits))
  } by {
    cloud.point_has_id(points, index, point)
  }

  prove every item in filed[index].crossing { crossing_faces(filed).has(item.face) }
}

// How many points the first tiles have.
spec fn end_of(split: Parts, tile_count: Int) -> Int {
  min(tile_count << split.bits, split.points.size)
}

proof fn are_inside(points: Cloud, filed: [Tile], split: Parts) {
  require split.is_of(points, filed)
  claim rounds.are_inside(filed, split.bits, split.points.size)
    and end_of(split, filed.size) == split.points.size
}

// The colors of the whole scan, added up by piece, are the sums of each piece on its own.
proof fn is_described(
  summary: Summary,
  piece: Int,
  truth: Truth,
  points: [Point],
  faces: [Face],
  lows: [Point],
  plain_seeds: [u64],
  shape_seeds: [u64],
) {
  require truth.labels.size == points.size,
    keeps_together(faces, truth.labels),
    0 <= piece < lows.size,
    lows.size <= parts.no_piece
  require are_lows(lows, points, truth.labels, points.size), summary.bounds.low == lows[piece]
  require every id, label in truth.labels { label != piece or is_used(faces, id) }
  require plain_seeds.size == points.size, shape_seeds.size == points.size
  require every id, label in truth.labels {
    label != piece or (plain_seeds[id] == 0 and shape_seeds[id] == place(points[id], lows[piece]))
  }

  require truth.plain == refined(faces, plain_seeds, 8),
    truth.shape == refined(faces, shape_seeds, 8)
  require every k in 0..3 {
    nth(summary.sums, k) == wrapped(truth.worth(0, points.size, faces, piece, k))
  }

  claim describes(summary, points, labeled(faces, truth.labels, piece))

  spec (own, low) = (labeled(faces, truth.labels, piece), lows[piece])
  spec (plain, shape) = (meaning.plain_colors(points, own), meaning.shape_colors(points, own, low))
  colors_are_local(faces, truth.labels, piece, plain_seeds, points.map(_ => u64(0)), 8)
  colors_are_local(
    faces,
    truth.labels,
    piece,
    shape_seeds,
    points.map(point => place(point, low)),
    8,
  )
  points_are_local(truth, truth.plain, plain, own, piece, points.size)
  points_are_local(truth, truth.shape, shape, own, piece, points.size)
  faces_are_local(truth, shape, faces, piece)

  spec places = meaning.used_points(own, points.size).map(id => points[id])
  prove every id, label in truth.labels { label != piece or places.has(points[id]) } by {
    meaning.used_once(own, points.size, id)
  }

  prove any point in places { terms.along(point, 0) == terms.along(low, 0) }
  prove any point in places { terms.along(point, 1) == terms.along(low, 1) }
  prove any point in places { terms.along(point, 2) == terms.along(low, 2) }
}

spec fn agree_in(one: [u64], other: [u64], labels: [u32], piece: Int) -> Bool {
  one.size == labels.size
    and other.size == labels.size
    and every id, label in labels { label != piece or one[id] == other[id] }
}

// No other piece's faces or colors reach a piece.
proof fn colors_are_local(
  faces: [Face],
  labels: [u32],
  piece: Int,
  seeds: [u64],
  own_seeds: [u64],
  rounds: Int,
) {
  require keeps_together(faces, labels), agree_in(seeds, own_seeds, labels, piece)

  spec own = labeled(faces, labels, piece)

  decreases rounds

  claim agree_in(refined(faces, seeds, rounds), refined(own, own_seeds, rounds), labels, piece)

  if rounds > 0 {
    colors_are_local(faces, labels, piece, seeds, own_seeds, rounds - 1)
    spec (colors, own_colors) =
      (refined(faces, seeds, rounds - 1), refined(own, own_seeds, rounds - 1))
    prove every id, label in labels {
      if label == piece {
        meaning.gathered(faces, colors, id) == meaning.gathered(own, own_colors, id)
      }
    } by {
      gathering_is_local(faces, labels, piece, colors, own_colors, id)
    }
  }
}

proof fn gathering_is_local(
  faces: [Face],
  labels: [u32],
  piece: Int,
  colors: [u64],
  own_colors: [u64],
  id: Int,
) {
  require keeps_together(faces, labels),
    agree_in(colors, own_colors, labels, piece),
    0 <= id < labels.size,
    labels[id] == piece
  decreases faces.size
  claim meaning.gathered(faces, colors, id)
    == meaning.gathered(labeled(faces, labels, piece), own_colors, id)

  if faces.last() is some(face) {
    gathering_is_local(faces[..faces.size - 1], labels, piece, colors, own_colors, id)
    prove meaning.given(face, colors, id)
      == if labels[face.a] == piece { meaning.given(face, own_colors, id) } else { 0 }
  }
}

proof fn points_are_local(
  truth: Truth,
  colors: [u64],
  own_colors: [u64],
  own: [Face],
  piece: Int,
  end: Int,
) {
  require agree_in(colors, own_colors, truth.labels, piece), 0 <= end <= truth.labels.size
  require every id, label in truth.labels { is_used(own, id) == (label == piece) }
  decreases end
  claim point_total(truth, colors, 0, end, piece)
    == meaning.used_points(own, end).sum(id => color(own_colors, id))

  if end > 0 {
    points_are_local(truth, colors, own_colors, own, piece, end - 1)
  }
}

proof fn faces_are_local(truth: Truth, own_colors: [u64], faces: [Face], piece: Int) {
  require agree_in(truth.shape, own_colors, truth.labels, piece),
    keeps_together(faces, truth.labels)
  decreases faces.size
  claim face_total(truth, faces, piece)
    == labeled(faces, truth.labels, piece).sum(face => ring_of(face, own_colors))

  if faces.last() is some(face) {
    faces_are_local(truth, own_colors, faces[..faces.size - 1], piece)
    prove truth.labels[face.a] != piece or ring_of(face, truth.shape) == ring_of(face, own_colors)
  }
}

// The tiles are the file's mesh, resaved.
proof fn is_the_file(read: Reading, points: Cloud, filed: [Tile], split: Parts) {
  require split.is_of(points, filed), filed.size == points.tiles.size
  require audit.are_faithful(read.ids, read.points, points, mesh.origin),
    are_within(read.faces, read.ids.size)
  require tiles.have_just(filed, read.faces_by_id(), points.bits)
  claim terms.is_resaved(read.points, read.faces, split.points, split.faces, mesh.origin, read.ids)

  parts.has_all_faces(split, points, filed, [], read.faces_by_id())
  prove split.faces.map(face => terms.spelled(face)) == split.faces
}

proof fn has_the_sums(outline: Outline, read: Reading, tiled: Summed) {
  require tiled.is_right(),
    tiled.pieces == outline.summaries,
    tiled.whole == outline.whole,
    tiled.points.size <= 1 << 32
  require terms.is_resaved(
    read.points, read.faces, tiled.points, tiled.faces, mesh.origin, read.ids,
  )
  claim agrees_with_general(outline, read)

  prove every slow: Scan {
    if slow.split.source.points == read.points and slow.split.source.faces == read.faces {
      outline.whole.sums == slow.whole.sums
        and is_permutation(
          slow.summaries.map(piece => piece.sums),
          outline.summaries.map(piece => piece.sums),
        )
    }
  } by {
    if slow.split.source.points == read.points and slow.split.source.faces == read.faces {
      meaning.sums_survive_resaving(slow.summed(), tiled, mesh.origin, read.ids)
    }
  }
}
