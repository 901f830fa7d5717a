part of meaning

// A piece's summary is also that of any resaved copy, apart from where it is.
pub proof fn piece_survives(
  one: Summary,
  other: Summary,
  points: [Point],
  faces: [Face],
  new_points: [Point],
  new_faces: [Face],
  shift: Point,
  new_index: [u32],
) {
  require is_resaved(points, faces, new_points, new_faces, shift, new_index),
    describes(one, points, faces)
  claim describes(other, new_points, new_faces)
    == (other.sums == one.sums and is_shifted(one.bounds.low, other.bounds.low, shift))

  spec (low, new_low) = (one.bounds.low, other.bounds.low)
  used_alike(faces, new_faces, new_index, new_points.size)
  spec used = used_points(faces, points.size)
  spec new_used = used_points(new_faces, new_points.size)
  spec places = used.map(point => points[point])
  spec new_places = new_used.map(point => new_points[point])

  prove every moved in new_places {
    any point in places { is_shifted(point, moved, shift) }
  }

  low_corner_moves(low, places, new_low, new_places, shift)
  if is_shifted(low, new_low, shift) {
    prove every i, at in new_index { place(new_points[at], new_low) == place(points[i], low) }

    colors_survive(
      faces,
      points.map(_ => u64(0)),
      new_faces,
      new_points.map(_ => u64(0)),
      new_index,
      8,
    )
    colors_survive(
      faces,
      points.map(point => place(point, low)),
      new_faces,
      new_points.map(point => place(point, new_low)),
      new_index,
      8,
    )
    sums_survive(
      faces,
      plain_colors(points, faces),
      new_faces,
      plain_colors(new_points, new_faces),
      new_index,
    )
    sums_survive(
      faces,
      shape_colors(points, faces, low),
      new_faces,
      shape_colors(new_points, new_faces, new_low),
      new_index,
    )
  }
}

proof fn place_survives(point: Point, low: Point, moved: Point, new_low: Point, shift: Point) {
  require is_shifted(point, moved, shift), is_shifted(low, new_low, shift)
  claim place(moved, new_low) == place(point, low)
}

proof fn low_corner_moves(
  low: Point,
  points: [Point],
  new_low: Point,
  new_points: [Point],
  shift: Point,
) {
  require is_low_corner(low, points)
  require every point in points {
    any moved in new_points { is_shifted(point, moved, shift) }
  }

  require every moved in new_points {
    any point in points { is_shifted(point, moved, shift) }
  }

  claim is_low_corner(new_low, new_points) == is_shifted(low, new_low, shift)
}

// Whether two lists have the same triangles, once the first's points are renumbered.
spec fn are_alike(faces: [Face], new_faces: [Face], new_index: [u32]) -> Bool {
  are_distinct(new_index)
    and are_within(faces, new_index.size)
    and is_permutation(by_ids(faces, new_index), new_faces.map(face => spelled(face)))
}

spec fn moved_to(new_index: [u32], point: Int) -> Int { new_index.get(point) else 0 }

spec fn are_carried(colors: [u64], new_colors: [u64], new_index: [u32]) -> Bool {
  colors.size == new_index.size and every i, at in new_index { new_colors.get(at) == colors[i] }
}

// Each face of either list is one of the other's.
proof fn faces_pair_off(faces: [Face], new_faces: [Face], new_index: [u32]) {
  require are_alike(faces, new_faces, new_index)
  claim every face in faces {
    any other in new_faces { with_ids(face, new_index).is_rotation_of(other) }
  }

  claim every other in new_faces {
    any face in faces { with_ids(face, new_index).is_rotation_of(other) }
  }
}

proof fn used_alike(faces: [Face], new_faces: [Face], new_index: [u32], new_count: Int) {
  require are_alike(faces, new_faces, new_index), every at in new_index { at < new_count }
  claim is_permutation(
    used_points(faces, new_index.size).map(point => moved_to(new_index, point)),
    used_points(new_faces, new_count),
  )

  faces_pair_off(faces, new_faces, new_index)
  prove every target: Int {
    used_points(faces, new_index.size).map(point => moved_to(new_index, point)).count_of(target)
      == used_points(new_faces, new_count).count_of(target)
  } by {
    used_once(new_faces, new_count, target)
    carried_once(faces, new_index, new_index.size, target)
    prove is_used(new_faces, target)
      == any i in 0..new_index.size { new_index[i] == target and is_used(faces, i) }
  }
}

pub proof fn used_once(faces: [Face], count: Int, point: Int) {
  decreases count
  claim used_points(faces, count).count_of(point)
    == Int(0 <= point < count and is_used(faces, point))

  if count > 0 { used_once(faces, count - 1, point) }
}

proof fn carried_once(faces: [Face], new_index: [u32], end: Int, target: Int) {
  require 0 <= end <= new_index.size, are_distinct(new_index)
  decreases end
  claim used_points(faces, end).map(point => moved_to(new_index, point)).count_of(target)
    == Int(any i in 0..end { new_index[i] == target and is_used(faces, i) })

  if end > 0 { carried_once(faces, new_index, end - 1, target) }
}

proof fn colors_survive(
  faces: [Face],
  seeds: [u64],
  new_faces: [Face],
  new_seeds: [u64],
  new_index: [u32],
  rounds: Int,
) {
  require are_alike(faces, new_faces, new_index), are_carried(seeds, new_seeds, new_index)
  decreases rounds
  claim are_carried(refined(faces, seeds, rounds), refined(new_faces, new_seeds, rounds), new_index)

  if rounds > 0 {
    colors_survive(faces, seeds, new_faces, new_seeds, new_index, rounds - 1)
    spec colors = refined(faces, seeds, rounds - 1)
    spec new_colors = refined(new_faces, new_seeds, rounds - 1)
    prove every i, at in new_index {
      gathered(new_faces, new_colors, at) == gathered(faces, colors, i)
    } by {
      gathered_alike(faces, colors, new_faces, new_colors, new_index, i)
    }
  }
}

proof fn gathered_alike(
  faces: [Face],
  colors: [u64],
  new_faces: [Face],
  new_colors: [u64],
  new_index: [u32],
  point: Int,
) {
  require are_alike(faces, new_faces, new_index), are_carried(colors, new_colors, new_index)
  require 0 <= point < new_index.size
  claim gathered(new_faces, new_colors, new_index[point]) == gathered(faces, colors, point)

  spec at = new_index[point]
  prove every face: Face {
    given(spelled(face), new_colors, at) == given(face, new_colors, at)
  } by {
    any_start(face, new_colors, at)
  }

  prove every face in faces {
    given(with_ids(face, new_index), new_colors, at) == given(face, colors, point)
  }

  // What a point gathers is a sum, so the faces' order doesn't matter.
  permutation_sum(
    by_ids(faces, new_index),
    new_faces.map(face => spelled(face)),
    face => given(face, new_colors, at),
  )
  sum_of_map(
    faces,
    face => spelled(with_ids(face, new_index)),
    face => given(face, new_colors, at),
    face => given(face, colors, point),
  )
}

pub proof fn sum_of_map<T: Exact, U: Exact>(
  items: [T],
  change: fn(T) -> U,
  after: fn(U) -> Int,
  before: fn(T) -> Int,
) {
  require every item in items { after(change(item)) == before(item) }
  decreases items.size
  claim items.map(change).sum(after) == items.sum(before)

  if items.size > 0 { sum_of_map(items[..items.size - 1], change, after, before) }
}

proof fn any_start(face: Face, colors: [u64], point: Int) {
  claim given(spelled(face), colors, point) == given(face, colors, point)
  claim ring_of(spelled(face), colors) == ring_of(face, colors)

  prove given(face.rotated(), colors, point) == given(face, colors, point)
  prove given(face.rotated().rotated(), colors, point) == given(face, colors, point)
  prove ring_of(face.rotated(), colors) == ring_of(face, colors)
  prove ring_of(face.rotated().rotated(), colors) == ring_of(face, colors)
}

proof fn sums_survive(
  faces: [Face],
  colors: [u64],
  new_faces: [Face],
  new_colors: [u64],
  new_index: [u32],
) {
  require are_alike(faces, new_faces, new_index), are_carried(colors, new_colors, new_index)
  claim color_sum(new_faces, new_colors) == color_sum(faces, colors)
  claim ring_sum(new_faces, new_colors) == ring_sum(faces, colors)

  used_alike(faces, new_faces, new_index, new_colors.size)
  sum_of_map(
    used_points(faces, new_index.size),
    point => moved_to(new_index, point),
    point => color(new_colors, point),
    point => color(colors, point),
  )

  prove every face: Face {
    ring_of(spelled(face), new_colors) == ring_of(face, new_colors)
  } by {
    any_start(face, new_colors, 0)
  }

  prove every face in faces {
    ring_of(with_ids(face, new_index), new_colors) == ring_of(face, colors)
  }

  sum_of_map(
    faces,
    face => spelled(with_ids(face, new_index)),
    face => ring_of(face, new_colors),
    face => ring_of(face, colors),
  )
  sum_of_map(
    new_faces,
    face => spelled(face),
    face => ring_of(face, new_colors),
    face => ring_of(face, new_colors),
  )
}

pub proof fn all_used(faces: [Face], points: [Point], colors: [u64]) {
  claim if colors.size == points.size and every point in 0..points.size { is_used(faces, point) } {
    used_points(faces, points.size).map(point => points[point]) == points
      and color_sum(faces, colors) == wrapped(colors.sum())
  }

  if colors.size == points.size and every point in 0..points.size { is_used(faces, point) } {
    prove used_points(faces, points.size) == range_list(0, points.size)
  }
}

// The piece of the resaved mesh that a face went to.
spec fn new_label(face: Face, other: Summed, new_index: [u32]) -> Int {
  other.labels.get(moved_to(new_index, face.a)) else 0
}

// For each piece, the one that its first face went to.
spec fn partners_of(one: Summed, other: Summed, new_index: [u32]) -> [Int] {
  range_list(0, one.pieces.size).map(index => {
    if labeled(one.faces, one.labels, index).first() is some(face) {
      new_label(face, other, new_index)
    } else {
      0
    }
  })
}

// Two faces are in one piece after resaving just if they were before.
proof fn labels_agree(one: Summed, other: Summed, new_index: [u32]) {
  require are_alike(one.faces, other.faces, new_index),
    every at in new_index { at < other.labels.size }
  require one.labels.size == new_index.size, max(one.labels.size, other.labels.size) <= 1 << 32
  require are_pieces(one.faces, one.labels, one.pieces.size),
    are_pieces(other.faces, other.labels, other.pieces.size)
  claim every face in one.faces { keeps_together([with_ids(face, new_index)], other.labels) }
  claim every face in one.faces {
    every next in one.faces {
      (one.labels[face.a] == one.labels[next.a])
        == (new_label(face, other, new_index) == new_label(next, other, new_index))
    }
  }

  faces_pair_off(one.faces, other.faces, new_index)

  // Each mesh's labels, carried over to the other, keep its faces together, and so divide none of
  // its pieces.
  spec forward = new_index.map(at => other.labels[at])
  prove keeps_together(one.faces, forward)
  prove divides_none(one.faces, one.labels, forward)

  spec back = range_list(0, other.labels.size).map(at => label_before(one.labels, new_index, at))
  prove every i, at in new_index { back[at] == one.labels[i] }
  prove keeps_together(other.faces, back)
  prove divides_none(other.faces, other.labels, back)
}

spec fn label_before(labels: [u32], new_index: [u32], at: Int) -> u32 {
  if new_index.find_where(each_at => each_at == at) is some(i) { labels.get(i) else 0 } else { 0 }
}

proof fn has_a_face(summed: Summed, index: Int) {
  require summed.is_right(), 0 <= index < summed.pieces.size
  claim labeled(summed.faces, summed.labels, index).first() is some(face)
    and summed.faces.has(face)
    and summed.labels.get(face.a) is some(label)
    and label == index

  spec own = labeled(summed.faces, summed.labels, index)
  prove is_used(own, used_points(own, summed.points.size)[0])
}

// Each piece becomes one of the resaved mesh's, with the same sums.
proof fn pieces_pair_off(one: Summed, other: Summed, shift: Point, new_index: [u32]) {
  require one.is_right(), other.is_right(), max(one.points.size, other.points.size) <= 1 << 32
  require is_resaved(one.points, one.faces, other.points, other.faces, shift, new_index)

  spec partners = partners_of(one, other, new_index)
  claim is_permutation(partners, range_list(0, other.pieces.size))
  claim every index, partner in partners {
    0 <= partner < other.pieces.size and is_moved(one.pieces[index], other.pieces[partner], shift)
  }

  labels_agree(one, other, new_index)
  faces_pair_off(one.faces, other.faces, new_index)
  prove every index, partner in partners {
    any face in one.faces {
      one.labels[face.a] == index and new_label(face, other, new_index) == partner
    }
  } by {
    has_a_face(one, index)
  }

  prove every face in one.faces {
    partners[one.labels[face.a]] == new_label(face, other, new_index)
  }

  prove every partner in partners { 0 <= partner < other.pieces.size }
  prove every j in 0..partners.size {
    every i in 0..j { partners[i] != partners[j] }
  }

  prove every piece in 0..other.pieces.size { partners.has(piece) } by { has_a_face(other, piece) }
  is_reordering(partners, other.pieces.size)

  prove every index, partner in partners {
    is_moved(one.pieces[index], other.pieces[partner], shift)
  } by {
    spec own = labeled(one.faces, one.labels, index)
    spec new_own = labeled(other.faces, other.labels, partner)

    piece_is_alike(one.faces, one.labels, index, other.faces, other.labels, partner, new_index)
    piece_survives(
      one.pieces[index],
      other.pieces[partner],
      one.points,
      own,
      other.points,
      new_own,
      shift,
      new_index,
    )
  }
}

spec fn is_moved(one: Summary, other: Summary, shift: Point) -> Bool {
  other.sums == one.sums and is_shifted(one.bounds.low, other.bounds.low, shift)
}

proof fn is_reordering(indexes: [Int], count: Int) {
  require every index in indexes { 0 <= index < count },
    every index in 0..count { indexes.has(index) }
  require every j in 0..indexes.size {
    every i in 0..j { indexes[i] != indexes[j] }
  }

  claim is_permutation(indexes, range_list(0, count))

  prove every index: Int { indexes.count_of(index) <= 1 }
  prove every index: Int {
    range_list(0, count).count_of(index) == Int(0 <= index < count)
  }
}

proof fn piece_is_alike(
  faces: [Face],
  labels: [u32],
  piece: Int,
  new_faces: [Face],
  new_labels: [u32],
  new_piece: Int,
  new_index: [u32],
) {
  require are_alike(faces, new_faces, new_index),
    keeps_together(faces, labels),
    keeps_together(new_faces, new_labels)
  require every face in faces {
    keeps_together([with_ids(face, new_index)], new_labels)
      and (labels[face.a] == piece) == (new_labels[with_ids(face, new_index).a] == new_piece)
  }

  claim are_alike(
    labeled(faces, labels, piece),
    labeled(new_faces, new_labels, new_piece),
    new_index,
  )

  labeled_by_ids(faces, labels, piece, new_labels, new_piece, new_index)
  labeled_spelled(new_faces, new_labels, new_piece)
}

proof fn labeled_by_ids(
  faces: [Face],
  labels: [u32],
  piece: Int,
  new_labels: [u32],
  new_piece: Int,
  new_index: [u32],
) {
  require are_within(faces, labels.size)
  require every face in faces {
    keeps_together([with_ids(face, new_index)], new_labels)
      and (labels[face.a] == piece) == (new_labels[with_ids(face, new_index).a] == new_piece)
  }

  decreases faces.size
  claim by_ids(labeled(faces, labels, piece), new_index)
    == labeled(by_ids(faces, new_index), new_labels, new_piece)

  if faces.size > 0 {
    labeled_by_ids(faces[..faces.size - 1], labels, piece, new_labels, new_piece, new_index)
  }
}

proof fn labeled_spelled(faces: [Face], labels: [u32], piece: Int) {
  require keeps_together(faces, labels)
  decreases faces.size
  claim labeled(faces, labels, piece).map(face => spelled(face))
    == labeled(faces.map(face => spelled(face)), labels, piece)

  if faces.size > 0 { labeled_spelled(faces[..faces.size - 1], labels, piece) }
}

// `paired` has the resaved mesh's pieces in the order of the first's.
proof fn totals_survive(
  whole: Summary,
  pieces: [Summary],
  new_whole: Summary,
  paired: [Summary],
  new_pieces: [Summary],
  shift: Point,
) {
  require is_total(whole, pieces),
    is_total(new_whole, new_pieces),
    is_permutation(paired, new_pieces)
  require paired.size == pieces.size, every i, piece in pieces { is_moved(piece, paired[i], shift) }
  claim new_whole.sums == whole.sums
  claim is_permutation(pieces.map(piece => piece.sums), new_pieces.map(piece => piece.sums))

  prove pieces.map(piece => piece.sums) == paired.map(piece => piece.sums)

  permutation_map(paired, new_pieces, piece => piece.sums)

  spec (low, new_low) = (whole.bounds.low, new_whole.bounds.low)
  spec lows = pieces.map(piece => piece.bounds.low)
  spec new_lows = new_pieces.map(piece => piece.bounds.low)
  permutation_has_same_items(paired, new_pieces)
  prove every point in lows {
    any moved in new_lows { is_shifted(point, moved, shift) }
  }

  prove every moved in new_lows {
    any point in lows { is_shifted(point, moved, shift) }
  }

  low_corner_moves(low, lows, new_low, new_lows, shift)

  prove every i, piece in pieces { share_of(paired[i], new_low) == share_of(piece, low) } by {
    place_survives(piece.bounds.low, low, paired[i].bounds.low, new_low, shift)
  }

  spec shares = pieces.map(piece => share_of(piece, low))
  prove shares == paired.map(piece => share_of(piece, new_low))
  permutation_map(paired, new_pieces, piece => share_of(piece, new_low))
}
