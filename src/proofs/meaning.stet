part of meaning

// A piece's summary is also that of any resaved copy, apart from where it is.
pub proof fn piece_survives(
  one: Summary,
  other: Summary,
  points: [Point],
  faces: [Face],
  new_points: [Point],
  new_faces: [Face],
  shift: Point,
  new_index: [u32],
) {
  require is_resaved(points, faces, new_points, new_faces, shift, new_index),
    describes(one, points, faces)
  claim describes(other, new_points, new_faces)
    == (other.sums == one.sums and is_shifted(one.bounds.low, other.bounds.low, shift))

  spec (low, new_low) = (one.bounds.low, other.bounds.low)
  used_alike(faces, new_faces, new_index, new_points.size)
  spec used = used_points(faces, points.size)
  spec new_used = used_points(new_faces, new_points.size)
  spec places = used.map(point => points[point])
  spec new_places = new_used.map(point => new_points[point])
  permutation_has_same_items(used.map(point => moved_to(new_index, point)), new_used)
  prove every point in places {
    any moved in new_places { is_shifted(point, moved, shift) }
  }

  prove every moved in new_places {
    any point in places { is_shifted(point, moved, shift) }
  }

  low_corner_moves(low, places, new_low, new_places, shift)
  if is_shifted(low, new_low, shift) {
    prove every i, at in new_index { place(new_points[at], new_low) == place(points[i], low) } by {
      place_survives(points[i], low, new_points[at], new_low, shift)
    }

    colors_survive(
      faces,
      points.map(_ => u64(0)),
      new_faces,
      new_points.map(_ => u64(0)),
      new_index,
      8,
    )
    colors_survive(
      faces,
      points.map(point => place(point, low)),
      new_faces,
      new_points.map(point => place(point, new_low)),
      new_index,
      8,
    )
    sums_survive(
      faces,
      plain_colors(points, faces),
      new_faces,
      plain_colors(new_points, new_faces),
      new_index,
    )
    sums_survive(
      faces,
      shape_colors(points, faces, low),
      new_faces,
      shape_colors(new_points, new_faces, new_low),
      new_index,
    )
  }
}

proof fn place_survives(point: Point, low: Point, moved: Point, new_low: Point, shift: Point) {
  require is_shifted(point, moved, shift), is_shifted(low, new_low, shift)
  claim place(moved, new_low) == place(point, low)

  unfold place(moved, new_low)
  unfold place(point, low)
}

proof fn low_corner_moves(
  low: Point,
  points: [Point],
  new_low: Point,
  new_points: [Point],
  shift: Point,
) {
  require is_low_corner(low, points)
  require every point in points {
    any moved in new_points { is_shifted(point, moved, shift) }
  }

  require every moved in new_points {
    any point in points { is_shifted(point, moved, shift) }
  }

  claim is_low_corner(new_low, new_points) == is_shifted(low, new_low, shift)
}

// Whether two lists have the same triangles, once the first's points are renumbered.
spec fn are_alike(faces: [Face], new_faces: [Face], new_index: [u32]) -> Bool {
  are_distinct(new_index)
    and are_within(faces, new_index.size)
    and is_permutation(by_ids(faces, new_index), new_faces.map(face => spelled(face)))
}

spec fn moved_to(new_index: [u32], point: Int) -> Int { new_index.get(point) else 0 }

spec fn are_carried(colors: [u64], new_colors: [u64], new_index: [u32]) -> Bool {
  colors.size == new_index.size and every i, at in new_index { new_colors.get(at) == colors[i] }
}

// Each face of either list is one of the other's.
proof fn faces_pair_off(faces: [Face], new_faces: [Face], new_index: [u32]) {
  require are_alike(faces, new_faces, new_index)
  claim every face in faces {
    any other in new_faces { with_ids(face, new_index).is_rotation_of(other) }
  }

  claim every other in new_faces {
    any face in faces { with_ids(face, new_index).is_rotation_of(other) }
  }

  permutation_has_same_items(by_ids(faces, new_index), new_faces.map(face => spelled(face)))
  prove every i, face in faces {
    by_ids(faces, new_index)[i] == spelled(with_ids(face, new_index))
  }

  prove every i, other in new_faces { new_faces.map(face => spelled(face))[i] == spelled(other) }
}

proof fn used_alike(faces: [Face], new_faces: [Face], new_index: [u32], new_count: Int) {
  require are_alike(faces, new_faces, new_index), every at in new_index { at < new_count }
  claim is_permutation(
    used_points(faces, new_index.size).map(point => moved_to(new_index, point)),
    used_points(new_faces, new_count),
  )

  faces_pair_off(faces, new_faces, new_index)
  prove every target: Int {
    used_points(faces, new_index.size).map(point => moved_to(new_index, point)).count_of(target)
      == used_points(new_faces, new_count).count_of(target)
  } by {
    used_once(new_faces, new_count, target)
    carried_once(faces, new_index, new_index.size, target)
    prove is_used(new_faces, target)
      == any i in 0..new_index.size { new_index[i] == target and is_used(faces, i) }
  }
}

proof fn used_once(faces: [Face], count: Int, point: Int) {
  decreases count
  claim used_points(faces, count).count_of(point)
    == Int(0 <= point < count and is_used(faces, point))

  if count > 0 { used_once(faces, count - 1, point) }
}

proof fn carried_once(faces: [Face], new_index: [u32], end: Int, target: Int) {
  require 0 <= end <= new_index.size, are_distinct(new_index)
  decreases end
  claim used_points(faces, end).map(point => moved_to(new_index, point)).count_of(target)
    == Int(any i in 0..end { new_index[i] == target and is_used(faces, i) })

  if end > 0 { carried_once(faces, new_index, end - 1, target) }
}

proof fn colors_survive(
  faces: [Face],
  seeds: [u64],
  new_faces: [Face],
  new_seeds: [u64],
  new_index: [u32],
  rounds: Int,
) {
  require are_alike(faces, new_faces, new_index), are_carried(seeds, new_seeds, new_index)
  decreases rounds
  claim are_carried(refined(faces, seeds, rounds), refined(new_faces, new_seeds, rounds), new_index)

  if rounds > 0 {
    colors_survive(faces, seeds, new_faces, new_seeds, new_index, rounds - 1)
    spec colors = refined(faces, seeds, rounds - 1)
    spec new_colors = refined(new_faces, new_seeds, rounds - 1)
    prove every i, at in new_index {
      gathered(new_faces, new_colors, at) == gathered(faces, colors, i)
    } by {
      gathered_alike(faces, colors, new_faces, new_colors, new_index, i)
    }
  }
}

proof fn gathered_alike(
  faces: [Face],
  colors: [u64],
  new_faces: [Face],
  new_colors: [u64],
  new_index: [u32],
  point: Int,
) {
  require are_alike(faces, new_faces, new_index), are_carried(colors, new_colors, new_index)
  require 0 <= point < new_index.size
  claim gathered(new_faces, new_colors, new_index[point]) == gathered(faces, colors, point)

  spec at = new_index[point]
  prove every face: Face {
    given(spelled(face), new_colors, at) == given(face, new_colors, at)
  } by {
    any_start(face, new_colors, at)
  }

  prove every face in faces {
    given(with_ids(face, new_index), new_colors, at) == given(face, colors, point)
  }

  permutation_sum(
    by_ids(faces, new_index),
    new_faces.map(face => spelled(face)),
    face => given(face, new_colors, at),
  )
  sum_of_map(
    faces,
    face => spelled(with_ids(face, new_index)),
    face => given(face, new_colors, at),
    face => given(face, colors, point),
  )
  sum_of_map(
    new_faces,
    face => spelled(face),
    face => given(face, new_colors, at),
    face => given(face, new_colors, at),
  )
}

proof fn sum_of_map<T: Exact, U: Exact>(
  items: [T],
  change: fn(T) -> U,
  after: fn(U) -> Int,
  before: fn(T) -> Int,
) {
  require every item in items { after(change(item)) == before(item) }
  decreases items.size
  claim items.map(change).sum(after) == items.sum(before)

  if items.size > 0 { sum_of_map(items[..items.size - 1], change, after, before) }
}

proof fn any_start(face: Face, colors: [u64], point: Int) {
  claim given(spelled(face), colors, point) == given(face, colors, point)
  claim ring_of(spelled(face), colors) == ring_of(face, colors)

  prove given(face.rotated(), colors, point) == given(face, colors, point)
  prove given(face.rotated().rotated(), colors, point) == given(face, colors, point)
  prove ring_of(face.rotated(), colors) == ring_of(face, colors)
  prove ring_of(face.rotated().rotated(), colors) == ring_of(face, colors)
}

proof fn sums_survive(
  faces: [Face],
  colors: [u64],
  new_faces: [Face],
  new_colors: [u64],
  new_index: [u32],
) {
  require are_alike(faces, new_faces, new_index), are_carried(colors, new_colors, new_index)
  claim color_sum(new_faces, new_colors) == color_sum(faces, colors)
  claim ring_sum(new_faces, new_colors) == ring_sum(faces, colors)

  used_alike(faces, new_faces, new_index, new_colors.size)
  permutation_sum(
    used_points(faces, new_index.size).map(point => moved_to(new_index, point)),
    used_points(new_faces, new_colors.size),
    point => color(new_colors, point),
  )
  sum_of_map(
    used_points(faces, new_index.size),
    point => moved_to(new_index, point),
    point => color(new_colors, point),
    point => color(colors, point),
  )

  prove every face: Face {
    ring_of(spelled(face), new_colors) == ring_of(face, new_colors)
  } by {
    any_start(face, new_colors, 0)
  }

  prove every face in faces {
    ring_of(with_ids(face, new_index), new_colors) == ring_of(face, colors)
  }

  permutation_sum(
    by_ids(faces, new_index),
    new_faces.map(face => spelled(face)),
    face => ring_of(face, new_colors),
  )
  sum_of_map(
    faces,
    face => spelled(with_ids(face, new_index)),
    face => ring_of(face, new_colors),
    face => ring_of(face, colors),
  )
  sum_of_map(
    new_faces,
    face => spelled(face),
    face => ring_of(face, new_colors),
    face => ring_of(face, new_colors),
  )
}

pub proof fn all_used(faces: [Face], points: [Point], colors: [u64]) {
  claim if colors.size == points.size and every point in 0..points.size { is_used(faces, point) } {
    used_points(faces, points.size).map(point => points[point]) == points
      and color_sum(faces, colors) == wrapped(colors.sum())
  }

  if colors.size == points.size and every point in 0..points.size { is_used(faces, point) } {
    prove used_points(faces, points.size) == range_list(0, points.size)
    prove range_list(0, points.size).map(point => color(colors, point)) == colors
  }
}
