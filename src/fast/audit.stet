// Checks the ids that a second scan's points were given, against the points as they were read.
// Faces are compared by ids alone, so a wrong one could make different triangles match. With this
// check, nothing has to be proved of how two scans' points are matched.
import parallel
import ../mesh { Point, is_shifted }
import ../terms { are_distinct }
import ./batches { Triples, points_of }
import ./cloud { Cloud, Placed, Sorted, are_tagged, ids_of }
import ./marks { is_marked, mark, no_marks }

// Whether each point has an id of its own, at which the cloud has it, moved back by the shift.
pub spec fn are_faithful(ids: [u32], read: [Point], points: Cloud, shift: Point) -> Bool {
  are_distinct(ids) and are_placed(ids, read, points, shift)
}

spec fn are_placed(ids: [u32], read: [Point], points: Cloud, shift: Point) -> Bool {
  ids.size == read.size and every i, id in ids {
    points.place(id) is some(place) and is_shifted(place, read[i], shift)
  }
}

// `sorted` has the points of a file's portions, tagged with their ids. Returns a mark for each id.
pub fn check_ids(
  ids: [u32],
  sorted: [Sorted],
  _portions: ProofOnly<List<Triples>>,
  points: Cloud,
  shift: Point,
) -> List<u64> {
  proved require are_tagged(sorted, _portions, ids)
  claim are_faithful(ids, points_of(_portions), points, shift) and are_taken(ids, result)
  claim every id in ids { id < points.size() }

  (taken, are_right) = parallel.both_complete(
    () => taken_once(ids, points.size()),
    () => check_places(sorted, points, shift),
  )

  if not are_right { panic("a point's id is that of another place") }
  proof portions_add_up(ids, sorted, _portions, points, shift, sorted.size)
  taken else panic("two points have one id")
}

proof fn portions_add_up(
  ids: [u32],
  sorted: [Sorted],
  portions: [Triples],
  points: Cloud,
  shift: Point,
  end: Int,
) {
  require are_tagged(sorted, portions, ids), 0 <= end <= portions.size
  require every portion in sorted {
    every item in portion.items { is_placed(item, points, shift) }
  }

  decreases end
  claim points_of(portions[..end]).size <= ids.size
    and are_placed(
      ids[..points_of(portions[..end]).size],
      points_of(portions[..end]),
      points,
      shift,
    )

  if end > 0 {
    portions_add_up(ids, sorted, portions, points, shift, end - 1)
    prove points_of(portions[..end]) == points_of(portions[..end - 1]) + portions[end - 1].points()
  }
}

pub spec fn are_taken(ids: [u32], taken: [u64]) -> Bool {
  every id in ids { is_marked(taken, id) }
}

// Returns a mark for each id, unless one is there twice or is out of range.
pub fn taken_once(ids: [u32], id_count: Size) -> List<u64>? {
  claim if result is some(taken) {
    are_distinct(ids) and are_taken(ids, taken) and every id in ids { id < id_count }
  }

  var taken = no_marks(id_count)
  for id in ids {
    if id >= id_count or not mark(edit taken, id) { return none }
  }

  taken
}

spec fn is_placed(item: Placed, points: Cloud, shift: Point) -> Bool {
  points.place(item.tag) is some(place) and is_shifted(place, item.spot.point(), shift)
}

// The items under one key have ids that are close, so going key by key keeps those in the cache.
fn check_places(sorted: [Sorted], points: Cloud, shift: Point) -> Bool {
  claim if result {
    every portion in sorted {
      every item in portion.items { is_placed(item, points, shift) }
    }
  }

  key_count = sorted[0].starts.size - 1
  if not sorted.all(
    portion => portion.starts[0] == 0 and portion.starts[key_count] == portion.items.size
  ) {
    return false
  }

  are_right = parallel.filled_by(key_count, key => check_key(sorted, key, points, shift))
  if are_right.has(false) { return false }
  prove every portion in sorted {
    every item in portion.items { is_placed(item, points, shift) }
  } by {
    prove every key in 0..key_count { is_key_placed(portion, key, points, shift) }
  }

  true
}

spec fn is_key_placed(portion: Sorted, key: Int, points: Cloud, shift: Point) -> Bool {
  0 <= key < portion.starts.size - 1
    and portion.starts[key] <= portion.starts[key + 1] <= portion.items.size
    and every at in portion.starts[key]..portion.starts[key + 1] {
      is_placed(portion.items[at], points, shift)
    }
}

fn check_key(sorted: [Sorted], key: Int, points: Cloud, shift: Point) -> Bool {
  claim if result {
    every portion in sorted { is_key_placed(portion, key, points, shift) }
  }

  if points.tiles.get(key) is some(spots) {
    for at in 0..spots.size by 5 { spots.prefetch(at) }
  }

  for k, portion in sorted {
    if sorted.get(k + 2) is some(later) { later.prefetch(key) }
    for item in portion.under(key) {
      if points.spot(item.tag).point().plus(shift) != item.spot.point() { return false }
    }
  }

  true
}
