// Finds one tile's parts, which are the groups of points that its own inner faces join.
import ../mesh { Point }
import ../terms { are_lows }
import ./cloud { Spot, max_tile_size }
import ./tiles { Inner, Slot }

// Some points in a row that are in one part, and the inner faces that start at them. Nearly all of
// a tile is in a few long runs.
pub data Run { part: u32, start: u32, end: u32, face_start: u32, face_end: u32 }

// The parts of one tile, which are counted from 0 here, and from `first_part` in the whole scan.
pub data Labels { first_part: u32, part_count: u16, of_point: List<u16>, runs: List<Run> }

pub data Compact { low: Spot, high: Spot, face_count: u32 }

// Whether the runs cover a tile's points and inner faces in order, each within one part.
pub spec fn Labels.has_runs(self, faces: [Inner]) -> Bool {
  are_runs(@runs, @of_point, faces, @of_point.size, faces.size)
    and (every part in @of_point { part < @part_count })
    and every face in faces {
      is_in_part(face, @of_point, @of_point.get(face.a / 2) else 0)
    }
}

// What that says of the points alone.
pub spec fn Labels.has_point_runs(self) -> Bool {
  ends_of(@runs, @runs.size).0 == @of_point.size and every k, run in @runs {
    run.start == ends_of(@runs, k).0
      and run.start < run.end <= @of_point.size
      and every point in run.start..run.end { @of_point[point] == run.part }
  }
}

pub spec fn are_runs(
  runs: [Run],
  of_point: [u16],
  faces: [Inner],
  end: Int,
  face_end: Int,
) -> Bool {
  ends_of(runs, runs.size) == (end, face_end) and every k, run in runs {
    (Int(run.start), Int(run.face_start)) == ends_of(runs, k)
      and run.start < run.end <= of_point.size
      and run.face_start <= run.face_end <= faces.size
      and (every point in run.start..run.end { of_point[point] == run.part })
      and every at in run.face_start..run.face_end { is_in_part(faces[at], of_point, run.part) }
  }
}

// How many points and faces the first runs cover.
pub spec fn ends_of(runs: [Run], count: Int) -> (Int, Int) {
  if runs.get(count - 1) is some(run) { (Int(run.end), Int(run.face_end)) } else { (0, 0) }
}

pub spec fn is_in_part(face: Inner, of_point: [u16], part: Int) -> Bool {
  is_at_part(face.a, of_point, part)
    and is_at_part(face.b, of_point, part)
    and is_at_part(face.c, of_point, part)
}

spec fn is_at_part(slot: Int, of_point: [u16], part: Int) -> Bool {
  slot % 2 == 0 and 0 <= slot / 2 < of_point.size and of_point[slot / 2] == part
}

// Whether a labeling of a tile's points gives each face's corners one label.
pub spec fn keeps_inner(faces: [Inner], other: [u32]) -> Bool {
  every face in faces {
    are_alike(other, face.a, face.b) and are_alike(other, face.a, face.c)
  }
}

spec fn are_alike(other: [u32], slot: Int, other_slot: Int) -> Bool {
  other.get(slot / 2) == other.get(other_slot / 2)
}

// Whether no part has points that its faces don't join.
pub spec fn Labels.is_joined_by(self, faces: [Inner]) -> Bool {
  every other: List<u32> {
    if keeps_inner(faces, other) { divides_no_part(@of_point, other) }
  }
}

pub spec fn divides_no_part(of_point: [u16], other: [u32]) -> Bool {
  every p, part in of_point {
    every q, its_part in of_point { part != its_part or other.get(p) == other.get(q) }
  }
}

pub spec fn lows_of(extents: [Compact]) -> [Point] { extents.map(extent => extent.low.point()) }

pub spec fn points_at(spots: [Spot]) -> [Point] { spots.map(spot => spot.point()) }

// Also returns each part's bounds, and how many inner faces it has.
pub fn label(spots: [Spot], faces: [Inner]) -> (Labels, List<Compact>) {
  claim is_labeling(result.0, result.1, spots, faces)

  (of_point, part_count) = number_parts(faces, spots.size)
  runs = find_runs(of_point, faces)
  extents = measure(runs, spots, of_point, faces)
  if extents.size != part_count { panic("each part has a run") }
  (Labels { first_part: 0, part_count, of_point, runs }, extents)
}

pub spec fn is_labeling(labels: Labels, extents: [Compact], spots: [Spot], faces: [Inner]) -> Bool {
  labels.of_point.size == spots.size
    and extents.size == labels.part_count
    and labels.has_runs(faces)
    and labels.is_joined_by(faces)
    and are_measured(extents, spots, labels.of_point, faces, spots.size, faces.size)
}

// Whether the extents have the low corners of the first points, and count some of the first faces
// just if their parts have any.
spec fn are_measured(
  extents: [Compact],
  spots: [Spot],
  of_point: [u16],
  faces: [Inner],
  end: Int,
  face_end: Int,
) -> Bool {
  0 <= end <= min(spots.size, of_point.size)
    and 0 <= face_end <= faces.size
    and (every point in 0..end { of_point[point] < extents.size })
    and are_lows(lows_of(extents), points_at(spots), of_point, end)
    and every part, extent in extents {
      (extent.face_count > 0) == any at in 0..face_end { is_in_part(faces[at], of_point, part) }
    }
}

fn number_parts(faces: [Inner], size: Size) -> (List<u16>, u16) {
  claim result.0.size == size
  claim every other: List<u32> {
    if keeps_inner(faces, other) { divides_no_part(result.0, other) }
  }

  parents = join_points(faces)
  var of_point = List.filled(size, u16(0)), count: u16 = 0
  for point in 0..size {
    invariant of_point.size == size and every p in 0..point { of_point[p] < count }
    invariant every other: List<u32> {
      if keeps_inner(faces, other) { divides_no_part(of_point[..point], other) }
    }

    parent = parents[2 * point] / 2
    of_point[point] = if parent == point { count } else { of_point[..point][parent] }
    count += u16(parent == point)
  }

  (of_point, count)
}

// This checks that no face is in two parts, so the joining only has to be proved not to go too far.
fn find_runs(of_point: [u16], faces: [Inner]) -> List<Run> {
  claim are_runs(result, of_point, faces, of_point.size, faces.size)
  claim every face in faces { is_in_part(face, of_point, of_point.get(face.a / 2) else 0) }

  var runs = List<Run>(), start: Size = 0, face_start: Size = 0
  while start < of_point.size {
    invariant start <= of_point.size
      and face_start <= faces.size
      and are_runs(runs, of_point, faces, start, face_start)
    invariant every at in 0..face_start {
      is_in_part(faces[at], of_point, of_point.get(faces[at].a / 2) else 0)
    }

    part = of_point[start]
    end = start + run_length(of_point[start..])
    face_end = face_start + count_before(faces[face_start..], 2 * end)
    if not are_in_part(faces[face_start..face_end], of_point, part) {
      panic("a face is in one part")
    }

    runs.push(Run {
      part,
      start: u32(start),
      end: u32(end),
      face_start: u32(face_start),
      face_end: u32(face_end),
    })

    (start, face_start) = (end, face_end)
  }

  if face_start != faces.size { panic("each face starts at a point") }
  runs
}

fn are_in_part(faces: [Inner], of_point: [u16], part: u16) -> Bool {
  claim if result {
    every face in faces { is_in_part(face, of_point, part) }
  }

  var wrong: u16 = 0
  for i, face in faces {
    invariant if wrong == 0 {
      every done in faces[..i] { is_in_part(done, of_point, part) }
    }

    odd = (face.a | face.b | face.c) & 1
    apart =
      (of_point[face.a / 2] ^ part) | (of_point[face.b / 2] ^ part) | (of_point[face.c / 2] ^ part)
    wrong |= odd | apart
  }

  wrong == 0
}

fn measure(runs: [Run], spots: [Spot], of_point: [u16], faces: [Inner]) -> List<Compact> {
  proved require of_point.size == spots.size
    and are_runs(runs, of_point, faces, spots.size, faces.size)
  claim are_measured(result, spots, of_point, faces, spots.size, faces.size)

  var extents = List<Compact>()
  for k, run in runs {
    invariant are_measured(extents, spots, of_point, faces, ends_of(runs, k).0, ends_of(runs, k).1)
    invariant every at in 0..ends_of(runs, k).1 {
      of_point.get(faces[at].a / 2) is some(part) and part < extents.size
    }

    spec before = extents
    if run.part == extents.size {
      extents.push(Compact { low: spots[run.start], high: spots[run.start], face_count: 0 })
    }

    extents[run.part].include(spots, run.start, run.end)
    extents[run.part].face_count += run.face_end - run.face_start
    proof terms.lows_grow(
      lows_of(before),
      lows_of(extents),
      points_at(spots),
      of_point,
      run.start,
      run.end,
      run.part,
    )
    prove run.face_start == run.face_end or is_in_part(faces[run.face_start], of_point, run.part)
  }

  extents
}

// Whether each point's parent has its label, in any labeling that keeps the faces together.
spec fn are_kin(parents: [Slot], faces: [Inner]) -> Bool {
  every other: List<u32> {
    if keeps_inner(faces, other) {
      every slot, parent in parents { are_alike(other, slot, parent) }
    }
  }
}

spec fn is_kin(slot: Int, other_slot: Int, faces: [Inner]) -> Bool {
  every other: List<u32> {
    if keeps_inner(faces, other) { are_alike(other, slot, other_slot) }
  }
}

// Union-find by slots. Each point's parent is never after it, so a group's root is its first point.
fn join_points(faces: [Inner]) -> List<Slot> {
  claim are_kin(result, faces)

  var all = List<Slot>.filled_by(2 * max_tile_size, slot => u16(slot / 2 * 2))
  edit parents = all[..2 * max_tile_size]

  // In the order of a sweep, following each point's lowest neighbor does nearly all the joining.
  for face in reverse faces { (parents[face.b], parents[face.c]) = (face.a, face.a) }

  for slot in 0..max_tile_size { parents[2 * slot] = parents[parents[2 * slot]] }

  for face in faces {
    invariant are_kin(parents, faces)

    (a, b, c) = (parents[parents[face.a]], parents[parents[face.b]], parents[parents[face.c]])
    if (a ^ b) | (a ^ c) == 0 { continue }
    roots = [
      root(edit parents, a, faces),
      root(edit parents, b, faces),
      root(edit parents, c, faces),
    ]
    lowest = min(roots[0], min(roots[1], roots[2]))
    prove every each_root in roots { is_kin(each_root, face.a, faces) }
    for each_root in roots { parents[each_root] = lowest }

    for corner in [face.a, face.b, face.c] { parents[parents[corner]] = lowest }
  }

  all
}

inline fn root(edit parents: [Slot], slot: Slot, _faces: [Inner]) -> Slot {
  proved require are_kin(parents, _faces)
  claim are_kin(parents, _faces) and is_kin(result, slot, _faces)

  var at = slot
  while parents[at] != at {
    parents[at] = parents[parents[at]]
    at = parents[at]
  }

  at
}

simd fn run_length(labels: [u16]) -> Int {
  claim 0 < result <= labels.size and every i in 0..result { labels[i] == labels[0] }

  first = labels[0]
  for i, other in labels {
    if other != first { return i }
  }

  labels.size
}

// Counts the faces that start before a slot. It looks near the front first, since most runs are
// short.
fn count_before(faces: [Inner], slot: Int) -> Int {
  var reach = 8
  while reach < faces.size and faces[reach].a < slot { reach *= 8 }
  faces.first_items(reach).partition_point(face => face.a < slot)
}

simd fn Compact.include(edit self, spots: [Spot], start: Size, end: Size) {
  require start <= end <= spots.size
  claim @face_count == old @face_count
  claim terms.is_lowered(@low.point(), (old @low).point(), points_at(spots), start, end)

  var low_x = @low.x, low_y = @low.y, low_z = @low.z
  var high_x = @high.x, high_y = @high.y, high_z = @high.z
  for at in start..end {
    spot = spots[at]
    (low_x, low_y, low_z) = (min(low_x, spot.x), min(low_y, spot.y), min(low_z, spot.z))
    (high_x, high_y, high_z) = (max(high_x, spot.x), max(high_y, spot.y), max(high_z, spot.z))
  }

  @low = Spot { x: low_x, y: low_y, z: low_z }
  @high = Spot { x: high_x, y: high_y, z: high_z }
}
