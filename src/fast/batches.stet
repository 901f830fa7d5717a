// Reads an OBJ file in batches on all cores, without holding its text: first the points, and then
// the faces. It gives up on a file that isn't a good mesh, and obj.stet then says what's wrong. A
// mesh that's already in memory is handed out in the same batches.
import cores
import io
import parallel
import cpu/simd
import cpu/simd512
import ../mesh { Face, Mesh, Point }
import ../obj { Numbering }
import ../refusal
import ../terms { is_within, with_ids }
import ./lines { Group, Window }
import ../source { Source }

// A scan, as the fast code takes it.
pub type Input = obj(Source) | mesh(Mesh)

// The input is one that the fast code doesn't handle, so the general code has to.
pub data Unusual {}

// A batch that was taken to hold only faces may have had points.
pub data TooHasty {}

pub data Settings {
  batch_size: Size where it > 0 = 1 << 19,  // In bytes.

  // Nearly every file has all of its points first, so a batch that starts with a face isn't
  // searched for points. That's checked when its faces are read.
  is_hasty: Bool = true,
}

// The coordinates of one batch's points, which are called a portion, or the ids of some faces'
// corners.
pub data Triples { first: List<i32> = [], second: List<i32> = [], third: List<i32> = [] }

// Some faces by the ids of their corners, and the same faces as the file has them.
pub data Faces { corners: Triples, written: ProofOnly<List<Face>> }

// The lines that start in one range of a file, or a range of a mesh's faces.
pub type Batch { start: Size, end: Size, points_before: Size, point_count: Size, has_faces: Bool }

// What it takes to read a file's faces, once its points have been read.
pub type Plan { pub readonly batches: List<Batch>, pub readonly point_count: Size }

// Enough to find the start of a line in most files.
const probe_size = 256

// About how many bytes a point or a face takes in an OBJ file.
const item_size = 24

// In bytes. For a mesh, it's a guess at those of its OBJ file.
pub fn Input.size(self) -> Size {
  match self {
    :obj(file) => file.size()
    :mesh(whole) => item_size * (whole.points.size + whole.faces.size)
  }
}

pub fn Triples.size(self) -> Size { @first.size }

pub fn Triples.point(self, index: Int) -> Point {
  Point { x: @first[index], y: @second[index], z: @third[index] }
}

pub spec fn Triples.points(self) -> [Point] {
  range_list(0, @size()).map(i => {
    Point { x: @first[i], y: @second.get(i) else 0, z: @third.get(i) else 0 }
  })
}

// A file's points, in order.
pub spec fn points_of(portions: [Triples]) -> [Point] {
  portions.flat_map(portion => portion.points())
}

pub spec fn Triples.face(self, index: Int) -> Face {
  Face {
    a: u32.wrap(@first.get(index) else 0),
    b: u32.wrap(@second.get(index) else 0),
    c: u32.wrap(@third.get(index) else 0),
  }
}

// Whether the first items are these faces, by their corners' ids.
pub spec fn Triples.starts_with(self, written: [Face], ids: [u32]) -> Bool {
  @first.size == @second.size == @third.size
    and written.size <= @size()
    and every i, face in written {
      is_within(face, ids.size) and @face(i) == with_ids(face, ids)
    }
}

// Returns how many items come before each portion, and then their total.
pub fn first_indexes(portions: [Triples]) -> List<Int> {
  claim result.size == portions.size + 1
  claim every k in 0..result.size { result[k] == points_of(portions[..k]).size }

  var firsts: List<Int> = [0]
  for k, portion in portions { firsts.push(firsts[k] + portion.size()) }

  firsts
}

// Runs `attempt` hastily, and again with care if that was a mistake.
pub fn with_retry<T: Owned, E>(
  settings: Settings,
  attempt: fn(Settings) -> T fails E | TooHasty,
) -> T {
  attempt(settings) catch TooHasty(_) {
    attempt(Settings { ..settings, is_hasty: false }) catch TooHasty(_) { fail Unusual {} }
  }
}

// Returns a portion for each batch that has any points.
pub fn read_points(input: Input, settings: Settings) -> (List<Triples>, Plan) {
  match input {
    :obj(file) => read_obj_points(file, settings)
    :mesh(whole) => divide(whole, settings.batch_size.ceil_div(item_size))
  }
}

fn divide(whole: Mesh, size: Size) -> (List<Triples>, Plan) {
  points = parallel.filled_by(whole.points.size.ceil_div(size), k => {
    own = whole.points[k * size..].first_items(size)
    Triples {
      first: own.map(point => narrow(point.x)),
      second: own.map(point => narrow(point.y)),
      third: own.map(point => narrow(point.z)),
    }
  })

  batches = List.filled_by(whole.faces.size.ceil_div(size), k => {
    end = min((k + 1) * size, whole.faces.size)
    Batch { start: k * size, end, points_before: 0, point_count: 0, has_faces: true }
  })

  (points, Plan { batches, point_count: whole.points.size })
}

fn read_obj_points(input: Source, settings: Settings) -> (List<Triples>, Plan) {
  size = settings.batch_size
  starts = List.filled_by(input.size().ceil_div(size), k => k * size)
  found = cores.map(starts, start => {
    points_in(input, start, min(start + size, input.size()), settings.is_hasty)
  })

  var points = List<Triples>(), batches = List<Batch>(), point_count: Size = 0
  for (own, batch) in take found {
    if batch.has_faces { batches.push(Batch { ..batch, points_before: point_count }) }
    point_count += own.size()
    if own.size() > 0 { points.push(own) }
  }

  if point_count == 0 and settings.is_hasty { fail TooHasty {} }
  if not 0 < point_count <= refusal.max_items or batches.is_empty() { fail Unusual {} }
  (points, Plan { batches, point_count })
}

fn points_in(input: Source, start: Size, end: Size, is_hasty: Bool) -> (Triples, Batch) {
  var points = Triples {}, has_faces = is_hasty and starts_with_face(input, start, end)
  if not has_faces {
    points.reserve((end - start) / 16)
    each_group(input, start, end, [], (group, window, first_line) => {
      if is_all(group.keywords[..group.size], 'v') { return points.extend(group) }
      for i in 0..group.size {
        line = window.line(first_line + i)
        if group.keywords[i] == 'v' {
          points.push(group.first[i], group.second[i], group.third[i])
        } else if obj.is_face(line) {
          has_faces = true
        } else if (obj.point_in(line) catch _ { fail Unusual {} }) is some(point) {
          points.push(narrow(point.x), narrow(point.y), narrow(point.z))
        }
      }
    })

    points.shrink()
  }

  point_count = points.size()
  (points, Batch { start, end, points_before: 0, point_count, has_faces })
}

fn narrow(coordinate: Int) -> i32 { i32.of(coordinate) else fail Unusual {} }

// Returns the ids of the faces' corners. `ids` has one for each point, in the file's order.
pub fn Plan.read_faces(self, input: Input, batch: Batch, ids: [u32]) -> Faces {
  require ids.size == @point_count
  claim if succeeds {
    result.corners.size() == result.written.size and result.corners.starts_with(result.written, ids)
  }

  match input {
    :obj(file) => @read_obj_faces(file, batch, ids)
    :mesh(whole) => Faces.of(whole.faces[batch.start..batch.end], ids)
  }
}

fn Faces.of(own: [Face], ids: [u32]) -> Faces {
  claim result.corners.size() == result.written.size
    and result.corners.starts_with(result.written, ids)

  corners = Triples {
    first: own.map(face => i32(face.a)),
    second: own.map(face => i32(face.b)),
    third: own.map(face => i32(face.c)),
  }

  var faces = Faces { corners, written: proof_only([]) }
  faces.look_up(0, ids)
  faces
}

fn Plan.read_obj_faces(self, input: Source, batch: Batch, ids: [u32]) -> Faces {
  require ids.size == @point_count
  claim if succeeds {
    result.corners.size() == result.written.size and result.corners.starts_with(result.written, ids)
  }

  var faces = Faces { corners: Triples {}, written: proof_only([]) }
  var points_before = batch.points_before, looked_up: Size = 0, has_bad_face = false
  faces.corners.reserve((batch.end - batch.start) / 16)
  each_group(input, batch.start, batch.end, ids, (group, window, first_line) => {
    invariant looked_up == faces.written.size and faces.corners.starts_with(faces.written, ids)

    faces.look_up(looked_up, ids)
    looked_up = faces.corners.size()
    if is_all(group.keywords[..group.size], 'f')
        and faces.corners.extend_corners(group, @point_count) {
      return
    }

    for i in 0..group.size {
      line = window.line(first_line + i)
      if group.keywords[i] == 'v' {
        points_before += 1
      } else if obj.is_face(line) {
        known = Numbering { points_before, point_count: @point_count }
        face = obj.face_in(line, known) catch _ {
          // It may name a point that was skipped, so the rest of the batch's points are counted.
          has_bad_face = true
          continue
        }

        faces.corners.push(i32(face.a), i32(face.b), i32(face.c))
      } else if (obj.point_in(line) catch _ { fail Unusual {} }) is not none {
        points_before += 1
      }
    }
  })

  if points_before != batch.points_before + batch.point_count { fail TooHasty {} }
  if has_bad_face { fail Unusual {} }
  faces.look_up(looked_up, ids)
  faces
}

// Gives the mesh that `obj.parse` would.
pub fn read_mesh(input: Source, settings: Settings) -> Mesh {
  (points, plan) = read_obj_points(input, settings)
  var whole = Mesh { points: [], faces: [] }
  whole.points.reserve_exact(plan.point_count)
  for portion in take points {
    for i in 0..portion.size() { whole.points.push(portion.point(i)) }
  }

  in_order = List.filled_by(plan.point_count, i => u32(i))
  whole.faces.reserve(2 * plan.point_count + plan.point_count / 64)  // A surface has about twice.
  whole.faces = cores.fold(
    plan.batches,
    :in_order,
    whole.faces.take(),
    batch => plan.read_obj_faces(input, batch, in_order).corners,
    (edit faces, take more) => {
      for i in 0..more.size() {
        faces.push(Face { a: u32(more.first[i]), b: u32(more.second[i]), c: u32(more.third[i]) })
      }
    },
  )

  if not 0 < whole.faces.size <= refusal.max_items { fail Unusual {} }
  whole
}

fn starts_with_face(input: Source, start: Size, end: Size) -> Bool {
  var probe = [u8(0); probe_size]
  input.read_text(start, edit probe[..min(probe_size, end - start)])
  probe.cut('\n').1?.starts_with("f ") else false
}

// Visits the lines that start in a range of the file, with the index of each group's first line in
// its window.
fn each_group<E>(
  input: Source,
  start: Size,
  end: Size,
  table: [u32],
  visit: fn(Group, Window, Size) fails E | Unusual | io.Error,
) {
  var window = Window.new(), group = Group.new()

  // The line that has the byte before the range belongs to an earlier batch.
  var at: Size = if start == 0 { mark_size(input) } else { start - 1 }, skipped = Int(start > 0)
  while at < end {
    size = min(lines.window_size, input.size() - at)
    window.load(size, at + size == input.size(), (edit text) => input.read_text(at, edit text))
    if window.line_count == 0 { fail Unusual {} }

    count = window.lines_before(end - at)
    for first_line in skipped..count by lines.group_size {
      group.read(window, first_line, min(lines.group_size, count - first_line), table)
      visit(group, window, first_line)
    }

    (at, skipped) = (at + window.start_of(count), 0)
  }
}

fn mark_size(input: Source) -> Size {
  var opening = [u8(0); 3]
  input.read(0, edit opening[..min(3, input.size())])
  if opening == obj.byte_order_mark { 3 } else { 0 }
}

simd fn is_all(keywords: [u32], wanted: u32) -> Bool {
  var differences: u32 = 0
  for keyword in keywords { differences |= keyword ^ wanted }
  differences == 0
}

fn Triples.push(edit self, first: i32, second: i32, third: i32) {
  @first.push(first)
  @second.push(second)
  @third.push(third)
}

fn Triples.extend(edit self, group: Group) {
  @first.extend(group.first[..group.size])
  @second.extend(group.second[..group.size])
  @third.extend(group.third[..group.size])
}

// Adds nothing, and returns false, unless every corner is from 1 to the number of points.
fn Triples.extend_corners(edit self, group: Group, point_count: Size) -> Bool {
  (a, b, c) = (group.first[..group.size], group.second[..group.size], group.third[..group.size])
  if highest_index(a, b, c) >= point_count { return false }
  add_indexes(a, edit @first)
  add_indexes(b, edit @second)
  add_indexes(c, edit @third)
  true
}

// It's huge if any corner is less than 1.
simd fn highest_index(a: [i32], b: [i32], c: [i32]) -> u32 {
  require b.size == a.size, c.size == a.size

  simd512.enable()

  var highest: u32 = 0
  for i in 0..a.size {
    highest = max(highest, max(u32.wrap(a[i] -% 1), max(u32.wrap(b[i] -% 1), u32.wrap(c[i] -% 1))))
  }

  highest
}

simd fn add_indexes(corners: [i32], edit indexes: List<i32>) {
  claim indexes.size == old indexes.size + corners.size and (old indexes).is_prefix_of(indexes)

  simd512.enable()

  for corner in corners { indexes.push(corner -% 1) }
}

// Replaces the indexes that were read from the file, from `start` on, with their points' ids.
fn Faces.look_up(edit self, start: Size, ids: [u32]) {
  proved require start == @written.size and @corners.starts_with(@written, ids)
  claim @corners.size() == @written.size and @corners.starts_with(@written, ids)

  @written = proof_only(@written + range_list(start, @corners.size()).map(i => @corners.face(i)))
  look_up(edit @corners.first[start..], ids)
  look_up(edit @corners.second[start..], ids)
  look_up(edit @corners.third[start..], ids)
}

simd fn look_up(edit corners: [i32], ids: [u32]) {
  claim is_looked_up(corners, old corners, ids, corners.size)

  simd512.enable()
  simd.enable_gathers()

  var at: Size = 0
  while at + 16 <= corners.size {
    edit row = corners[at..at + 16]
    var indexes = [u32(0); 16], found = [u32(0); 16]
    for k in 0..16 { indexes[k] = u32.wrap(row[k]) }
    for k in 0..16 { found[k] = ids[Int(indexes[k])] }
    for k in 0..16 { row[k] = i32.wrap(found[k]) }
    at += 16
  }

  for i in at..corners.size { corners[i] = i32.wrap(ids[corners[i]]) }
}

// Whether just the indexes before `end` have been replaced.
spec fn is_looked_up(now: [i32], indexes: [i32], ids: [u32], end: Int) -> Bool {
  now.size == indexes.size and every i, index in indexes {
    if i < end { ids.get(u32.wrap(index)) == u32.wrap(now[i]) } else { now[i] == index }
  }
}

fn Triples.reserve(edit self, count: Size) {
  @first.reserve_exact(count)
  @second.reserve_exact(count)
  @third.reserve_exact(count)
}

// Copying leaves the roomy lists, which are in the cache, for the next batch.
fn Triples.shrink(edit self) {
  self = Triples { first: copy @first[..], second: copy @second[..], third: copy @third[..] }
}
