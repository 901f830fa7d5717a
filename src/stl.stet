// Reads a mesh from an STL file. It has every corner's place written out, which makes it large, so
// it's read in batches on all cores and never held whole.
import cores
import ./source { Source }
import ./mesh { Face, Mesh, Point }
import ./number
import ./refusal { Problem, Refusal, max_items }
import ./weld
import ./words { Words, settled }

// A binary file has 80 bytes of anything, a count and the triangles. Each of those has a normal,
// three corners and two spare bytes.
const count_offset = 80
pub const header_size = 84
pub const triangle_size = 50
const vector_size = 12

// Enough to find the end of a face in most text files.
const probe_size = 1024

// What's wrong with a text file, and at which byte.
type Mistake { at: Size, problem: Problem }

// The size that a file which begins like this has, if it's a binary STL.
pub fn declared_size(opening: [u8]) -> Int? {
  header_size + triangle_size * Int(try opening.le32(count_offset))
}

// Takes a file that has its `declared_size`.
pub fn read_binary(file: Source, faces_per_batch: Size = 10_000) -> Mesh {
  count = face_count(file)
  var room = List<Point>()
  room.reserve_exact(3 * count)
  mesh_of(
    cores.fold(
      List.filled_by(count.ceil_div(faces_per_batch), k => k * faces_per_batch),
      :in_order,
      room,
      first => binary_corners(file, first, min(faces_per_batch, count - first)),
      (edit corners, take more) => corners.extend(more),
    )
  )
}

// Fails if a face in the first `size` bytes is bad.
pub fn check_binary_beginning(file: Source, size: Size) {
  _ = binary_corners(file, 0, min(face_count(file), size / triangle_size))
}

fn face_count(file: Source) -> Size {
  count = (file.size() - header_size) / triangle_size
  if count > max_items { fail Refusal.too_many_items }
  count
}

fn binary_corners(file: Source, first: Size, count: Size) -> List<Point> {
  bytes = file.part(header_size + triangle_size * first, triangle_size * count)
  var corners = List<Point>()
  corners.reserve_exact(3 * count)
  for face in 0..count {
    for corner in 1..=3 {
      at = triangle_size * face + vector_size * corner
      corners.push(Point {
        x: float_at(bytes, at),
        y: float_at(bytes, at + 4),
        z: float_at(bytes, at + 8),
      }) catch e {
        fail Refusal.bad_record("face", first + face + 1, e)
      }
    }
  }

  corners
}

inline fn float_at(bytes: [u8], at: Size) -> Int {
  number.binary_coordinate(F64(F32.from_bits(bytes.load_le32(at))))
}

pub fn read_text(file: Source, batch_size: Size = 1 << 20) -> Mesh {
  var bounds: List<Size> = [0]
  for at in batch_size..file.size() by batch_size {
    if face_end_after(file, at) is some(end) and end > bounds[bounds.size - 1] { bounds.push(end) }
  }

  bounds.push(file.size())
  corners = cores.fold(
    List.filled_by(bounds.size - 1, k => k),
    :in_order,
    List<Point>(),
    k => text_corners(file, bounds[k], bounds[k + 1]),
    (edit all, take more) => all.extend(more),
  ) catch Mistake(e) {
    fail Refusal.bad_line(line_number(file, e.at, batch_size), e.problem)
  }

  mesh_of(corners)
}

// Fails if no good file begins with this text, which has no lone carriage return.
pub fn check_text_beginning(beginning: [u8]) {
  text = settled(beginning)
  var words = Words.new(text), corners = List<Point>()
  _ = read_solids(edit words, false, edit corners) catch e {
    if e == :no_endsolid and words.at == text.size { return }
    fail Refusal.bad_line(1 + text[..words.at].count(byte => byte == '\n'), e)
  }
}

// Looks for a line that's just "endfacet". That can't be a solid's name, so what follows it is
// inside a solid and between two faces, unless the file has a mistake by then.
fn face_end_after(file: Source, start: Size) -> Size? {
  probe = file.text_part(start, min(probe_size, file.size() - start))
  var at = try probe.find('\n')
  loop {
    line = probe[at + 1..][..try probe[at + 1..].find('\n')]
    at += 1 + line.size
    if line.trim() == "endfacet".bytes { return start + at }
  }
}

fn line_number(file: Source, at: Size, batch_size: Size) -> Int {
  var number = 1
  for start in 0..at by batch_size {
    number += file.text_part(start, min(batch_size, at - start)).count(byte => byte == '\n')
  }

  number
}

fn text_corners(file: Source, start: Size, end: Size) -> List<Point> {
  text = file.text_part(start, end - start)
  var words = Words.new(text), corners = List<Point>()
  is_in_solid = read_solids(edit words, start > 0, edit corners) catch e {
    fail Mistake { at: start + words.at, problem: e }
  }

  if is_in_solid and end == file.size() { fail Mistake { at: end, problem: :no_endsolid } }
  corners
}

// Returns whether the words end inside a solid.
fn read_solids(edit words: Words, starts_in_solid: Bool, edit corners: List<Point>) -> Bool {
  var is_in_solid = starts_in_solid
  loop {
    match words.next() {
      "" => return is_in_solid
      "facet" if is_in_solid => read_facet(edit words, edit corners)
      "solid" => {
        if is_in_solid { fail Problem.no_endsolid }
        is_in_solid = true
        words.skip_line()
      }
      "endsolid" if is_in_solid => {
        is_in_solid = false
        words.skip_line()
      }
      else => fail Problem.not_stl
    }
  }
}

fn read_facet(edit words: Words, edit corners: List<Point>) {
  read_keyword(edit words, "normal")
  for _ in 0..3 {
    if not number.is_numeric(next_word(edit words)) { fail Problem.not_a_number }
  }

  read_keyword(edit words, "outer")
  read_keyword(edit words, "loop")
  before = corners.size
  loop {
    match next_word(edit words) {
      "vertex" => {
        var place = [0; 3]
        for edit along in place { along = number.coordinate(next_word(edit words)) }
        corners.push(Point { x: place[0], y: place[1], z: place[2] })
      }
      "endloop" => break
      else => fail Problem.not_stl
    }
  }

  if corners.size != before + 3 { fail Problem.not_a_triangle }
  read_keyword(edit words, "endfacet")
}

inline fn read_keyword(edit words: Words, keyword: Str) {
  if next_word(edit words) != keyword.bytes { fail Problem.not_stl }
}

// The file can't end inside a face.
inline fn next_word(edit words: Words) -> [u8] {
  from words

  word = words.next()
  if word.is_empty() { fail Problem.no_endsolid }
  word
}

// Takes three corners for each face.
fn mesh_of(take corners: List<Point>) -> Mesh {
  if corners.is_empty() { fail Refusal.no_faces }
  if corners.size > 3 * max_items { fail Refusal.too_many_items }
  faces = List.filled_by(corners.size / 3, i => {
    Face { a: u32(3 * i), b: u32(3 * i + 1), c: u32(3 * i + 2) }
  })

  whole = weld.welded(Mesh { points: corners, faces })
  if whole.points.size > max_items { fail Refusal.too_many_items }
  whole
}
