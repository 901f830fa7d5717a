// Reads a mesh from a Wavefront OBJ file.
import ./chunks { Chunk }
import ./line_ends
import ./mesh { Face, Mesh, Point }
import ./number
import ./refusal { Problem, Refusal, max_items }
import ./words { settled }

pub const byte_order_mark: [u8; 3] = [0xef, 0xbb, 0xbf]
const corner_extras = ascii_set("/0123456789")

// How many points come before a line, and how many the whole file has.
pub data Numbering { points_before: Int, point_count: Int }

// Chunks of the file are read on all cores. If several lines are bad, it reports the first.
pub fn parse(file: [u8], chunk_size: Size = 1 << 20) -> Mesh {
  if line_ends.has_lone_return(file, none) {
    var text = copy file
    line_ends.replace_lone_returns(edit text, none)
    return parse(text, chunk_size)
  }

  // A face may name a point that comes after it, so every chunk needs the whole file's count.
  (all, point_count) =
    chunks.split(file.strip_prefix(byte_order_mark) else file, chunk_size, 0, is_point_line)
  if point_count > max_items { fail Refusal.too_many_items }
  whole = chunks.read_all(all, chunk => read_chunk(chunk, point_count))
  if whole.faces.is_empty() { fail Refusal.no_faces }
  if whole.faces.size > max_items { fail Refusal.too_many_items }
  whole
}

// Fails if no good file begins with this text, which has no lone carriage return.
pub fn check_beginning(beginning: [u8]) {
  var text = copy settled(beginning.strip_prefix(byte_order_mark) else beginning)

  // The last line may yet get its three numbers, and a face may name any later point.
  word_count = text[(text.find_last('\n') else 0)..].words().count()
  if 0 < word_count < 4 { text.extend(" 1".repeat(4 - word_count)) }
  _ = read_chunk(Chunk { text, lines_before: 0, items_before: 0 }, max_items)
}

// Whether a line is meant as a point. It may still be a bad one.
inline fn is_point_line(line: [u8]) -> Bool {
  if line.starts_with("f") { return false }
  line.starts_with("v ") or (line.words().first() is some(word) and word == "v".bytes)
}

// The chunk's items are points.
fn read_chunk(chunk: Chunk, point_count: Int) -> Mesh {
  var part = Mesh { points: [], faces: [] }, line_number = chunk.lines_before
  for line in chunk.text.split('\n') {
    line_number += 1
    known = Numbering { points_before: chunk.items_before + part.points.size, point_count }
    if read_usual_line(line, known, edit part) { continue }
    read_line(line, known, edit part) catch e { fail Refusal.bad_line(line_number, e) }
  }

  part
}

// Whether a line is meant as a face. It may still be a bad one.
pub fn is_face(line: [u8]) -> Bool {
  if line.starts_with("v") { return false }
  line.starts_with("f ") or (line.cut('#').0.words().first() is some(word) and word == "f".bytes)
}

// Reads a line that `is_face`.
pub fn face_in(line: [u8], known: Numbering) -> Face {
  if usual_face(line, known) is some(face) { return face }

  var part = Mesh { points: [], faces: [] }
  read_line(line, known, edit part)
  part.faces[0]
}

// Reads any line but a face, and returns its point if it has one.
pub fn point_in(line: [u8]) -> Point? {
  if usual_point(line) is some(point) { return point }
  if line.starts_with("vn ") or line.starts_with("vt ") { return none }

  var part = Mesh { points: [], faces: [] }
  read_line(line, Numbering { points_before: 0, point_count: 0 }, edit part)
  part.points.first()
}

// A fast path for lines such as "v 1 -2 3.000" and "f 1/1 2/2 3/3". For any other line, good or
// bad, it returns false and leaves the line to `read_line`.
fn read_usual_line(line: [u8], known: Numbering, edit part: Mesh) -> Bool {
  if usual_point(line) is some(point) {
    part.points.push(point)
  } else {
    part.faces.push(usual_face(line, known) else return false)
  }

  true
}

inline fn usual_point(line: [u8]) -> Point? {
  if not line.starts_with("v") { return none }
  [x, y, z] = try usual_numbers(line, true)
  Point { x, y, z }
}

inline fn usual_face(line: [u8], known: Numbering) -> Face? {
  if not line.starts_with("f") { return none }
  [a, b, c] = try usual_numbers(line, false)
  if min(a, min(b, c)) < 1 or max(a, max(b, c)) > known.point_count { return none }
  Face { a: u32(a - 1), b: u32(b - 1), c: u32(c - 1) }
}

inline fn usual_numbers(line: [u8], is_point: Bool) -> [Int; 3]? {
  var numbers = [0; 3], at = 1
  for edit value in numbers {
    if line.get(at) != ' ' { return none }
    (value, at) = try number.leading_integer(line, at + 1)
    if is_point and line.get(at) == '.' { at = line.skip(at + 1, "0") }
    if not is_point and line.get(at) == '/' { at = line.skip(at, corner_extras) }
  }

  if at + Int(line.get(at) == '\r') != line.size { return none }
  numbers
}

fn read_line(line: [u8], known: Numbering, edit part: Mesh) {
  words = line.cut('#').0.words().list()
  keyword = words.first() else return
  match keyword {
    "v" => part.points.push(read_point(words[1..]))
    "f" => {
      [_, a, b, c] = words else fail Problem.not_a_triangle
      part.faces.push(Face {
        a: read_corner(a, known),
        b: read_corner(b, known),
        c: read_corner(c, known),
      })
    }
    // Textures, normals, groups and materials aren't part of the geometry.
    "vt" | "vn" | "vp" | "g" | "o" | "s" | "usemtl" | "mtllib" => {}
    else => fail Problem.unknown_statement
  }
}

fn read_point(words: [[u8]]) -> Point {
  [x, y, z, ..] = words else fail Problem.not_a_point

  // A weight or a color may follow.
  if words[3..].any(word => word.to_float() is none) { fail Problem.not_a_number }
  Point { x: number.coordinate(x), y: number.coordinate(y), z: number.coordinate(z) }
}

// Points are numbered from 1, or backward from -1 for the latest one. A texture's or a normal's
// number may follow a slash.
fn read_corner(word: [u8], known: Numbering) -> u32 {
  written = word.cut('/').0.to_int() else fail Problem.bad_corner
  index = if written < 0 { known.points_before + written } else { written - 1 }
  if not 0 <= index < known.point_count { fail Problem.bad_corner }
  u32(index)
}
