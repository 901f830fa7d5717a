// Reads a mesh from a Wavefront OBJ file.
import ./mesh { Face, Mesh, Point }
import ./number

// Faces hold 32-bit indexes, and so do the lists of a point's faces, which have three for each
// face.
const max_items = 1 << 30

const byte_order_mark: [u8; 3] = [0xef, 0xbb, 0xbf]

pub table Problem   | message: Str {
  not_a_number      | "expected a number"
  not_whole         | "a coordinate isn't a whole number"
  too_large         | "a coordinate has more than 18 digits"
  not_a_point       | "a point needs three coordinates"
  not_a_triangle    | "a face needs exactly three corners"
  bad_corner        | "a corner isn't the number of a point"
  unknown_statement | "this isn't a line of an OBJ triangle mesh"
}

pub type ObjError = bad_line(line: Int, problem: Problem) | no_faces | too_many_items

pub ObjError is Shown {
  fn text(self) -> Text {
    match self {
      :bad_line(line, problem) => "line {line}: {problem.message}"
      :no_faces => "it has no triangles"
      :too_many_items => "it has more than {max_items.with_commas()} points or faces"
    }
  }
}

pub fn parse(file: [u8]) -> Mesh {
  text = file.strip_prefix(byte_order_mark) else file

  // A face may name a point that comes after it, so the points are counted first.
  var point_count = 0
  for line in text.split('\n') { point_count += Int(is_point(line)) }
  if point_count > max_items { fail ObjError.too_many_items }

  var mesh = Mesh { points: [], faces: [] }, line_number = 0
  for line in text.split('\n') {
    line_number += 1
    read_line(line, point_count, edit mesh) catch e { fail ObjError.bad_line(line_number, e) }
  }

  if mesh.faces.is_empty() { fail ObjError.no_faces }
  if mesh.faces.size > max_items { fail ObjError.too_many_items }
  mesh
}

fn is_point(line: [u8]) -> Bool { line.words().first() is some(word) and word == "v".bytes }

fn read_line(line: [u8], point_count: Int, edit mesh: Mesh) {
  words = line.cut('#').0.words().list()
  keyword = words.first() else return
  match keyword {
    "v" => mesh.points.push(read_point(words[1..]))
    "f" => {
      [_, a, b, c] = words else fail Problem.not_a_triangle
      mesh.faces.push(Face {
        a: read_corner(a, mesh.points.size, point_count),
        b: read_corner(b, mesh.points.size, point_count),
        c: read_corner(c, mesh.points.size, point_count),
      })
    }
    // Textures, normals, groups and materials aren't part of the geometry.
    "vt" | "vn" | "vp" | "g" | "o" | "s" | "usemtl" | "mtllib" => {}
    else => fail Problem.unknown_statement
  }
}

fn read_point(words: [[u8]]) -> Point {
  [x, y, z, ..] = words else fail Problem.not_a_point

  // A weight or a color may follow.
  if words[3..].any(word => word.to_float() is none) { fail Problem.not_a_number }
  Point { x: read_coordinate(x), y: read_coordinate(y), z: read_coordinate(z) }
}

fn read_coordinate(word: [u8]) -> Int {
  number.parse_whole(word) catch e {
    fail match e {
      :not_a_number => Problem.not_a_number
      :not_whole => Problem.not_whole
      :too_large => Problem.too_large
    }
  }
}

// Points are numbered from 1, or backward from -1 for the latest one. A texture's or a normal's
// number may follow a slash.
fn read_corner(word: [u8], points_before: Int, point_count: Int) -> u32 {
  written = word.cut('/').0.to_int() else fail Problem.bad_corner
  index = if written < 0 { points_before + written } else { written - 1 }
  if not 0 <= index < point_count { fail Problem.bad_corner }
  u32(index)
}
