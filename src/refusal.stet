// Why a file isn't taken as a mesh, whatever its format.

// Faces hold 32-bit indexes, and so do the lists of a point's faces, which have three for each
// face.
pub const max_items = 1 << 30

pub table Problem   | message: Str {
  not_a_number      | "expected a number"
  not_whole         | "a coordinate isn't a whole number"
  too_large         | "a coordinate has more than 18 digits"
  not_a_point       | "a point needs three coordinates"
  not_a_triangle    | "a face needs exactly three corners"
  bad_corner        | "a corner isn't the number of a point"
  unknown_statement | "this isn't a line of an OBJ triangle mesh"
  not_stl           | "this isn't what comes next in a text STL"
  no_endsolid       | "endsolid is missing"
  not_ply_header    | "this isn't a line of a PLY 1.0 header"
  no_end_header     | "end_header is missing"
  no_format         | "the header has no format line"
  no_coordinates    | "the header has no vertex element with x, y and z"
  no_corners        | "the face element has no list vertex_indices"
  declared_twice    | "the header declares the points or the faces twice"
  triangle_strips   | "triangle strips (tristrips) aren't supported"
  bad_length        | "a list's length isn't a count"
  less_data         | "there's less data than the header declares"
  more_data         | "there's more data than the header declares"
  too_long          | "if its faces are triangles, there's more data than the header declares"
}

pub type Refusal =
  | bad_line(line: Int, problem: Problem)
  | bad_record(kind: Text, number: Int, problem: Problem)  // In binary data, counting from 1.
  | bad_file(Problem)
  | or_wrong_size(as_text: Refusal, declared: Int, actual: Int)
  | no_faces
  | too_many_items

pub Refusal is Shown {
  fn text(self) -> Text {
    match self {
      :bad_line(line, problem) => "line {line}: {problem.message}"
      :bad_record(kind, number, problem) => "{kind} {number}: {problem.message}"
      :bad_file(problem) => problem.message
      :or_wrong_size(as_text, declared, actual) => {
        "{as_text}. If it's a binary STL, its header declares {declared.with_commas()} bytes, "
          + "but it has {actual.with_commas()}"
      }
      :no_faces => "it has no triangles"
      :too_many_items => "it has more than {max_items.with_commas()} points or faces"
    }
  }
}
