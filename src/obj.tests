import random
import ./samples

const three_points = "v 0 0 0\nv 1 0 0\nv 0 -2 3\n"

fn one_triangle() -> Mesh {
  Mesh {
    points: [Point { x: 0, y: 0, z: 0 }, Point { x: 1, y: 0, z: 0 }, Point { x: 0, y: -2, z: 3 }],
    faces: [Face { a: 0, b: 1, c: 2 }],
  }
}

test "each way to write a face reads the same" {
  face = each("f 1 2 3", "f 1 2 3\n", "f 1/7 2/8/9 3//9\r\n", "f -3 -2 -1", " f\t1  2 3 # tip")
  expect parse(three_points + face) == one_triangle()
}

test "a face may come before its points" {
  expect parse("f 1 2 3\n" + three_points) == one_triangle()
}

test "a negative corner counts back from its own line" {
  expect parse(three_points + "f -3 -2 -1\nv 9 9 9\n").faces == one_triangle().faces
}

test "what isn't geometry is passed over" {
  text = "\u{feff}# scan\r\nmtllib a.mtl\no skull\n\nv 0 0 0 1.0\nv 1.0 0 0 0.5 0.5 1\nvt 0.5 1\n"
    + "vn 0 0 1\n  v 0 -2 3e0\ng jaw\ns off\nusemtl bone\nf 1 2 3\n"
  expect parse(text) == one_triangle()
}

test "a bad line is refused, with its number" {
  (line, problem) = each(
    ("v 1 2", Problem.not_a_point),
    ("v 1 2 z", Problem.not_a_number),
    ("v 1 2 3 v", Problem.not_a_number),
    ("v 1 2 3.5", Problem.not_whole),
    ("v 1 2 1000000000000000000", Problem.too_large),
    ("f 1 2", Problem.not_a_triangle),
    ("f 1 2 3 1", Problem.not_a_triangle),
    ("f 0 1 2", Problem.bad_corner),
    ("f 1 2 4", Problem.bad_corner),
    ("f 1 2 -4", Problem.bad_corner),
    ("f 1 2 3.0", Problem.bad_corner),
    ("f 1 2 -9223372036854775808", Problem.bad_corner),
    ("l 1 2", Problem.unknown_statement),
    ("solid skull", Problem.unknown_statement),
  )

  expect parse("{three_points}{line}\nf 1 2 3\n") fails Refusal.bad_line(4, problem)
}

test "a file with no triangles is refused" { expect parse(each("", three_points)) fails :no_faces }

test "the size of the chunks makes no difference" (seed: u64, chunk_size: u8) {
  original = samples.tangle(seed)
  text = "\n" + samples.obj_text(original) + "\n\nf -1 -1 -1\nv 7 7 7\n"
  whole = parse(text)
  expect whole.points == original.points + [Point { x: 7, y: 7, z: 7 }]
  expect whole.faces[..original.faces.size] == original.faces
  expect parse(text, chunk_size) == whole
  expect parse(text + "f 1\nf 0 0 0", chunk_size) fails Refusal.bad_line(
    text.count("\n") + 1,
    :not_a_triangle,
  )
}

// Lines are made of these, so that many take the fast path and many nearly do.
const starts: List<Text> = ["v ", "v ", "f ", "f ", "vt ", "f", " v "]

const numbers: List<Text> = [
  "1", "2", "3", "03", "0", "4", "-1", "-", "999999999999999999", "1000000000000000000",
]

const endings: List<Text> = [
  "", "", "", "", "", "", ".", ".00", ".01", "e1", "/2", "//2", "/x", "\r", " ", "#",
]

test "the fast path reads a line as read_line does" (seed: u64) {
  var rng = random.new(seed)
  known = Numbering { points_before: 2, point_count: 3 }
  for _ in 0..200 {
    words = List.filled_by(
      rng.between(2, 4),
      _ => numbers[rng.below(numbers.size)] + endings[rng.below(endings.size)],
    )
    line = starts[rng.below(starts.size)] + words.join(" ")
    var fast = Mesh { points: [], faces: [] }, full = Mesh { points: [], faces: [] }
    if read_usual_line(line, known, edit fast) { read_line(line, known, edit full) }
    expect fast == full
  }
}

test "the usual lines take the fast path" {
  var part = Mesh { points: [], faces: [] }
  line = each("v 1 -2 3", "v 1.000 -2.0 3.000\r", "f 1 2 3", "f 1/1/1 2//2 3/3\r")
  expect read_usual_line(line, Numbering { points_before: 3, point_count: 3 }, edit part)
}
