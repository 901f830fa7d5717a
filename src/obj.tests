const three_points = "v 0 0 0\nv 1 0 0\nv 0 -2 3\n"

fn one_triangle() -> Mesh {
  Mesh {
    points: [Point { x: 0, y: 0, z: 0 }, Point { x: 1, y: 0, z: 0 }, Point { x: 0, y: -2, z: 3 }],
    faces: [Face { a: 0, b: 1, c: 2 }],
  }
}

test "each way to write a face reads the same" {
  face = each("f 1 2 3", "f 1 2 3\n", "f 1/7 2/8/9 3//9\r\n", "f -3 -2 -1", " f\t1  2 3 # tip")
  expect parse(three_points + face) == one_triangle()
}

test "a face may come before its points" {
  expect parse("f 1 2 3\n" + three_points) == one_triangle()
}

test "a negative corner counts back from its own line" {
  expect parse(three_points + "f -3 -2 -1\nv 9 9 9\n").faces == one_triangle().faces
}

test "what isn't geometry is passed over" {
  text = "\u{feff}# scan\r\nmtllib a.mtl\no skull\n\nv 0 0 0 1.0\nv 1.0 0 0 0.5 0.5 1\nvt 0.5 1\n"
    + "vn 0 0 1\n  v 0 -2 3e0\ng jaw\ns off\nusemtl bone\nf 1 2 3\n"
  expect parse(text) == one_triangle()
}

test "a bad line is refused, with its number" {
  (line, problem) = each(
    ("v 1 2", Problem.not_a_point),
    ("v 1 2 z", Problem.not_a_number),
    ("v 1 2 3 v", Problem.not_a_number),
    ("v 1 2 3.5", Problem.not_whole),
    ("v 1 2 1000000000000000000", Problem.too_large),
    ("f 1 2", Problem.not_a_triangle),
    ("f 1 2 3 1", Problem.not_a_triangle),
    ("f 0 1 2", Problem.bad_corner),
    ("f 1 2 4", Problem.bad_corner),
    ("f 1 2 -4", Problem.bad_corner),
    ("f 1 2 3.0", Problem.bad_corner),
    ("f 1 2 -9223372036854775808", Problem.bad_corner),
    ("l 1 2", Problem.unknown_statement),
    ("solid skull", Problem.unknown_statement),
  )

  expect parse("{three_points}{line}\nf 1 2 3\n") fails ObjError.bad_line(4, problem)
}

test "a file with no triangles is refused" { expect parse(each("", three_points)) fails :no_faces }
