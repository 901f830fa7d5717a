import ../samples { face, moved, point, tangle, terrain, together }
import ./writing { any_ply }

fn parse(file: [u8], chunk_size: Size = 1 << 20) -> Mesh {
  declared = Header.of(file)
  read(declared, file[declared.size..], chunk_size)
}

test "it gives the mesh that was written, in chunks of any size" (seed: u64, far: i8, size: u8) {
  original = moved(together([tangle(seed), terrain(2, seed)]), point(far, Int(far) << 23, 0))
  expect parse(any_ply(original, "ascii", seed), size) == original
}

// Its records start at line 12.
fn file_of(body: Str) -> Text {
  "ply\nformat ascii 1.0\nelement vertex 2\nproperty uchar x\nproperty float y\nproperty int z\n"
    + "property uchar red\nelement face 1\nproperty list uchar int vertex_indices\n"
    + "property list uchar float texcoord\nend_header\n{body}"
}

const usual = "0 0 0 9\n1 2 3 9\n3 0 1 1 2 0.5 0.5\n"

test "a number is taken as written, whatever its type" {
  expect parse(file_of("-300 16777217 1e17 0.5\n-0 1.0 +2 nan\n3 0 1.0 1 0")) == Mesh {
    points: [point(-300, 16_777_217, 100_000_000_000_000_000), point(0, 1, 2)],
    faces: [face(0, 1, 1)],
  }
}

test "blank space makes no difference" {
  spaced = "\n" + usual.replace(" ", " \t").replace("\n", " \r\n\r\n ") + "\n\t\n"
  expect parse(file_of(spaced), each(0, 9, 999)) == parse(file_of(usual))
}

test "a bad line is refused, with its number" {
  (good, bad, line, problem) = each(
    ("1 2 3", "1.5 2 3", 13, Problem.not_whole),
    ("1 2 3", "1 nan 3", 13, Problem.not_a_number),
    ("1 2 3", "1 2 inf", 13, Problem.not_a_number),
    ("1 2 3", "1 2 1e18", 13, Problem.too_large),
    ("3 9", "3 red", 13, Problem.not_a_number),
    ("0 9\n1", "0\n9 1", 12, Problem.less_data),
    ("9\n1 2", "9 1\n\n2", 12, Problem.more_data),
    ("3 0 1 1", "\n\n2 0 1", 16, Problem.not_a_triangle),
    ("3 0 1 1", "4 0 1 1 0", 14, Problem.not_a_triangle),
    ("3 0 1 1", "3 0 1 2", 14, Problem.bad_corner),
    ("3 0 1 1", "3 -1 1 1", 14, Problem.bad_corner),
    ("3 0 1 1", "3 0 0.5 1", 14, Problem.bad_corner),
    ("2 0.5", "-2 0.5", 14, Problem.bad_length),
    ("2 0.5", "99999999999999999 0.5", 14, Problem.less_data),
  )

  expect parse(file_of(usual.replace(good, bad)), each(3, 999)) fails Refusal.bad_line(
    line, problem,
  )
}

test "fewer or more records than the header declares are refused" {
  expect parse(file_of(each("", "0 0 0 9\n1 2 3 9\n\n"))) fails :bad_file(:less_data)
  expect parse(file_of(usual + "\n0")) fails :bad_file(:more_data)

  huge = "element edge {Int.max_value()}\nproperty int a\n"
  expect parse(file_of(usual).replace("end_header", "{huge}{huge}end_header")) fails :bad_file(
    :less_data
  )
}
