import ../samples { face, moved, point, tangle, terrain, together }
import ./writing { any_ply, encoded }

fn parse(file: [u8]) -> Mesh {
  declared = Header.of(file)
  read(declared, file[declared.size..])
}

const encodings: List<Text> = ["binary_little_endian", "binary_big_endian"]

test "it gives the mesh that was written, whatever the layout" (seed: u64, far: i8) {
  original = moved(together([tangle(seed), terrain(2, seed)]), point(far, Int(far) << 23, 0))
  expect parse(any_ply(original, encodings[seed % 2], seed)) == original
}

test "less or more data is refused" (seed: u64, cut: u8) {
  file = any_ply(tangle(seed), encodings[seed % 2], seed)
  missing = 1 + cut % (file.size - Header.of(file).size)
  expect parse(file[..file.size - missing]) fails :bad_record(_, _, :less_data)
  expect parse(concat([file, "\n"])) fails :bad_file(:more_data)
}

// One point, one face and one list to skip, with all of their numbers in one type.
fn file_of(kind: Str, numbers: [F64]) -> List<u8> {
  encoding = each(encodings)
  start = "ply\nformat {encoding} 1.0\nelement vertex 1\n"
    + "property {kind} x\nproperty {kind} y\nproperty {kind} z\nelement face 1\n"
    + "property list {kind} {kind} vertex_index\nproperty list {kind} {kind} flags\nend_header\n"
  concat([start, numbers.flat_map(value => encoded(kind, value, encoding))])
}

test "each type is read to the ends of its range" {
  (kind, low, high) = each(
    ("char", -128, 127),
    ("uchar", 0, 255),
    ("short", -32_768, 32_767),
    ("ushort", 0, 65_535),
    ("int", -2_147_483_648, 2_147_483_647),
    ("uint", 0, 4_294_967_295),
    ("float", -999_999_984_306_749_440, 16_777_218),
    ("double", -999_999_999_999_999_872, 16_777_217),
  )

  expect parse(file_of(kind, [F64(low), F64(high), -0.0, 3.0, 0.0, 0.0, 0.0, 0.0]))
    == Mesh { points: [point(low, high, 0)], faces: [face(0, 0, 0)] }
}

test "a bad number is refused, with its record" {
  (at, value, element, problem) = each(
    (0, 0.5, "vertex", Problem.not_whole),
    (1, F64.nan(), "vertex", Problem.not_whole),
    (2, F64.infinity(), "vertex", Problem.not_whole),
    (2, 1e19, "vertex", Problem.too_large),
    (3, 2.0, "face", Problem.not_a_triangle),
    (3, 4.0, "face", Problem.not_a_triangle),
    (3, 3.5, "face", Problem.not_a_triangle),
    (4, 1.0, "face", Problem.bad_corner),
    (5, -1.0, "face", Problem.bad_corner),
    (6, 0.5, "face", Problem.bad_corner),
    (6, 4_294_967_296.0, "face", Problem.bad_corner),
    (7, -1.0, "face", Problem.bad_length),
    (7, 0.5, "face", Problem.bad_length),
    (7, 1e17, "face", Problem.less_data),
  )

  var numbers = [1.0, 2.0, 3.0, 3.0, 0.0, 0.0, 0.0, 0.0]
  numbers[at] = value
  expect parse(file_of(each("float", "double"), numbers)) fails Refusal.bad_record(
    element,
    1,
    problem,
  )
}
