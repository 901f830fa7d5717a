import random
import ./files { binary_stl, source_of, text_stl }
import ./samples { moved, point, tangle, terrain, tetrahedron, together }

fn any_mesh(seed: u64) -> Mesh {
  samples.shuffled(together([tangle(seed), moved(terrain(3, seed), point(-10, 0, -500))]), seed)
}

test "a binary file holds the welded mesh" (seed: u64, batch_size: u8) {
  original = any_mesh(seed)
  expect read_binary(source_of(binary_stl(original)), 1 + batch_size % 32) == weld.welded(original)
}

// The tetrahedron, with one number of its third face's last corner replaced.
fn with_float(axis: Int, value: F32) -> Source {
  var bytes = binary_stl(tetrahedron())
  bytes.store_le32(84 + 2 * 50 + 36 + 4 * axis, value.bits())
  source_of(bytes)
}

test "minus zero is zero" {
  expect read_binary(with_float(0, F32.from_bits(1 << 31))) == weld.welded(tetrahedron())
}

test "a bad binary coordinate is refused, with its face's number" {
  value = each(F32(2.5), F32.nan(), F32.infinity())
  expect read_binary(with_float(each(0..3), value), each(1, 2, 9)) fails Refusal.bad_record(
    "face",
    3,
    :not_whole,
  )
}

test "a binary file with no triangles is refused" {
  expect read_binary(source_of(binary_stl(Mesh { points: [], faces: [] }))) fails :no_faces
}

test "a text file holds the welded mesh" (seed: u64, batch_size: u8) {
  original = any_mesh(seed)
  text = text_stl(original, seed)
  expect read_text(source_of(text), 20 + 9 * Int(batch_size)) == weld.welded(original)
}

const facet =
  "facet normal 0 0 0\nouter loop\nvertex 0 0 0\nvertex 4 0 0\nvertex 0 5 0\nendloop\nendfacet\n"

test "a coordinate in text isn't rounded to a float" {
  text = "solid\n{facet.replace("4", "9007199254740993.0")}endsolid"
  expect read_text(source_of(text)).points[1].x == 9_007_199_254_740_993
}

test "a bad text file is refused, with the number of its first bad line" {
  (good, bad, line, problem) = each(
    ("4 0 0", "4.5 0 0", 12, Problem.not_whole),
    ("4 0 0", "4 nan 0", 12, Problem.not_a_number),
    ("4 0 0", "4 0 -inf", 12, Problem.not_a_number),
    ("4 0 0", "1e18 0 0", 12, Problem.too_large),
    ("4 0 0", "4 0", 13, Problem.not_a_number),
    ("4 0 0", "4 0 0 1", 12, Problem.not_stl),
    ("vertex 4 0 0\n", "", 13, Problem.not_a_triangle),
    ("endloop", "vertex 1 1 1\nendloop", 15, Problem.not_a_triangle),
    ("normal 0 0 0", "normal 0 0", 10, Problem.not_a_number),
    ("outer loop", "", 11, Problem.not_stl),
    ("endfacet", "", 16, Problem.not_stl),
    ("endfacet", "endfacet\nsolid", 16, Problem.no_endsolid),
    ("endfacet", "endfacet\nendsolid", 17, Problem.not_stl),
    ("endfacet", "endfacet\nendsolid\nendsolid", 17, Problem.not_stl),
  )

  text = "solid\n{facet}{facet.replace(good, bad)}{facet}junk"
  expect read_text(source_of(text), each(7, 100, 9999)) fails Refusal.bad_line(line, problem)
}

test "a text file that's cut anywhere before its endsolid is refused" {
  (text, batch_size) = ("solid\n{facet}{facet}endsolid", each(7, 9999))
  for size in 5..text.size {
    expect read_text(source_of(text[..size]), batch_size) fails :bad_line(_, _)
  }

  expect read_text(source_of("solid\n{facet}")) fails :bad_line(9, :no_endsolid)
  expect read_text(source_of("solid\nendsolid\n")) fails :no_faces
}

fn outcome(text: Str, batch_size: Size) -> Text {
  "{read_text(source_of(text), batch_size)}" catch Refusal(e) { "{e}" }
}

test "batches and line ends make no difference to a damaged file" (seed: u64, batch_size: u8) {
  var rng = random.new(seed), lines = text_stl(tangle(seed), seed).split('\n').list()
  stray = ["endfacet", "endsolid", "solid", "facet normal 0 0", "vertex 1 2", "", "7"][rng.below(7)]
  lines.insert(rng.between(1, lines.size), stray)
  _ = lines.remove(rng.between(1, lines.size - 1))
  (text, size) = (lines.join("\n"), 1 + Int(batch_size))
  expected = outcome(text, 1 << 20)
  expect outcome(text, size) == expected
  expect outcome(files.with_any_line_ends(text, seed), size) == expected
}
