import random
import ./files { binary_stl, source_of }
import ./samples { obj_text, tetrahedron }

fn format_of(contents: [u8]) -> Format { Format.of(source_of(contents)) }

test "the first line makes a file a PLY, even if it has a binary STL's size" {
  expect format_of(binary_stl(tetrahedron(), each("ply\n", "ply\r\n"))) == :ply
  expect format_of("ply") == :ply
  expect format_of(each("\nply\n", "ply 1\n", "PLY\n")) == :obj
}

test "the size makes a file a binary STL, however it begins" {
  bytes = binary_stl(tetrahedron(), each("", "solid tooth", "v 1 2 3\n", "plywood\n"))
  expect format_of(bytes) == :binary_stl
  expect format_of(bytes[..bytes.size - 1]) != :binary_stl
  expect format_of(concat([bytes, "\n"])) != :binary_stl
}

test "the first word makes a file a text STL, however much blank space comes first" {
  blank = each("", "\r\n\t", " ".repeat(probe_size - 7 + each(0..9)), "\n".repeat(3 * probe_size))
  expect format_of(blank + each("solid", "solid tooth\n", "solid\r\n")) == :text_stl
  expect format_of(blank + each("", "solidify", "soli", "# solid")) == :obj
}

test "a cut binary STL whose title begins with solid is refused for its size" {
  cut = source_of(binary_stl(tetrahedron(), "solid tooth")[..200])
  expect Format.of(cut).read(cut) fails :or_wrong_size(_, 284, 200)
}

test "anything else is OBJ" {
  expect format_of(each("", "v", obj_text(tetrahedron()).repeat(9))) == :obj
}

test "a damaged file is read or refused, and never panics" (seed: u64, which: u8) {
  var rng = random.new(seed)
  good = files.in_format(samples.tangle(seed), which % files.format_count, seed)
  for _ in 0..10 {
    var bytes = copy good
    at = rng.below(bytes.size)
    match rng.below(4) {
      0 => bytes.truncate(at)
      1 => _ = bytes.remove(at)
      2 => bytes[at] = u8(rng.below(256))
      else => bytes[at] = "\n -09.e".bytes[rng.below(7)]
    }

    file = source_of(bytes)
    whole = Format.of(file).read(file) catch Refusal(_) { continue }
    expect whole.faces.size > 0
    expect whole.faces.all(face => face.corners().all(corner => corner < whole.points.size))
  }
}

// The mesh, or the message that refuses it.
fn outcome(contents: [u8]) -> Text {
  file = source_of(contents)
  "{Format.of(file).read(file)}" catch Refusal(e) { "{e}" }
}

const stray_lines: List<Text> = [
  "",
  " ",
  "# more",
  "g a",
  "vn 0 0 1",
  "vt 0 1",
  "usemtl bone",
  "v 1 2 3 4",
  "f 1/1 1/1 1/1",
  "f 1 1",
  "1",
  "endsolid a\nsolid b",
  "endsolid",
  "vertex 1 2",
]

test "line ends change no mesh and no message, in OBJ or text STL" (seed: u64, is_stl: Bool) {
  var rng = random.new(seed)
  good = if is_stl { files.text_stl(tetrahedron(), seed) } else { obj_text(samples.tangle(seed)) }
  var lines = good.lines()
  for _ in 0..rng.below(4) {
    lines.insert(rng.below(lines.size + 1), stray_lines[rng.below(stray_lines.size)])
  }

  text = lines.join("\n")
  expect outcome(files.with_any_line_ends(text, seed)) == outcome(text)
}

test "in a PLY, a carriage return is only blank space" {
  text = "ply\nformat ascii 1.0\ncomment a element b 1\nelement vertex 1\nproperty int x\n"
    + "property int y\nproperty int z\nelement face 1\nproperty list int int vertex_index\n"
    + "end_header\n1 2 3\n3 0 0 0\n"
  expect outcome(text.replace(" ", "\r")) == outcome("v 1 2 3\nf 1 1 1")
}

fn early_refusal(file: Source, size: Size) -> Refusal? {
  Format.of(file).check_beginning(file, size) catch Refusal(e) { return e }
  none
}

test "no beginning of a good file is refused" (seed: u64, which: u8) {
  var rng = random.new(seed)
  file = source_of(files.in_format(samples.tangle(seed), which % files.format_count, seed))
  for _ in 0..40 { expect early_refusal(file, rng.below(file.size())) is none }
}

test "no beginning of a good file is refused for ending inside a long word" {
  (name, one) = ("\0é?".repeat(9), "0.{"0".repeat(30)}1e+31")
  text = each(
    "\u{feff}f 1/{name} +{"0".repeat(30)}1 1#{name}\r\nusemtl {name}\rv {one} 2 3 -1e0\nf -1 1 1\n",
    "solid {name}\rfacet normal nan{name} 0 0 outer loop {"vertex {one} 2 3\n".repeat(3)}"
      + "endloop endfacet endsolid {name}\nsolid\nendsolid\n",
    "ply\r\ncomment {name}\nformat ascii 1.0\nelement vertex 1\nproperty int x\nproperty int y\n"
      + "property int z\nelement face 1\nproperty list int int vertex_index\nelement {name} 1\n"
      + "property list int int {name}\nend_header \r\n{one} 2 3\n3 0 0 0\n{one} 1{name}\n\n",
  )

  file = source_of(text)
  expect Format.of(file).read(file).points[0] == samples.point(1, 2, 3)
  for size in 0..text.size { expect early_refusal(file, size) is none }
}

test "a damaged file is refused by its beginning only if it would be anyway" (
  seed: u64,
  which: u8,
) {
  var rng = random.new(seed)
  good = files.in_format(samples.tangle(seed), which % files.format_count, seed)
  for _ in 0..10 {
    at = rng.below(good.size)
    junk = List.filled([1, 40][rng.below(2)], "\0\n\r #/-1.e".bytes[rng.below(10)])
    file = source_of(concat([good[..at], junk, good[at + rng.below(2)..]]))
    if early_refusal(file, at + rng.below(file.size() - at)) is not none {
      expect Format.of(file).read(file) fails Refusal(_)
    }
  }
}

test "a text that ends in one endless word is judged by its beginning" {
  start = each("# ", "v 1 2 3\ng ", "solid a", "solid\nfacet normal 0", "ply\ncomment ")
  text = start + "\0".repeat(50)
  expect early_refusal(source_of(text + "\0".repeat(999)), 500).map(early => "{early}")
    == outcome(text)
  expect early_refusal(source_of(text + "\n"), start.size + 30) is none
  expect early_refusal(source_of("v 1 2 3\nf 1 1 1 #" + "\0".repeat(50)), 50) is none
}

test "a binary PLY's size shows where it was cut" {
  header = "ply\nformat binary_big_endian 1.0\nelement vertex 2\nproperty int x\nproperty char y\n"
    + "property short z\nelement face 2\nproperty list uchar uchar vertex_index\nend_header\n"
  whole = header + "\0".repeat(14) + "\u{3}\0\0\0".repeat(2)
  for size in header.size + 1..whole.size {
    early = early_refusal(source_of(whole[..size]), header.size)
    expect early.map(refusal => "{refusal}") == outcome(whole[..size])
  }

  expect early_refusal(source_of(whole), header.size) is none
  expect early_refusal(source_of(whole + "\n"), header.size) == Refusal.bad_file(:too_long)
}
