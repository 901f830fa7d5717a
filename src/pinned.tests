// People keep their sums for years, so the values in this file must never change. Each is expected
// of both ways of summing, so that a change made to both is caught too. The meshes are built here,
// and not by samples.tests, which is free to change.
import ./fast/batches { Settings, Unusual }
import ./source { Source }
import ./fast/sums
import ./obj
import ./report
import ./scan { Outline, Scan }

// A rough slab, with its first point at (x, 0, 0) and `step` between its rows and its columns.
fn slab(side: Int, x: Int, step: Int) -> Text {
  var text = ""
  row = side + 1
  for i in 0..row * row {
    text.add("v {x + step * (i % row)} {step * (i / row)} {i * i % 23}\n")
  }

  for square in 0..side * side {
    at = square / side * row + square % side - row * row
    text.add("f {at} {at + 1} {at + row + 1}\nf {at} {at + row + 1} {at + row}\n")
  }

  text
}

fn chip(x: Int, size: Int) -> Text {
  "v {x} -9 0\nv {x + size} -9 0\nv {x} -4 0\nv {x} -9 6\n"
    + "f -4 -2 -3\nf -4 -3 -1\nf -3 -2 -1\nf -2 -4 -1\n"
}

fn lines_of(scanned: Outline) -> List<Text> {
  var lines: List<Text> = ["{scanned.whole.sums}"]
  report.list_pieces(scanned, line => lines.push(line))
  lines
}

fn general_lines(text: Str) -> List<Text> { lines_of(Scan.new(obj.parse(text)).outline()) }

fn fast_lines(text: Str) -> List<Text> {
  input = batches.Input.obj(Source.bytes(copy text.bytes))
  lines_of(batches.with_retry(Settings { batch_size: 900 }, settings => {
    sums.of_file(input, settings, 6).0
  }))
}

fn expect_sums(text: Str, whole: Str) {
  expect general_lines(text)[0] == whole
  expect fast_lines(text) == general_lines(text)
}

// Its middle is more than eight edges from its rim, so every round counts.
test "a slab keeps its sums" {
  expect_sums(slab(24, -100, 10), "cce6227ed88d53bb 8eb84889c1026379 3e4027ef4ca9a6b2")
}

test "a scan of many pieces keeps its sums" {
  var text = slab(3, 0, 10) + slab(3, 0, 10) + slab(2, 500, 7)
  for i in 0..300 { text.add(chip(17 * i - 900, 1 + i % 5)) }
  expect_sums(text, "8beca2b7539da252 5ee07c78a06c1065 7b0395c6708bde4d")
}

test "each piece keeps its own sums and its number" {
  text = chip(50, 4) + chip(-50, 4) + slab(2, 0, 10) + chip(50, 3) + "v 1 2 3\nf -1 -1 -1\n"
  expect general_lines(text) == [
    "9276ec0ae37cd0fb e4652a1ed94365ba fec6e497250c97dc",
    "a9dafff67f37d995 73358d5f52f2c7f8 22b6871eee0d7f35"
      + "    piece 1, 8 faces in (0, 0, 0) to (20, 20, 18)",
    "b57a1f5b24aa3da4 a4a30eebe8f401f1 df083d63dcfdec59"
      + "    piece 2, 4 faces in (-50, -9, 0) to (-46, -4, 6)",
    "b57a1f5b24aa3da4 6f5f86c0b8be3022 6c46484e5a479eac"
      + "    piece 3, 4 faces in (50, -9, 0) to (53, -4, 6)",
    "b57a1f5b24aa3da4 a4a30eebe8f401f1 df083d63dcfdec59"
      + "    piece 4, 4 faces in (50, -9, 0) to (54, -4, 6)",
    "2d5e87d6c92a8f69 5232bffebc2df613 4523f04f207b571f"
      + "    piece 5, 1 face in (1, 2, 3) to (1, 2, 3)",
  ]
  expect fast_lines(text) == general_lines(text)
}

test "repeated and two-sided faces keep their sums" {
  extra = "f 1 2 7\nf 2 7 1\nf 1 2 7\nf 1 7 2\nf 19 25 20\n"
  expect_sums(slab(4, 0, 10) + extra, "31662ecc325298a7 2f87af0f87e20340 12c90993056d57ff")
}

test "faces that repeat a point, and points that coincide or are unused, keep their sums" {
  extra = "v 0 0 0\nv 10 0 1\nv -99 -99 -99\nf 26 27 7\nf 3 3 4\nf 5 5 5\nf 8 9 8\n"
  expect_sums(slab(4, 0, 10) + extra, "a3349a96dea6576e 507c34c0431abde9 4729af278cb7d7c4")
}

test "a scan that spans 32-bit coordinates keeps its sums" {
  extra = "v -2147483648 2147483647 -2147483648\nv 2147483647 -2147483648 2147483647\nf 1 17 18\n"
  expect_sums(
    slab(3, -2_000_000_000, 700_000_000) + extra + chip(2_147_483_000, 9),
    "2c39774585460c5d 546076bdda7037f5 1fc76763de111902",
  )
}

test "a scan that spans 18-digit coordinates keeps its sums" {
  far = 999_999_999_999_999_999
  extra = "v {-far} {far} {-far}\nv {far} {-far} {far}\nf 1 17 18\n"
  text = slab(3, -(1 << 40), 1 << 33) + extra + chip(far - 9, 9) + chip(1 << 32, 9)
  expect general_lines(text)[0] == "579209e4dcc660b4 07817929279b5f44 c6b4e1ec8f667f1f"
  expect fast_lines(text) fails Unusual {}
}
