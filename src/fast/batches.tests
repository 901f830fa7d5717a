import random
import ../files
import ../samples
import ./loading { fast_mesh }

fn batches_of(batch_size: Size) -> Settings { Settings { batch_size } }

fn general_mesh(text: Str) -> Mesh? {
  obj.parse(text) catch _ { none }
}

const coordinates: List<Text> = [
  "0", "-0", "7", "-1", "007", "123456", "-999999", "9876543", "99999999", "-12345678", "123456789",
  "-2147483648", "2147483647", "5.000", "+3", "1e3",
]

const corners: List<Text> = ["1", "2", "3", "00000003", "000000002", "-1", "-3", "2/7", "1//4"]
const others: List<Text> = ["", "# v 1 2 3", "vn 1 2 3", "vt 0.5 1", "g f 1 2 3", "s 1 2 3", " "]

fn any_line(edit rng: random.Rng, keyword: Str, words: [Text]) -> Text {
  var line = "{keyword}"
  for _ in 0..3 { line.add(" {words[rng.below(words.size)]}") }
  match rng.below(16) {
    0 => " {line}"
    1 => line.replace(" ", "\t")
    2 => "{line} # 1 2 3"
    3 => others[rng.below(others.size)]
    else => line
  }
}

// A good file, with its points and faces mixed.
fn any_file(edit rng: random.Rng) -> Text {
  var all: List<Text> = ["v 1 2 3", "v 4 5 6", "v 7 8 9", "f 1 2 3"]
  for _ in 0..rng.below(30) {
    all.push(any_line(edit rng, "v", coordinates))
    if rng.below(2) == 0 { all.push(any_line(edit rng, "f", corners)) }
  }

  (mark, ending) = (["", "\u{feff}"][rng.below(2)], ["\n", "\r\n"][rng.below(2)])
  "{mark}{all.join(ending)}{["", ending][rng.below(2)]}"
}

test "it reads a good file as the general reader does" (seed: u64, batch_size: u8) {
  var rng = random.new(seed)
  text = any_file(edit rng)
  expect fast_mesh(text, batches_of(8 + 2 * Int(batch_size))) == obj.parse(text)
}

test "line ends make no difference, wherever the batches start" (seed: u64, batch_size: u8) {
  var rng = random.new(seed)
  text = any_file(edit rng)
  expect fast_mesh(files.with_any_line_ends(text, seed), batches_of(8 + Int(batch_size)))
    == obj.parse(text)
}

test "a line end may be at the edge of a window" {
  (comment, end) = ("#".repeat(lines.window_size - 12 + each(0..7)), each("\r", "\r\n", "\n\r"))
  expect fast_mesh("v 1 2 3\n{comment}{end}f 1 1 1{end}", batches_of(1 << 20))
    == obj.parse("v 1 2 3\nf 1 1 1")
}

test "it accepts a damaged file only if the general reader does" (seed: u64) {
  var rng = random.new(seed)
  for _ in 0..20 {
    var text = "v 12 -345 6789\nv -1234567 0 5\nv 1 2 3\nf 1 2 3\nf 3 02 1\n"
    at = rng.below(text.size)
    stray = ["", " ", "-", "0", "9", "\n", "\r", "v", "f", "/", ":", "#", ".", "é"][rng.below(14)]
    text = "{text[..at]}{stray}{text[at + rng.below(2)..]}"
    expect fast_mesh(text, batches_of(10 + rng.below(60))) == general_mesh(text)
  }
}

test "it reads a file of several windows" {
  original = samples.shuffled(samples.terrain(50, 1), 1)
  text = samples.obj_text(original)
  expect text.size > lines.window_size
  expect fast_mesh(text + "\n".repeat(5000), batches_of(each(30_000, 1 << 20))) == original
}

test "a face may come before all the points" {
  text = "\nf 1 2 3\nv 0 0 0\nv 1 0 0\nv 0 1 0\n"
  expect fast_mesh(text, batches_of(each(12, 1000))) == obj.parse(text)
}

test "wide coordinates and long lines are left to the general reader" {
  line = each("v 2147483648 0 0", "v 0 -2147483649 0", "v 0 0 4294967297", "#".repeat(70_000))
  expect fast_mesh("v 0 0 0\n{line}\nf 1 1 1\n", batches_of(1 << 20)) is none
}
