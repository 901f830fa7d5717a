// Tells a file's format by its contents, and reads it.
import ./source { Source }
import ./mesh { Mesh }
import ./obj
import ./ply/binary
import ./ply/header { Header }
import ./ply/text
import ./refusal { Refusal }
import ./stl
import ./words

const probe_size = 4096

// A look at a file's beginning takes in this many bytes or more, and at most this share of the
// file. So a file of under 64 MB gets none, and a larger scan is hardly slowed.
const first_look = 1 << 18
const look_divisor = 256

pub table Format | is_welded: Bool {
  ply            | false
  binary_stl     | true
  text_stl       | true
  obj            | false
}

pub fn Format.of(file: Source) -> Format {
  opening = opening_of(file)
  if opening.cut('\n').0 is "ply" | "ply\r" { return :ply }
  if stl.declared_size(opening) == file.size() { return :binary_stl }
  if starts_with_solid(file) { :text_stl } else { :obj }
}

pub fn Format.read(self, file: Source) -> Mesh {
  @parse(file) catch Refusal(e) { fail @with_stl_size(e, file) }
}

fn Format.parse(self, file: Source) -> Mesh {
  match self {
    :ply => file.with_contents(contents => parse_ply(contents))
    :binary_stl => stl.read_binary(file)
    :text_stl => stl.read_text(file)
    :obj => file.with_contents(contents => obj.parse(contents))
  }
}

// A huge file may not fit in memory, so this refuses one whose beginning and size show that it's no
// mesh. Each look goes further than the last, so an early mistake costs little to find.
pub fn Format.look_over(self, file: Source) {
  var size = first_look
  while size <= file.size() / look_divisor {
    @check_beginning(file, size) catch Refusal(e) { fail @with_stl_size(e, file) }
    size *= 4
  }
}

fn Format.check_beginning(self, file: Source, size: Size) {
  match self {
    :ply => check_ply_beginning(file, size)
    :binary_stl => stl.check_binary_beginning(file, size)
    :text_stl => {
      stl.check_text_beginning(file.text_part(0, size))
      @check_endless_word(file, size)
    }
    :obj => {
      obj.check_beginning(file.text_part(0, size))
      @check_endless_word(file, size)
    }
  }
}

fn check_ply_beginning(file: Source, size: Size) {
  beginning = file.part(0, size)

  // A header is text, whatever follows it.
  declared = Header.of_beginning(beginning) else return Format.ply.check_endless_word(file, size)
  (body, body_size) = (beginning[declared.size..], file.size() - declared.size)
  if declared.encoding == :ascii {
    text.check_beginning(declared, body, body_size)
    Format.ply.check_endless_word(file, size)
  } else {
    binary.check_beginning(declared, body, body_size)
  }
}

// A comment or a name may run on into gigabytes of zeros. Then the beginning is all that the file
// says, so it has to be a mesh by itself. That's only so of text. In binary data, a long run with
// no blank is just more numbers, and a good file's beginning would be refused as cut short.
fn Format.check_endless_word(self, file: Source, size: Size) {
  if ends_in_one_word(file, size) { _ = @parse(Source.bytes(file.part(0, size))) }
}

// Whether all that follows a position is the rest of a word that's already settled.
fn ends_in_one_word(file: Source, start: Size) -> Bool {
  before = file.part(max(start - probe_size, 0), min(probe_size, start))
  if words.settled(before).trim_end().size < before.size { return false }

  var buffer = List.filled(min(first_look, file.size() - start), u8(0))
  for at in start..file.size() by first_look {
    edit more = buffer[..min(first_look, file.size() - at)]
    file.read(at, edit more)
    if more.find_in(words.blank) is not none { return false }
  }

  true
}

fn parse_ply(file: [u8]) -> Mesh {
  declared = Header.of(file)
  body = file[declared.size..]
  if declared.encoding == :ascii { text.read(declared, body) } else { binary.read(declared, body) }
}

// As much as a binary STL's header and first triangle.
fn opening_of(file: Source) -> List<u8> {
  file.part(0, min(stl.header_size + stl.triangle_size, file.size()))
}

// Any amount of blank space may come first.
fn starts_with_solid(file: Source) -> Bool {
  for at in 0..file.size() by probe_size {
    // This reaches far enough to see the end of a "solid" that starts in the last byte.
    probe = file.part(at, min(probe_size + "solid".size, file.size() - at))
    if not probe.first_items(probe_size).trim().is_empty() {
      return probe.words().first() == "solid".bytes
    }
  }

  false
}

// A binary STL of the wrong size is taken for text, and a bad line wouldn't say what's wrong with
// it. Text has no zero bytes.
fn Format.with_stl_size(self, take as_text: Refusal, file: Source) -> Refusal {
  if self is :ply | :binary_stl { return as_text }
  opening = opening_of(file)
  declared = stl.declared_size(opening) else return as_text
  if opening.has(0) { :or_wrong_size(as_text, declared, file.size()) } else { as_text }
}
