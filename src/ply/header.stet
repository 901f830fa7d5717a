// Reads the header of a PLY file, which says what records follow it.
import ../refusal { Problem, Refusal, max_items }
import ../words { settled }

pub type Encoding = ascii | binary_little_endian | binary_big_endian

pub table NumberType | other_name: Str | size: Size {
  char               | "int8"          | 1
  uchar              | "uint8"         | 1
  short              | "int16"         | 2
  ushort             | "uint16"        | 2
  int                | "int32"         | 4
  uint               | "uint32"        | 4
  float              | "float32"       | 4
  double             | "float64"       | 8
}

pub type Axis = x | y | z

// One part of a record, by what it's used for.
pub type Property =
  | coordinate(axis: Axis, written: NumberType)
  | corners(length: NumberType, item: NumberType)
  | other(NumberType)
  | other_list(length: NumberType, item: NumberType)

// Some records that have the same properties.
pub data Element { name: Text, count: Int, properties: List<Property> }

pub data Header {
  encoding: Encoding,
  elements: List<Element>,  // Those with no properties have no data, and are left out.
  point_count: Int,
  size: Size,  // In bytes.
  line_count: Int,
}

// What the lines so far have said.
type Draft { encoding: Encoding? = none, elements: List<Element> = [], line_count: Int = 1 }

// If a line that was cut short can be finished at all, it can be with the end of one of these.
const sample_lines: List<List<Text>> = [
  ["format", "ascii", "1.0"],
  ["element", "other", "0"],
  ["property", "int", "other"],
  ["property", "list", "int", "int", "other"],
]

// Takes a file whose first line is "ply".
pub fn Header.of(file: [u8]) -> Header {
  var draft = Draft {}
  draft.read(file) else fail Refusal.bad_file(:no_end_header)
}

// The same, for the beginning of a file. It's none if the header is good so far, and goes on.
pub fn Header.of_beginning(beginning: [u8]) -> Header? {
  var draft = Draft {}
  last_line = (try beginning.find_last('\n')) + 1
  if draft.read(beginning[..last_line]) is some(whole) { return whole }

  begun = words_of(settled(beginning[last_line..]))
  if begun is ["end_header"] { return none }
  for sample in sample_lines {
    finished = begun[..] + sample[min(begun.size, sample.size)..]
    draft.add_line(finished) catch _ { continue }
    return none
  }

  fail Refusal.bad_line(draft.line_count, :not_ply_header)
}

fn words_of(line: [u8]) -> List<Text> { line.utf8_lossy().words().map(word => "{word}") }

// Returns none if the text ends before the header does.
fn Draft.read(edit self, text: [u8]) -> Header? {
  var rest = text.cut('\n').1
  loop {
    (line, after) = (try rest).cut('\n')
    (rest, @line_count) = (after, @line_count + 1)
    words = words_of(line)
    if words is ["end_header"] { return @finish(text.size - (rest?.size else 0)) }
    @add_line(words) catch e { fail Refusal.bad_line(@line_count, e) }
  }
}

fn Draft.add_line(edit self, words: [Text]) {
  match words {
    [] | ["comment" | "obj_info", ..] => {}
    ["format", name, "1.0"] if @encoding is none => {
      @encoding = Encoding.from_name(name) else fail Problem.not_ply_header
    }
    ["element", "tristrips", ..] => fail Problem.triangle_strips
    ["element", name, digits] => {
      if name is "vertex" | "face" and @find(name) is not none { fail Problem.declared_twice }
      count = digits.parse_digits(10) else fail Problem.not_ply_header
      @elements.push(Element { name, count, properties: [] })
    }
    ["property", ..] if not @elements.is_empty() => {
      edit element = @elements[@elements.size - 1]
      element.properties.push(property_of(element.name, words[1..]))
    }
    else => fail Problem.not_ply_header
  }
}

fn property_of(element: Str, words: [Text]) -> Property {
  match words {
    ["list", length, item, "vertex_indices" | "vertex_index"] if element == "face" => {
      :corners(type_named(length), type_named(item))
    }
    ["list", length, item, _] => :other_list(type_named(length), type_named(item))
    [written, name] if element == "vertex" and Axis.from_name(name) is some(axis) => {
      :coordinate(axis, type_named(written))
    }
    [written, _] => :other(type_named(written))
    else => fail Problem.not_ply_header
  }
}

fn type_named(name: Str) -> NumberType {
  NumberType.all.first_where(known => known.name == name or known.other_name == name)
    else fail Problem.not_ply_header
}

fn Draft.find(self, name: Str) -> read Element? {
  @elements.first_where(element => element.name == name)
}

fn Draft.finish(self, size: Size) -> Header {
  encoding = @encoding else fail Refusal.bad_file(:no_format)
  faces = @find("face") else fail Refusal.no_faces
  if faces.count == 0 { fail Refusal.no_faces }
  faces.require_one(:no_corners, property => property is :corners(_, _))

  points = @find("vertex") else fail Refusal.bad_file(:no_coordinates)
  for axis in Axis.all {
    points.require_one(:no_coordinates, property => property is :coordinate(own, _) and own == axis)
  }

  if max(points.count, faces.count) > max_items { fail Refusal.too_many_items }
  elements = @elements.filter(element => not element.properties.is_empty())
  Header { encoding, elements, point_count: points.count, size, line_count: @line_count }
}

fn Element.require_one(self, if_missing: Problem, is_wanted: fn(Property) -> Bool) {
  count = @properties.count(is_wanted)
  if count != 1 {
    fail Refusal.bad_file(if count == 0 { if_missing } else { :declared_twice })
  }
}
