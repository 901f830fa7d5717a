// Reads the header of a PLY file, which says what records follow it.
import ../refusal { Problem, Refusal, max_items }

pub type Encoding = ascii | binary_little_endian | binary_big_endian

pub table NumberType | other_name: Str | size: Size {
  char               | "int8"          | 1
  uchar              | "uint8"         | 1
  short              | "int16"         | 2
  ushort             | "uint16"        | 2
  int                | "int32"         | 4
  uint               | "uint32"        | 4
  float              | "float32"       | 4
  double             | "float64"       | 8
}

pub type Axis = x | y | z

// One part of a record, by what it's used for.
pub type Property =
  | coordinate(axis: Axis, written: NumberType)
  | corners(length: NumberType, item: NumberType)
  | other(NumberType)
  | other_list(length: NumberType, item: NumberType)

// Some records that have the same properties.
pub data Element { name: Text, count: Int, properties: List<Property> }

pub data Header {
  encoding: Encoding,
  elements: List<Element>,  // Those with no properties have no data, and are left out.
  point_count: Int,
  size: Size,  // In bytes.
  line_count: Int,
}

// What the lines so far have said.
type Draft { encoding: Encoding? = none, elements: List<Element> = [] }

// Takes a file whose first line is "ply".
pub fn Header.of(file: [u8]) -> Header {
  var draft = Draft {}, rest = file.cut('\n').1, line_count = 1
  loop {
    (line, after) = (rest else fail Refusal.bad_file(:no_end_header)).cut('\n')
    (rest, line_count) = (after, line_count + 1)
    words = line.utf8_lossy().words().map(word => "{word}")
    if words is ["end_header"] {
      return draft.finish(file.size - (rest?.size else 0), line_count)
    }

    draft.add_line(words) catch e { fail Refusal.bad_line(line_count, e) }
  }
}

fn Draft.add_line(edit self, words: [Text]) {
  match words {
    [] | ["comment" | "obj_info", ..] => {}
    ["format", name, "1.0"] if @encoding is none => {
      @encoding = Encoding.from_name(name) else fail Problem.not_ply_header
    }
    ["element", "tristrips", ..] => fail Problem.triangle_strips
    ["element", name, digits] => {
      if name is "vertex" | "face" and @find(name) is not none { fail Problem.declared_twice }
      count = digits.parse_digits(10) else fail Problem.not_ply_header
      @elements.push(Element { name, count, properties: [] })
    }
    ["property", ..] if not @elements.is_empty() => {
      edit element = @elements[@elements.size - 1]
      element.properties.push(property_of(element.name, words[1..]))
    }
    else => fail Problem.not_ply_header
  }
}

fn property_of(element: Str, words: [Text]) -> Property {
  match words {
    ["list", length, item, "vertex_indices" | "vertex_index"] if element == "face" => {
      :corners(type_named(length), type_named(item))
    }
    ["list", length, item, _] => :other_list(type_named(length), type_named(item))
    [written, name] if element == "vertex" and Axis.from_name(name) is some(axis) => {
      :coordinate(axis, type_named(written))
    }
    [written, _] => :other(type_named(written))
    else => fail Problem.not_ply_header
  }
}

fn type_named(name: Str) -> NumberType {
  NumberType.all.first_where(known => known.name == name or known.other_name == name)
    else fail Problem.not_ply_header
}

fn Draft.find(self, name: Str) -> read Element? {
  @elements.first_where(element => element.name == name)
}

fn Draft.finish(self, size: Size, line_count: Int) -> Header {
  encoding = @encoding else fail Refusal.bad_file(:no_format)
  faces = @find("face") else fail Refusal.no_faces
  if faces.count == 0 { fail Refusal.no_faces }
  faces.require_one(:no_corners, property => property is :corners(_, _))

  points = @find("vertex") else fail Refusal.bad_file(:no_coordinates)
  for axis in Axis.all {
    points.require_one(:no_coordinates, property => property is :coordinate(own, _) and own == axis)
  }

  if max(points.count, faces.count) > max_items { fail Refusal.too_many_items }
  elements = @elements.filter(element => not element.properties.is_empty())
  Header { encoding, elements, point_count: points.count, size, line_count }
}

fn Element.require_one(self, if_missing: Problem, is_wanted: fn(Property) -> Bool) {
  count = @properties.count(is_wanted)
  if count != 1 {
    fail Refusal.bad_file(if count == 0 { if_missing } else { :declared_twice })
  }
}
