// Writes the tests' meshes in other formats than OBJ.
import codec
import random { Rng }
import ./source { Source }
import ./mesh { Mesh }
import ./obj
import ./ply/writing { any_ply }
import ./samples

pub fn source_of(contents: [u8]) -> Source { Source.bytes(copy contents) }

// The normals are NaN, and the spare bytes aren't zero.
pub fn binary_stl(original: Mesh, title: Str = "") -> List<u8> {
  var bytes = title.pad_end(80).into_bytes()
  bytes.put_le32(u32(original.faces.size))
  for face in original.faces {
    for _ in 0..3 { bytes.put_le32(F32.nan().bits()) }
    for corner in face.corners() {
      place = original.points[corner]
      for along in [place.x, place.y, place.z] { bytes.put_le32(F32(along).bits()) }
    }

    bytes.put_le16(0x1234)
  }

  bytes
}

// One of the ways that programs print a whole number.
pub fn any_spelling(value: Int, edit rng: Rng) -> Text {
  (sign, digits) = (if value < 0 { "-" } else { "" }, "{value.abs()}")
  match rng.below(6) {
    0 => "{value}.000"
    1 => "{sign}{digits[..1]}.{digits[1..].pad_end(6, '0')}e+{(digits.size - 1).zero_pad(2)}"
    2 => "{value}0E-1"
    3 if value == 0 => "-0.0"
    else => "{value}"
  }
}

pub const unused_numbers: List<Text> = [
  "0", "-0.25", "1e999", "nan", "-nan(ind)", "+Inf", "1.#QNAN",
]

// It may have several solids, with names that look like keywords.
pub fn text_stl(original: Mesh, seed: u64) -> Text {
  var rng = random.new(seed), lines: List<Text> = ["solid"]
  for face in original.faces {
    if rng.below(9) == 0 {
      lines.extend(["endsolid", "", "solid endfacet", "endsolid solid", "solid facet normal 7"])
    }

    normal = List.filled_by(3, _ => unused_numbers[rng.below(unused_numbers.size)])
    lines.extend(["facet normal {normal.join(" ")}", " outer \t loop"])
    for corner in face.corners() {
      place = original.points[corner]
      numbers = [place.x, place.y, place.z].map(along => any_spelling(along, edit rng))
      lines.push("\t\tvertex {numbers.join(" ")}")
    }

    lines.push([" endloop\nendfacet", " endloop\n  endfacet ", "endloop endfacet"][rng.below(3)])
  }

  lines.push("endsolid scan" + ["", "\n", "\n \n"][rng.below(3)])
  lines.join("\n").replace("\n", ["\n", "\r\n"][rng.below(2)])
}

// The triangles of an OBJ text, as one solid of a text STL.
pub fn solid_of(name: Str, text: Str) -> Text {
  whole = obj.parse(text)
  facets = whole.faces.map(face => {
    corners = face.corners().map(i => whole.points[i]).map(p => "  vertex {p.x} {p.y} {p.z}\n")
    "facet normal 0 0 0\n outer loop\n{corners.join("")} endloop\nendfacet\n"
  })

  "solid {name}\n{facets.join("")}endsolid {name}\n"
}

pub fn text_ply(point_count: Int, face_count: Int, body: Str) -> Text {
  "ply\nformat ascii 1.0\nelement vertex {point_count}\nproperty float x\nproperty float y\n"
    + "property float z\nelement face {face_count}\nproperty list uchar int vertex_indices\n"
    + "end_header\n{body}"
}

pub fn binary_ply(header: Str, hex: Str) -> List<u8> {
  concat([header, codec.from_hex(hex) else panic("it's hex")])
}

// The same lines, with one kind of line end or with a mix.
pub fn with_any_line_ends(text: Str, seed: u64) -> Text {
  var rng = random.new(seed), mixed = ""
  (lines, kind) = (text.replace("\r\n", "\n").split('\n').list(), rng.below(6))
  for line in lines[..lines.size - 1] {
    mixed.add(line)
    ending = ["\n", "\r", "\r\n"][if kind < 3 { kind } else { rng.below(3) }]

    // An empty line's line feed would join the carriage return before it.
    mixed.add(if mixed.ends_with("\r") and ending == "\n" { "\r\n" } else { ending })
  }

  mixed + lines[lines.size - 1]
}

pub const format_count = 6
pub const first_stl = 4

pub fn in_format(original: Mesh, format: Int, seed: u64) -> List<u8> {
  match format {
    0 => samples.obj_text(original).into_bytes()
    1 => any_ply(original, "ascii", seed)
    2 => any_ply(original, "binary_little_endian", seed)
    3 => any_ply(original, "binary_big_endian", seed)
    4 => binary_stl(original, "solid")
    else => text_stl(original, seed).into_bytes()
  }
}
