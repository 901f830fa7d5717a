// Writes the tests' meshes as PLY, with any layout. It shares no code with the reader.
import random { Rng }
import ../files { any_spelling, unused_numbers }
import ../mesh { Mesh }

// A number, and the name of its type.
type Value { kind: Text, number: F64 }

// What the header says of an element, and its records.
type Table { lines: List<Text>, rows: List<List<Value>> }

pub const kinds: List<Text> = [
  "char", "uchar", "short", "ushort", "int", "uint", "float", "double",
  "int8", "uint8", "int16", "uint16", "int32", "uint32", "float32", "float64",
]

// Some types hold only small numbers, and floats hold any that the tests have.
fn any_kind(numbers: [Int], edit rng: Rng) -> Text {
  limits = [
    (-128, 127),
    (0, 255),
    (-32_768, 32_767),
    (0, 65_535),
    (-(1 << 31), (1 << 31) - 1),
    (0, (1 << 32) - 1),
    (-(1 << 24), 1 << 24),
    (-(1 << 53), 1 << 53),
  ]
  loop {
    k = rng.below(kinds.size)
    if numbers.all(number => limits[k % 8].0 <= number <= limits[k % 8].1) { return kinds[k] }
  }
}

fn Table.new(name: Str, count: Size) -> Table {
  Table { lines: ["element {name} {count}"], rows: List.filled(count, List<Value>()) }
}

fn Table.add(edit self, name: Str, numbers: [Int], edit rng: Rng) {
  kind = any_kind(numbers, edit rng)
  @lines.push("property {kind} {name}")
  for i, edit row in @rows { row.push(Value { kind, number: F64(numbers[i]) }) }
}

fn Table.add_list(edit self, name: Str, lists: [List<Int>], edit rng: Rng) {
  (length, kind) = (any_kind([3], edit rng), any_kind(lists.flatten(), edit rng))
  @lines.push("property list {length} {kind} {name}")
  for i, edit row in @rows {
    row.push(Value { kind: length, number: F64(lists[i].size) })
    for number in lists[i] { row.push(Value { kind, number: F64(number) }) }
  }
}

// Adds up to two properties that a reader has to skip.
fn Table.add_others(edit self, name: Str, edit rng: Rng) {
  for _ in 0..rng.below(3) {
    match rng.below(4) {
      0 => @add(name, @rows.map(_ => rng.below(99)), edit rng)
      1 => @add_list(name, @rows.map(_ => List.filled(rng.below(5), 10)), edit rng)
      2 => @lines.push("comment end_header")
      else => {
        @lines.push("property float {name}")
        for edit row in @rows {
          row.push(Value {
            kind: "float",
            number: [0.25, F64.nan(), -F64.infinity()][rng.below(3)],
          })
        }
      }
    }
  }
}

// `encoding` is what the format line calls it.
pub fn any_ply(original: Mesh, encoding: Str, seed: u64) -> List<u8> {
  var rng = random.new(seed), points = Table.new("vertex", original.points.size), axes = [0, 1, 2]
  rng.shuffle(edit axes)
  for axis in axes {
    points.add_others("vertex_index", edit rng)
    points.add(["x", "y", "z"][axis], original.points.map(p => [p.x, p.y, p.z][axis]), edit rng)
  }

  var faces = Table.new("face", original.faces.size), extra = Table.new("edge", rng.below(4))
  corners = original.faces.map(face => face.corners().map(corner => Int(corner)))
  faces.add_others("x", edit rng)
  faces.add_list(["vertex_indices", "vertex_index"][rng.below(2)], corners, edit rng)
  var tables: List<Table> = [points, faces, extra]
  for edit each_table in tables { each_table.add_others("quality", edit rng) }
  rng.shuffle(edit tables)

  ending = ["\n", "\r\n"][rng.below(2)]
  lines = tables.flat_map(each_table => each_table.lines).join(ending)
  var bytes = concat(["ply{ending}format {encoding} 1.0{ending}{lines}{ending}end_header{ending}"])
  for row in tables.flat_map(each_table => each_table.rows) {
    if encoding == "ascii" {
      bytes.extend(row.map(value => spelled(value.number, edit rng)).join(" ") + ending)
    } else {
      for value in row { bytes.extend(encoded(value.kind, value.number, encoding)) }
    }
  }

  bytes
}

fn spelled(number: F64, edit rng: Rng) -> Text {
  if number.to_int() is some(whole) and F64(whole) == number {
    return any_spelling(whole, edit rng)
  }

  unused_numbers[rng.below(unused_numbers.size)]
}

pub fn encoded(kind: Str, number: F64, encoding: Str) -> List<u8> {
  k = (kinds.find("{kind}") else panic("it's a type")) % 8
  bits = match k {
    6 => u64(F32(number).bits())
    7 => number.bits()
    else => u64.wrap(number.to_int() else panic("it's whole"))
  }

  little = copy bits.le_bytes()[..[1, 1, 2, 2, 4, 4, 4, 8][k]]
  if encoding == "binary_big_endian" { little.reversed() } else { little }
}
