// Reads the records of a binary PLY file. Where each starts depends on the lists before it, so
// they're read in order.
import ../mesh { Mesh }
import ../number
import ../refusal { Problem, Refusal }
import ./header { Header, NumberType, Property }
import ./records { Numbers }

type Reader { bytes: [u8], is_big_endian: Bool, at: Size = 0 }

// Takes what follows the header.
pub fn read(declared: Header, body: [u8]) -> Mesh {
  var numbers = Reader { bytes: body, is_big_endian: declared.encoding == :binary_big_endian }
  var whole = Mesh { points: [], faces: [] }
  for element in declared.elements {
    for index in 0..element.count {
      records.read(edit numbers, element, declared.point_count, edit whole) catch e {
        fail Refusal.bad_record(element.name, index + 1, e)
      }
    }
  }

  if numbers.at < body.size { fail Refusal.bad_file(:more_data) }
  whole
}

// Fails if no good body of `size` bytes begins like this.
pub fn check_beginning(declared: Header, beginning: [u8], size: Size) {
  require beginning.size < size

  _ = read(declared, beginning) catch :bad_record(_, _, :less_data) {
    return check_size(declared, size)
  }

  fail Refusal.bad_file(:more_data)
}

fn check_size(declared: Header, size: Size) {
  // The bytes that are left for the items of skipped lists, and the most that those can take.
  var spare = size, list_room: i128 = 0
  for element in declared.elements {
    least = element.properties.sum(property => least_size(property))
    if element.count > spare / least {
      has_lists = list_room > 0 or element.properties.any(own => own is :other_list(_, _))
      if has_lists { fail Refusal.bad_file(:less_data) }
      fail Refusal.bad_record(element.name, spare / least + 1, :less_data)
    }

    spare -= element.count * least
    for property in element.properties {
      :other_list(length, item) = property else continue
      longest = if length.size < 4 { (1 << (8 * length.size)) - 1 } else { size }
      list_room += i128(element.count) * longest * item.size
    }
  }

  if spare > list_room { fail Refusal.bad_file(:too_long) }
}

fn least_size(property: Property) -> Size {
  match property {
    :coordinate(_, written) | :other(written) | :other_list(written, _) => written.size
    :corners(length, item) => length.size + 3 * item.size
  }
}

Reader is Numbers {
  inline fn coordinate(edit self, written: NumberType) -> Int {
    number.binary_coordinate(@next(written))
  }

  inline fn whole(edit self, written: NumberType) -> Int? {
    value = @next(written)
    number.binary_coordinate(value) catch _ { none }
  }

  inline fn skip(edit self, written: NumberType) {
    if written.size > @bytes.size - @at { fail Problem.less_data }
    @at += written.size
  }
}

inline fn Reader.next(edit self, written: NumberType) -> F64 {
  at = @at
  @skip(written)
  match written {
    :char => F64(i8.wrap(@bytes[at]))
    :uchar => F64(@bytes[at])
    :short => F64(i16.wrap(@load16(at)))
    :ushort => F64(@load16(at))
    :int => F64(i32.wrap(@load32(at)))
    :uint => F64(@load32(at))
    :float => F64(F32.from_bits(@load32(at)))
    :double => F64.from_bits(@load64(at))
  }
}

inline fn Reader.load16(self, at: Size) -> u16 {
  if @is_big_endian { @bytes.load_be16(at) } else { @bytes.load_le16(at) }
}

inline fn Reader.load32(self, at: Size) -> u32 {
  if @is_big_endian { @bytes.load_be32(at) } else { @bytes.load_le32(at) }
}

inline fn Reader.load64(self, at: Size) -> u64 {
  if @is_big_endian { @bytes.load_be64(at) } else { @bytes.load_le64(at) }
}
