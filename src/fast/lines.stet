// Reads lines such as "v 12 -345 6" and "f 1 2 3" in vector lanes, one line to a lane. Each is read
// backward from its end, a number at a time, so that a number's last digit is always in one place.
import masks
import cpu/simd512

// A position in a window fits in 16 bits, so no load needs a bounds check.
pub const window_size = 65_536 - 64

// A number is loaded together with what comes before it, as two 64-bit words.
const margin = 16
const buffer_size = 65_536 + margin

pub const group_size = 256
const lanes = 16

// Some text that begins at the start of a line. Positions are counted from the end of the margin.
pub type Window { buffer: List<u8>, ends: List<u16>, pub readonly line_count: Size = 0 }
  where buffer.size == buffer_size

// The three numbers of each of some lines.
pub type Group {
  pub readonly size: Size = 0,
  pub readonly first: [i32; group_size] = [0; group_size],
  pub readonly second: [i32; group_size] = [0; group_size],
  pub readonly third: [i32; group_size] = [0; group_size],

  // A line's one-letter keyword. It's 0 unless the rest of the line is just three numbers of up to
  // eight digits, each after one space.
  pub readonly keywords: [u32; group_size] = [0; group_size],

  // Where the unread rest of each line ends, and the bytes before that.
  cursors: [u16; group_size] = [0; group_size],
  tails: [u8; margin * group_size] = [0; margin * group_size],
}

pub fn Window.new() -> Window {
  var buffer = List.filled(buffer_size, u8(0))
  buffer[margin - 1] = '\n'
  Window { buffer, ends: [] }
}

pub fn Group.new() -> Group { Group {} }

// Has `fill` write the text, and finds its lines. Text after the last line break isn't a line,
// unless it's the end of the file.
pub fn Window.load<E>(edit self, size: Size, is_last: Bool, fill: fn(edit [u8]) fails E) {
  require size <= window_size

  edit text = @buffer[margin..]
  fill(edit text[..size])
  text[size..size + 64].fill(0)
  if is_last and size > 0 and text[size - 1] != '\n' { text[size] = '\n' }
  @line_count = find_line_ends(text[..(size + 1).round_up(64)], edit @ends)
}

// Where a line starts, or for `line_count`, where the last one's break ends.
pub fn Window.start_of(self, line: Size) -> Size {
  if line == 0 { 0 } else { Int(@ends[line - 1]) + 1 }
}

// How many of the lines start before a position.
pub fn Window.lines_before(self, position: Int) -> Size {
  if position <= 0 { return 0 }
  min(@ends[..@line_count].partition_point(end => Int(end) + 1 < position) + 1, @line_count)
}

pub fn Window.line(self, line: Size) -> [u8] { @buffer[margin..][@start_of(line)..@ends[line]] }

// If the numbers will be looked up in a table, counting from 1, pass that. What they name will be
// in the cache once the next group has been read.
pub fn Group.read(edit self, window: Window, first_line: Size, size: Size, table: [u32]) {
  require 0 < size <= group_size

  @size = size
  edit cursors = @cursors[..size]
  cursors.copy_from(window.ends[first_line..first_line + size])
  if window.line(first_line).ends_with("\r") {
    for edit end in cursors { end -= u16(window.buffer[Int(end) + margin - 1] == '\r') }
  }

  @keywords.fill(0xff)
  load_tails(window.buffer, @cursors[..size], edit @tails[..margin * size])
  read_numbers(@tails, size, false, edit @cursors, edit @third, edit @keywords, table, @first)
  load_tails(window.buffer, @cursors[..size], edit @tails[..margin * size])
  read_numbers(@tails, size, false, edit @cursors, edit @second, edit @keywords, table, @third)
  load_tails(window.buffer, @cursors[..size], edit @tails[..margin * size])
  read_numbers(@tails, size, true, edit @cursors, edit @first, edit @keywords, table, @second)
}

// Writes where each line break is, and returns how many there are.
simd fn find_line_ends(text: [u8], edit ends: List<u16>) -> Size {
  require text.size <= 65_536

  simd512.enable()

  var count: Size = 0
  for start in 0..text.size by 4096 {
    ends.grow_to(count + 4096 + 64, 0)
    count += find_breaks(text, start, min(start + 4096, text.size), edit ends[count..])
  }

  count
}

inline fn find_breaks(text: [u8], start: Size, end: Size, edit ends: [u16]) -> Size {
  require end <= text.size <= 65_536

  var count: Size = 0, at = start
  while at + 64 <= end {
    block = text[at..at + 64]
    var breaks = masks.bitmask_x64(k => block[k] == '\n')
    edit found = ends[count..count + 64]
    count += breaks.count_ones()

    // Four are written whether they're there or not, which is quicker than asking.
    for k in 0..4 {
      found[k] = u16.wrap(at + masks.first_set_bit(breaks))
      breaks = masks.clear_first_set_bit(breaks)
    }

    if breaks != 0 {
      for k in 4..64 {
        found[k] = u16.wrap(at + masks.first_set_bit(breaks))
        breaks = masks.clear_first_set_bit(breaks)
        if breaks == 0 { break }
      }
    }

    at += 64
  }

  count
}

simd fn load_tails(buffer: [u8], cursors: [u16], edit tails: [u8]) {
  require buffer.size == buffer_size, tails.size == margin * cursors.size

  for i, cursor in cursors {
    tails[margin * i..margin * i + margin].copy_from(buffer[Int(cursor)..Int(cursor) + margin])
  }
}

// Reads the number before each cursor, and moves the cursor back over it and its space. In a line
// that has no such thing, the cursor may go anywhere, and the keyword becomes 0.
//
// Meanwhile it fetches the items of `table` that some earlier numbers name. Spreading that through
// the arithmetic hides most of the wait for memory.
simd fn read_numbers(
  tails: [u8; margin * group_size],
  size: Size,
  is_first: Bool,
  edit cursors: [u16; group_size],
  edit values: [i32; group_size],
  edit keywords: [u32; group_size],
  table: [u32],
  earlier: [i32; group_size],
) {
  require size <= group_size

  simd512.enable()

  for row in 0..size.ceil_div(lanes) {
    at = lanes * row
    if not table.is_empty() {
      for k in 0..lanes { table.prefetch(Int(earlier[at + k]) - 1) }
    }

    found = endings(tails[margin * at..margin * (at + lanes)])
    for k in 0..lanes { values[at + k] = found.values[k] }
    if is_first {
      // This comes after a line break, a keyword and a space.
      for k in 0..lanes {
        is_whole_line = found.before[k] & 0xff00_ff00 == 0x2000_0a00
        keywords[at + k] &= if is_whole_line { found.before[k] >> 16 } else { 0 }
      }
    } else {
      for k in 0..lanes {
        keywords[at + k] = if found.before[k] >> 24 == ' ' { keywords[at + k] } else { 0 }
      }

      for k in 0..lanes { cursors[at + k] -%= u16.wrap(found.lengths[k] +% 1) }
    }
  }
}

// The numbers that some tails end with. The three bytes before each are at the top of `before`,
// with the nearest highest. If there's no number, that's 0.
type Endings { values: [i32; lanes], lengths: [u32; lanes], before: [u32; lanes] }

inline fn endings(tails: [u8]) -> Endings {
  require tails.size == margin * lanes

  var high = [u32(0); lanes], low = [u32(0); lanes]
  var digit_bits = [u32(0); lanes], before = [u32(0); lanes]
  for k in 0..lanes {
    (earlier, last) = (tails.load_le64(margin * k), tails.load_le64(margin * k + 8))
    values = last ^ 0x3030_3030_3030_3030
    non_digits = ((values +% 0x7676_7676_7676_7676) | values) & 0x8080_8080_8080_8080
    bits = u64(non_digits.leading_zeros())
    spare_bits = Int((0 -% bits) & 63)
    digits = (values >> spare_bits) <<% spare_bits
    (high[k], low[k], digit_bits[k]) = (u32.wrap(digits), u32(digits >> 32), u32(bits))
    before[k] = u32(((earlier >> spare_bits) | ((last <<% 1) <<% (63 - spare_bits))) >> 32)
  }

  var found = Endings { values: [0; lanes], lengths: [0; lanes], before }
  for k in 0..lanes {
    magnitude = four_digits(high[k]) *% 10_000 +% four_digits(low[k])
    is_negative = before[k] >> 24 == '-'
    found.values[k] = i32.wrap(if is_negative { 0 -% magnitude } else { magnitude })
    found.lengths[k] = (digit_bits[k] >> 3) + if is_negative { 1 } else { 0 }
    unsigned = if is_negative { before[k] <<% 8 } else { before[k] }
    found.before[k] = if digit_bits[k] == 0 { 0 } else { unsigned }
  }

  found
}

// Takes a digit's value in each byte, with the first digit in the lowest.
inline fn four_digits(digits: u32) -> u32 {
  pairs = ((digits *% (10 * 256 + 1)) >> 8) & 0x00ff_00ff
  (pairs *% (100 * 65_536 + 1)) >> 16
}
