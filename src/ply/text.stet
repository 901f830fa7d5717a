// Reads the records of a text PLY file, which has a line for each.
import ../chunks { Chunk }
import ../mesh { Mesh }
import ../number
import ../refusal { Problem, Refusal }
import ../words { Words, settled }
import ./header { Header, NumberType }
import ./records { Numbers }

type Line { words: Words }

// Takes what follows the header. Chunks of it are read on all cores. If several lines are bad, it
// reports the first.
pub fn read(declared: Header, body: [u8], chunk_size: Size = 1 << 20) -> Mesh {
  // Only a line's position among the records says which element it belongs to.
  (all, record_count) = chunks.split(body, chunk_size, declared.line_count, is_record)
  var spare = record_count
  for element in declared.elements {
    if element.count > spare { fail Refusal.bad_file(:less_data) }
    spare -= element.count
  }

  if spare > 0 { fail Refusal.bad_file(:more_data) }
  chunks.read_all(all, chunk => read_chunk(chunk, declared))
}

// Fails if no good body of `size` bytes begins like this.
pub fn check_beginning(declared: Header, beginning: [u8], size: Size) {
  // A record takes at least a digit and a blank for each property.
  var room = (size + 1) / 2
  for element in declared.elements {
    if element.count > room / element.properties.size { fail Refusal.bad_file(:less_data) }
    room -= element.count * element.properties.size
  }

  chunk = Chunk { text: settled(beginning), lines_before: declared.line_count, items_before: 0 }
  (lines, record_count) = chunks.count_lines_and_items(chunk.text, is_record)
  if record_count > declared.elements.sum(element => element.count) {
    fail Refusal.bad_file(:more_data)
  }

  _ = read_chunk(chunk, declared) catch e {
    // The last line may yet get its numbers.
    if e != Refusal.bad_line(declared.line_count + lines, :less_data) { fail e }
  }
}

inline fn is_record(line: [u8]) -> Bool { line.any(byte => not byte.is_space()) }

// The chunk's items are records.
fn read_chunk(chunk: Chunk, declared: Header) -> Mesh {
  var part = Mesh { points: [], faces: [] }, line_number = chunk.lines_before

  // How many records have been read since the start of this element.
  var element = 0, done = chunk.items_before
  for text in chunk.text.split('\n') {
    line_number += 1
    if not is_record(text) { continue }
    while done >= declared.elements[element].count {
      done -= declared.elements[element].count
      element += 1
    }

    var line = Line { words: Words.new(text) }
    records.read(edit line, declared.elements[element], declared.point_count, edit part) catch e {
      fail Refusal.bad_line(line_number, e)
    }

    if not line.words.next().is_empty() { fail Refusal.bad_line(line_number, :more_data) }
    done += 1
  }

  part
}

// A number is taken as it's written, whatever its type.
Line is Numbers {
  inline fn coordinate(edit self, _written: NumberType) -> Int { number.coordinate(@next()) }

  inline fn whole(edit self, _written: NumberType) -> Int? {
    word = @next()
    number.coordinate(word) catch _ { none }
  }

  inline fn skip(edit self, _written: NumberType) {
    if not number.is_numeric(@next()) { fail Problem.not_a_number }
  }
}

inline fn Line.next(edit self) -> [u8] {
  from self

  word = @words.next()
  if word.is_empty() { fail Problem.less_data }
  word
}
