// Reads the records of a text PLY file, which has a line for each.
import parallel
import ../mesh { Mesh }
import ../number
import ../obj
import ../refusal { Problem, Refusal }
import ../words { Words, settled }
import ./header { Header, NumberType }
import ./records { Numbers }

// Some whole lines of a file, and how much comes before them.
type Chunk { text: [u8], lines_before: Int, records_before: Int }

type Line { words: Words }

// Takes what follows the header. Chunks of it are read on all cores. If several lines are bad, it
// reports the first.
pub fn read(declared: Header, body: [u8], chunk_size: Size = 1 << 20) -> Mesh {
  texts = obj.split_at_lines(body, chunk_size)

  // Only a line's position says which element it belongs to, so the records are counted first.
  var chunks = List<Chunk>(), line_count = declared.line_count, record_count = 0
  for i, (lines, own) in parallel.map(texts, text => count_lines_and_records(text)) {
    chunks.push(Chunk { text: texts[i], lines_before: line_count, records_before: record_count })
    line_count += lines
    record_count += own
  }

  var spare = record_count
  for element in declared.elements {
    if element.count > spare { fail Refusal.bad_file(:less_data) }
    spare -= element.count
  }

  if spare > 0 { fail Refusal.bad_file(:more_data) }
  var whole = Mesh { points: [], faces: [] }
  for part in take parallel.map(chunks, chunk => read_chunk(chunk, declared)) {
    whole.points.extend(part.points)
    whole.faces.extend(part.faces)
  }

  whole
}

// Fails if no good body of `size` bytes begins like this.
pub fn check_beginning(declared: Header, beginning: [u8], size: Size) {
  // A record takes at least a digit and a blank for each property.
  var room = (size + 1) / 2
  for element in declared.elements {
    if element.count > room / element.properties.size { fail Refusal.bad_file(:less_data) }
    room -= element.count * element.properties.size
  }

  chunk = Chunk { text: settled(beginning), lines_before: declared.line_count, records_before: 0 }
  (lines, record_count) = count_lines_and_records(chunk.text)
  if record_count > declared.elements.sum(element => element.count) {
    fail Refusal.bad_file(:more_data)
  }

  _ = read_chunk(chunk, declared) catch e {
    // The last line may yet get its numbers.
    if e != Refusal.bad_line(declared.line_count + lines, :less_data) { fail e }
  }
}

fn count_lines_and_records(text: [u8]) -> (Int, Int) {
  var lines = 0, own = 0
  for line in text.split('\n') {
    lines += 1
    own += Int(is_record(line))
  }

  (lines, own)
}

inline fn is_record(line: [u8]) -> Bool { line.any(byte => not byte.is_space()) }

fn read_chunk(chunk: Chunk, declared: Header) -> Mesh {
  var part = Mesh { points: [], faces: [] }, line_number = chunk.lines_before

  // How many records have been read since the start of this element.
  var element = 0, done = chunk.records_before
  for text in chunk.text.split('\n') {
    line_number += 1
    if not is_record(text) { continue }
    while done >= declared.elements[element].count {
      done -= declared.elements[element].count
      element += 1
    }

    var line = Line { words: Words.new(text) }
    records.read(edit line, declared.elements[element], declared.point_count, edit part) catch e {
      fail Refusal.bad_line(line_number, e)
    }

    if not line.words.next().is_empty() { fail Refusal.bad_line(line_number, :more_data) }
    done += 1
  }

  part
}

// A number is taken as it's written, whatever its type.
Line is Numbers {
  inline fn coordinate(edit self, _written: NumberType) -> Int { number.coordinate(@next()) }

  inline fn whole(edit self, _written: NumberType) -> Int? {
    word = @next()
    number.coordinate(word) catch _ { none }
  }

  inline fn skip(edit self, _written: NumberType) {
    if not number.is_numeric(@next()) { fail Problem.not_a_number }
  }
}

inline fn Line.next(edit self) -> [u8] {
  from self

  word = @words.next()
  if word.is_empty() { fail Problem.less_data }
  word
}
