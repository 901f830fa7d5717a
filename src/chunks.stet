// Reads a text on all cores, in chunks of whole lines. What a line means can depend on how many
// items come before it, such as an OBJ's points or a PLY's records, so those are counted first.
import parallel
import ./mesh { Mesh }

// Some whole lines of a text, and how much comes before them.
pub data Chunk { text: [u8], lines_before: Int, items_before: Int }

// Also returns how many of the text's lines are items.
pub fn split(
  text: [u8],
  chunk_size: Size,
  lines_before: Int,
  is_item: pure fn([u8]) -> Bool,
) -> (List<Chunk>, Int) {
  texts = split_at_lines(text, chunk_size)
  var chunks = List<Chunk>(), line_count = lines_before, item_count = 0
  for i, (lines, items) in parallel.map(texts, own => count_lines_and_items(own, is_item)) {
    chunks.push(Chunk { text: texts[i], lines_before: line_count, items_before: item_count })
    line_count += lines
    item_count += items
  }

  (chunks, item_count)
}

// Joins the chunks' points and faces in order. If several chunks are bad, it fails as the first
// does.
pub fn read_all<E>(chunks: [Chunk], read_chunk: pure fn(Chunk) -> Mesh fails E) -> Mesh {
  var whole = Mesh { points: [], faces: [] }
  for part in take parallel.map(chunks, read_chunk) {
    whole.points.extend(part.points)
    whole.faces.extend(part.faces)
  }

  whole
}

pub fn count_lines_and_items(text: [u8], is_item: pure fn([u8]) -> Bool) -> (Int, Int) {
  var lines = 0, items = 0
  for line in text.split('\n') {
    lines += 1
    items += Int(is_item(line))
  }

  (lines, items)
}

// The line break between two chunks is in neither.
fn split_at_lines(text: [u8], chunk_size: Size) -> List<[u8]> {
  var texts = List<[u8]>(), start = 0
  while start < text.size {
    least = min(start + chunk_size, text.size)
    end = least + text[least..].find_or_end('\n')
    texts.push(text[start..end])
    start = end + 1
  }

  texts
}
