// The text that the commands print.
import ./changes { Changes }
import ./compare { Comparison }
import ./mesh { Bounds, Point }
import ./scan { Outline, Summary, Sums }

const faces_in_a_sample = 10

// Adds a line for each piece of a scan.
pub fn list_pieces(scanned: Outline, add: fn(Str)) {
  for rank, index in scanned.ranked {
    summary = scanned.summaries[index]
    add("{summary.sums}    piece {rank + 1}, {size_and_place(summary)}")
  }
}

// Adds the lines of a comparison. Pieces have the numbers that `list_pieces` gives them.
pub fn list_comparison(first: Outline, second: Outline, found: Comparison, add: fn(Str)) {
  add(if found.is_same() { "same mesh" } else { "different meshes" })
  add(sums_line(first.whole.sums, second.whole.sums))
  if found.shift != mesh.origin { add("moved: the second scan, by {point_text(found.shift)}") }

  (first_numbers, second_numbers) = (piece_numbers(first), piece_numbers(second))
  for pair in found.identical {
    pieces = pair_text(first_numbers[pair.first], second_numbers[pair.second])
    size = first.summaries[pair.first].face_count.with_noun("face")
    add("identical: {pieces}, {size}{own_move(pair.shift, found.shift)}")
  }

  for pair in found.changes.similar {
    pieces = pair_text(first_numbers[pair.first], second_numbers[pair.second])
    size = pair.common_faces.with_noun("face")
    add("similar: {pieces}, {size} in common{own_move(pair.shift, found.shift)}")
  }

  for index in found.changes.removed {
    add("removed: first piece {first_numbers[index]}, {size_and_place(first.summaries[index])}")
  }

  for index in found.changes.added {
    add("added: second piece {second_numbers[index]}, {size_and_place(second.summaries[index])}")
  }
}

// Adds the lines of each patch, with the numbers of all of its faces or of the first few.
pub fn list_patches(found: Changes, lists_all: Bool, add: fn(Str)) {
  if found.patches.is_empty() and not found.similar.is_empty() {
    add("no patch: the similar pieces differ only in how their coinciding points are joined")
  }

  for patch in found.patches {
    add("{patch.kind.name} patch: {bounds_text(patch.bounds)}")
    add("  first: {faces_text(patch.first_faces, lists_all)}")
    add("  second: {faces_text(patch.second_faces, lists_all)}")
  }
}

fn faces_text(numbers: [u32], lists_all: Bool) -> Text {
  if numbers.is_empty() { return "no faces" }
  shown = if lists_all { numbers } else { numbers.first_items(faces_in_a_sample) }
  var text = "{numbers.size.with_noun("face")}:"
  for number in shown { text.add(" {number}") }
  if shown.size < numbers.size { text.add(" ...") }
  text
}

fn pair_text(first: Int, second: Int) -> Text { "first piece {first} and second piece {second}" }

fn sums_line(first: Sums, second: Sums) -> Text {
  "sums: connections {agreement(first.connections, second.connections)}, "
    + "shape {agreement(first.shape, second.shape)}, "
    + "facing {agreement(first.facing, second.facing)}"
}

fn agreement(first: u64, second: u64) -> Str {
  if first == second { "equal" } else { "different" }
}

// Says how far a piece has moved among the others, if it has.
fn own_move(piece_shift: Point, whole_shift: Point) -> Text {
  if piece_shift == whole_shift { return "" }
  ", moved apart by {point_text(piece_shift.minus(whole_shift))}"
}

fn piece_numbers(scanned: Outline) -> List<Int> {
  var numbers = List.filled(scanned.ranked.size, 0)
  for rank, index in scanned.ranked { numbers[index] = rank + 1 }
  numbers
}

fn size_and_place(summary: Summary) -> Text {
  "{summary.face_count.with_noun("face")} in {bounds_text(summary.bounds)}"
}

fn bounds_text(bounds: Bounds) -> Text { "{point_text(bounds.low)} to {point_text(bounds.high)}" }

fn point_text(point: Point) -> Text { "({point.x}, {point.y}, {point.z})" }
