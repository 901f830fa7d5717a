// The text that the commands print.
import ./mesh { Bounds, Point }
import ./scan { Scan, Summary }

// Adds a line for each piece of a scan.
pub fn list_pieces<E>(scanned: Scan, add: fn(Str) fails E) {
  for rank, index in scanned.ranked {
    summary = scanned.summaries[index]
    add("{summary.sums}    piece {rank + 1}, {size_and_place(summary)}")
  }
}

fn size_and_place(summary: Summary) -> Text {
  "{summary.face_count.with_noun("face")} in {bounds_text(summary.bounds)}"
}

fn bounds_text(bounds: Bounds) -> Text { "{point_text(bounds.low)} to {point_text(bounds.high)}" }

fn point_text(point: Point) -> Text { "({point.x}, {point.y}, {point.z})" }
