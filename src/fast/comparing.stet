// Compares two scans that are mostly the same, and gives the answer that compare.stet would.
import ../changes { Changes }
import ../compare as general { Comparison }
import ../identity
import ../mesh { Bounds, Point }
import ../scan { Outline, Summary }
import ./batches { Unusual }
import ./overlap { Overlap }
import ./parts { Parts, Pieces }

// Two scans, and how they compare.
pub data Verdict { first: Outline, second: Outline, found: Comparison }

// Fails with Unusual if the answer takes the general code.
pub fn compare(take both: Overlap) -> Verdict {
  split = Parts.new(both.points, both.common)
  first_pieces = split.pieces(both.lost)
  if both.really_lost.is_empty() and both.really_gained.is_empty() {
    if same_mesh(first_pieces, both.shift) is some(verdict) { return verdict }
  }

  fail Unusual {}
}

// A report only says whether sums are equal, and those of identical pieces are, so they're left as
// 0. Returns none if it would take the sums to rank the pieces.
fn same_mesh(pieces: Pieces, shift: Point) -> Verdict? {
  first = Outline.new(pieces.summaries())
  if first.has_tie((_, _) => true) { return none }

  found = Comparison {
    shift,
    identical: first.ranked.map(index => identity.checked_off(index, index, shift)),
    changes: Changes { similar: [], removed: [], added: [], patches: [] },
  }

  Verdict { second: Outline.new(moved(first.summaries, shift)), first, found }
}

fn moved(summaries: [Summary], shift: Point) -> List<Summary> {
  summaries.map(piece => Summary {
    ..piece,
    bounds: Bounds { low: piece.bounds.low.plus(shift), high: piece.bounds.high.plus(shift) },
  })
}
