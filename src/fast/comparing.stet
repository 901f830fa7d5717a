// Compares two scans that are mostly the same, and gives the answer that compare.stet would.
import ../align
import ../changes
import ../compare as general_compare { Comparison }
import ../identity
import ../mesh { Bounds, Point }
import ../scan { Outline, Summary }
import ./batches { Unusual }
import ./election
import ./leftovers { Side }
import ./model { Reading }
import ./nearby { Nearby }
import ./overlap { Overlap }
import ./parts { Parts, PieceTable }
import ./revision { Revision }
import ./sums
import ./tiles { Numbered }
import ./twins { Divided, Twins, are_aligned }

// Two scans, and how they compare.
pub data Verdict { first: Outline, second: Outline, found: Comparison }
  where found.first_count == first.summaries.size, found.second_count == second.summaries.size

// Fails with Unusual if the answer takes the general code.
pub fn compare(take both: Overlap) -> Verdict {
  proved require both.is_faithful()
  claim if succeeds {
    any one: Divided {
      any other: Divided {
        is_of_pieces(result.found, one, other)
          and one.read == (old both).first
          and other.read == (old both).second
      }
    }
  }

  claim if succeeds and result.found.is_same() {
    is_same_mesh((old both).first, (old both).second, result.found.shift)
  }

  split = Parts.new(both.points, both.common)
  proof overlap.is_in_cloud(both.first, both.points, mesh.origin, both.common, both.lost)
  proof overlap.is_in_cloud(both.second, both.points, both.shift, both.common, both.gained)
  (first_pieces, second_pieces) = (split.pieces(both.lost), split.pieces(both.gained))

  // The pieces were found from the tiles, and are also those of each file's own faces.
  proof is_split_right(both.first, both, both.lost, split, first_pieces)
  proof is_split_right(both.second, both, both.gained, split, second_pieces)
  compare_pieces(both, split, first_pieces, second_pieces)
}

// Whether a comparison is of all the pieces of two scans, and is right about the identical ones.
spec fn is_of_pieces(found: Comparison, one: Divided, other: Divided) -> Bool {
  one.split.splits(one.read.faces_by_id(), one.pieces)
    and other.split.splits(other.read.faces_by_id(), other.pieces)
    and counts_all(found, one.pieces, other.pieces)
    and every pair in found.identical { pair.holds_of_overlaid(one, other) }
}

spec fn counts_all(found: Comparison, first: PieceTable, second: PieceTable) -> Bool {
  found.first_count == first.extents.size and found.second_count == second.extents.size
}

// Whether two scans have the same triangles, each as often, by ids that pair off their points.
pub spec fn is_same_mesh(one: Reading, other: Reading, shift: Point) -> Bool {
  are_aligned(one, other, shift) and is_permutation(one.faces_by_id(), other.faces_by_id())
}

spec fn is_split(both: Overlap, split: Parts, first: PieceTable, second: PieceTable) -> Bool {
  split.is_of(both.points, both.common)
    and split.splits(split.faces + model.faces_of(both.lost), first)
    and split.splits(split.faces + model.faces_of(both.gained), second)
}

proof fn is_split_right(
  read: Reading,
  both: Overlap,
  own: [Numbered],
  split: Parts,
  pieces: PieceTable,
) {
  require split.is_of(both.points, both.common),
    split.splits(split.faces + model.faces_of(own), pieces)
  require model.is_made_of(read.faces_by_id(), both.common, own, both.points.bits)
  claim split.splits(read.faces_by_id(), pieces)

  parts.has_all_faces(split, both.points, both.common, own, read.faces_by_id())
  parts.splits_any_order(split, split.faces + model.faces_of(own), read.faces_by_id(), pieces)
}

fn compare_pieces(
  take both: Overlap,
  split: Parts,
  take first: PieceTable,
  take second: PieceTable,
) -> Verdict {
  proved require both.is_faithful()
  proved require is_split(both, split, first, second)
  proved require split.splits(both.first.faces_by_id(), first)
  proved require split.splits(both.second.faces_by_id(), second)
  spec one = Divided { read: (old both).first, split, pieces: old first }
  spec other = Divided { read: (old both).second, split, pieces: old second }
  claim if succeeds { is_of_pieces(result.found, one, other) }

  claim if succeeds and result.found.is_same() {
    is_same_mesh(one.read, other.read, result.found.shift)
  }

  evidence = Twins.new(both, split, first, second)
  if evidence.are_all_common
      and first.extents.size == second.extents.size
      and same_mesh(first, evidence) is some(verdict) {
    return verdict
  }

  verdict = compare_changed(both, split, first, second, evidence)

  // Coinciding points can make pieces seem changed that then turn out identical.
  if verdict.found.is_same() and not evidence.are_all_common { fail Unusual {} }
  verdict
}

fn compare_changed(
  take both: Overlap,
  split: Parts,
  take first_pieces: PieceTable,
  take second_pieces: PieceTable,
  evidence: Twins,
) -> Verdict {
  proved require is_split(both, split, first_pieces, second_pieces)
  claim if succeeds {
    is_backed_by(result.found, evidence)
      and counts_all(result.found, old first_pieces, old second_pieces)
  }

  before = Side.new(both.points, split, first_pieces, both.lost, both.really_lost)
  after = Side.new(both.points, split, second_pieces, both.gained, both.really_gained)
  near = Nearby.new(both, revision.depth)
  forecast = election.forecast(
    both,
    near,
    Outline.new(before.pieces.summaries()).whole.bounds,
    Outline.new(moved(after.pieces.summaries(), both.shift)).whole.bounds,
    split,
    after.pieces,
  )

  // The sums would help only if the shapes turned out equal, and they won't.
  if not forecast.is_certain and both.lost.size != both.gained.size { fail Unusual {} }

  shift = both.shift
  (first_summaries, second_summaries) = sum_both(both, near, split, before.pieces, after.pieces)
  (first, second) = (Outline.new(first_summaries), Outline.new(moved(second_summaries, shift)))
  is_shift_right = if first.whole.sums.shape == second.whole.sums.shape {
    second.whole.bounds.low.minus(first.whole.bounds.low) == shift
  } else {
    forecast.is_certain
  }

  // Pieces that tie are numbered in the file's order, which isn't kept here.
  if not is_shift_right or first.has_tie((_, _) => true) or second.has_tie((_, _) => true) {
    fail Unusual {}
  }

  found =
    leftovers.compare(first, before, second, after, shared_faces(split, before, after), evidence)
  if may_be_realigned(found, second, forecast.in_doubt) { fail Unusual {} }
  Verdict { first, second, found }
}

spec fn is_backed_by(found: Comparison, evidence: Twins) -> Bool {
  found.shift == evidence.shift
    and every pair in found.identical { pair.holds_of_overlaid(evidence.first, evidence.second) }
}

// Whether align.piece_shifts might hold a vote, and line some piece up another way by it.
fn may_be_realigned(found: Comparison, second: Outline, in_doubt: Set<Int>) -> Bool {
  if found.changes.similar.is_empty() and found.changes.removed.is_empty() { return false }

  var misses = Map.of(found.changes.added, index => (index, second.summaries[index].face_count))
  for pair in found.changes.similar {
    misses.get_or_insert(pair.second, second.summaries[pair.second].face_count) -= pair.common_faces
  }

  misses.any((index, count) => align.is_badly_lined_up(count, second.summaries[index].face_count))
    and misses.any((index, count) => count > 0 and in_doubt.has(index))
}

fn sum_both(
  take both: Overlap,
  take near: Nearby,
  split: Parts,
  first: PieceTable,
  second: PieceTable,
) -> (List<Summary>, List<Summary>) {
  proved require is_split(both, split, first, second)
  claim result.0.size == first.extents.size and result.1.size == second.extents.size

  // Refining by tiles is several times as fast for each point.
  is_region_small = 8 * near.count_within(revision.depth) < both.points.size()
  revised = if is_region_small { Revision.new(both, near, split, first, second) } else { none }
  drop(near)

  Overlap { points, common, lost, gained, .. } = take both
  if revised is some(found) {
    summaries = sums.of_pieces(points, common, lost, split, first)
    second_summaries = found.apply(summaries, second)
    return (summaries, second_summaries)
  }

  summaries = sums.of_pieces(points, common, lost, split, first)
  (summaries, sums.of_pieces(points, common, gained, split, second))
}

// Has an entry for each pair of pieces that have a point in common, and counts their common faces.
fn shared_faces(split: Parts, before: Side, after: Side) -> Map<(Int, Int), Int> {
  var counts = Map<(Int, Int), Int>()
  for part, face_count in split.face_counts() {
    (one, other) = (before.pieces.of_part[part], after.pieces.of_part[part])
    if one == parts.no_piece or other == parts.no_piece { continue }
    counts.get_or_insert((Int(one), Int(other)), 0) += face_count
  }

  counts
}

// A report only says whether sums are equal, and those of identical pieces are, so they're left as
// 0. Returns none if it would take the sums to rank the pieces.
fn same_mesh(pieces: PieceTable, evidence: Twins) -> Verdict? {
  claim if succeeds and result is some(verdict) {
    is_backed_by(verdict.found, evidence) and counts_all(verdict.found, pieces, pieces)
  }

  shift = evidence.shift
  first = Outline.new(pieces.summaries())
  if first.has_tie((_, _) => true) { return none }

  identical = first.ranked.map(index => {
    identity.confirm_overlaid(evidence, index, index) else panic("the pieces are numbered alike")
  })

  found =
    Comparison.new(first.summaries, first.summaries, shift, identical, changes.unrelated([], []))
  Verdict { second: Outline.new(moved(first.summaries, shift)), first, found }
}

fn moved(summaries: [Summary], shift: Point) -> List<Summary> {
  summaries.map(piece => Summary {
    ..piece,
    bounds: Bounds { low: piece.bounds.low.plus(shift), high: piece.bounds.high.plus(shift) },
  })
}
