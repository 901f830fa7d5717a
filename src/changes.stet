// Works out what happened to the pieces that have no identical partner.
import parallel
import ./align
import ./mesh { Point }
import ./overlay { Fate, Layer }
import ./scan { Scan }

// Two pieces that aren't identical, but have faces at the same places once they're lined up.
pub data Similar { first: Int, second: Int, shift: Point, common_faces: Int }

// Pieces are given by their indexes. One that was broken or glued is similar to several.
pub data Changes {
  similar: List<Similar>,
  removed: List<Int>,  // Pieces of the first scan that share no face with the second.
  added: List<Int>,    // Pieces of the second scan that share no face with the first.
}

pub fn find(
  first: Scan,
  first_rest: [Int],
  second: Scan,
  second_rest: [Int],
  shift: Point,
) -> Changes {
  if first_rest.is_empty() or second_rest.is_empty() {
    return Changes { similar: [], removed: first_rest, added: second_rest }
  }

  shifts = align.piece_shifts(first, first_rest, second, second_rest, shift)
  (before, after) = parallel.both_complete(
    () => Layer.new(first, first_rest, List.filled(first_rest.size, mesh.origin)),
    () => Layer.new(second, second_rest, shifts),
  )

  (before_fates, after_fates) = overlay.find_twins(before, after)
  before_shares = shares_a_face(before, before_fates, first_rest.size)
  after_shares = shares_a_face(after, after_fates, second_rest.size)
  Changes {
    similar: count_common(before, before_fates, after).map((((i, j), common_faces)) => {
      Similar { first: first_rest[i], second: second_rest[j], shift: shifts[j], common_faces }
    }),
    removed: unmarked(first_rest, before_shares),
    added: unmarked(second_rest, after_shares),
  }
}

// Returns the items whose positions aren't marked.
pub fn unmarked(items: [Int], is_marked: [Bool]) -> List<Int> {
  var kept = List<Int>()
  for position, item in items {
    if not is_marked[position] { kept.push(item) }
  }

  kept
}

fn shares_a_face(layer: Layer, fates: [Fate], piece_count: Size) -> List<Bool> {
  var shares = List.filled(piece_count, false)
  for face, fate in fates {
    if fate is not :alone { shares[layer.piece_of_face[face]] = true }
  }

  shares
}

// Counts the twins of each pair of pieces that has any, in the pieces' order.
fn count_common(before: Layer, fates: [Fate], after: Layer) -> List<((u32, u32), Int)> {
  var counts = Map<(u32, u32), Int>()
  for face, fate in fates {
    twin = fate.twin() else continue
    counts.increment((before.piece_of_face[face], after.piece_of_face[twin]))
  }

  counts.map((pieces, count) => (pieces, count)).sorted()
}
