// Works out what happened to the pieces that have no identical partner.
import parallel
import ./align
import ./mesh { Point }
import ./overlay { Fate, Layer }
import ./patches { Kind, Patch }
import ./scan { Scan }

// Two pieces that aren't identical, but have faces at the same places once they're lined up.
pub data Similar { first: Int, second: Int, shift: Point, common_faces: Int }

// Pieces are given by their indexes. One that was broken or glued is similar to several.
pub data Changes {
  similar: List<Similar>,
  removed: List<Int>,    // Pieces of the first scan that share no face with the second.
  added: List<Int>,      // Pieces of the second scan that share no face with the first.
  patches: List<Patch>,  // Where the similar pieces differ.
}

pub fn find(
  first: Scan,
  first_rest: [Int],
  second: Scan,
  second_rest: [Int],
  shift: Point,
) -> Changes {
  if first_rest.is_empty() or second_rest.is_empty() { return unrelated(first_rest, second_rest) }

  shifts = align.piece_shifts(first, first_rest, second, second_rest, shift)
  (first_layer, second_layer) = parallel.both_complete(
    () => Layer.new(first, first_rest, List.filled(first_rest.size, mesh.origin)),
    () => Layer.new(second, second_rest, shifts),
  )

  between(first_layer, first_rest, second_layer, second_rest, shifts, Map())
}

pub fn unrelated(first_rest: [Int], second_rest: [Int]) -> Changes {
  Changes { similar: [], removed: first_rest, added: second_rest, patches: [] }
}

// The layers may leave out faces that are known to be in both. `left_out` counts those, for each
// pair of positions in the two lists of pieces.
pub fn between(
  first_layer: Layer,
  first_rest: [Int],
  second_layer: Layer,
  second_rest: [Int],
  shifts: [Point],
  take left_out: Map<(u32, u32), Int>,
) -> Changes {
  (first_fates, second_fates) = overlay.find_twins(first_layer, second_layer)
  common = count_common(first_layer, first_fates, second_layer, left_out)
  var first_shares = List.filled(first_rest.size, false)
  var second_shares = List.filled(second_rest.size, false)
  for ((i, j), _) in common { (first_shares[i], second_shares[j]) = (true, true) }

  changed = (
    changed_faces(first_layer, first_fates, first_shares),
    changed_faces(second_layer, second_fates, second_shares),
  )

  flipped = (flipped_faces(first_fates), flipped_faces(second_fates))
  (first_toss_ups, second_toss_ups) = parallel.both_complete(
    () => first_layer.toss_ups(first_fates, changed.0),
    () => second_layer.toss_ups(second_fates, changed.1),
  )

  toss_ups = first_toss_ups.union(second_toss_ups)
  seams = overlay.find_seams(first_layer, first_fates, second_layer, second_fates, toss_ups)

  Changes {
    similar: common.map((((i, j), common_faces)) => {
      Similar { first: first_rest[i], second: second_rest[j], shift: shifts[j], common_faces }
    }),
    removed: unmarked(first_rest, first_shares),
    added: unmarked(second_rest, second_shares),
    patches: parallel
      .map(Kind.all, kind => {
        (one, other) = match kind {
          :changed => changed
          :flipped => flipped
          :seam => seams
        }

        patches.gather(kind, first_layer, one, second_layer, other)
      })
      .flatten(),
  }
}

// Returns the items whose positions aren't marked.
pub fn unmarked(items: [Int], is_marked: [Bool]) -> List<Int> {
  var kept = List<Int>()
  for position, item in items {
    if not is_marked[position] { kept.push(item) }
  }

  kept
}

// A piece that was removed or added is reported whole, so its faces are in no patch.
fn changed_faces(layer: Layer, fates: [Fate], shares_a_face: [Bool]) -> List<u32> {
  var faces = List<u32>()
  for face, fate in fates {
    if fate is :alone and shares_a_face[layer.piece_of_face[face]] { faces.push(u32(face)) }
  }

  faces
}

fn flipped_faces(fates: [Fate]) -> List<u32> {
  var faces = List<u32>()
  for face, fate in fates {
    if fate is :flipped(_) { faces.push(u32(face)) }
  }

  faces
}

// Adds the twins to the counts of each pair of pieces, and lists those in the pieces' order.
fn count_common(
  first: Layer,
  fates: [Fate],
  second: Layer,
  take counts: Map<(u32, u32), Int>,
) -> List<((u32, u32), Int)> {
  for face, fate in fates {
    twin = fate.twin() else continue
    counts.increment((first.piece_of_face[face], second.piece_of_face[twin]))
  }

  counts.map((pieces, count) => (pieces, count)).sorted()
}
