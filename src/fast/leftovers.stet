// Compares two overlaid scans by just the faces that they don't have in common. Those are few, so
// they go through the general code.
import parallel
import ../align
import ../changes
import ../compare as general_compare { Comparison, Pairing }
import ../hash
import ../identity
import ../mesh { Face, Mesh, Point }
import ../overlay { Layer }
import ../patches
import ../scan { Outline }
import ./batches { Unusual }
import ./cloud { Cloud }
import ./parts { Parts, PieceTable }
import ./tiles { Numbered }
import ./twins { Twins }

// A face that isn't a common one, with its corners' positions.
type Leftover { item: Numbered, corners: [Point; 3], is_in_both: Bool }

// One scan's pieces, with the leftovers of each that has any.
pub type Side { pub readonly pieces: PieceTable, leftovers: Map<Int, List<Leftover>> }

pub fn Side.new(
  points: Cloud,
  split: Parts,
  take pieces: PieceTable,
  own: [Numbered],
  really_own: [Numbered],
) -> Side {
  own_numbers = Set.of(really_own.map(item => item.number))
  leftovers = own
    .map(item => Leftover {
      item,
      corners: points.corners(item.face),
      is_in_both: not own_numbers.has(item.number),
    })
    .group_by(leftover => Int(split.piece_of(pieces, leftover.item.face)))
  Side { pieces, leftovers }
}

// `shared` has an entry for each pair of pieces that have a point in common, and counts their
// common faces.
pub fn compare(
  first: Outline,
  before: Side,
  second: Outline,
  after: Side,
  shared: Map<(Int, Int), Int>,
  both: Twins,
) -> Comparison {
  claim if succeeds {
    result.first_count == first.summaries.size
      and result.second_count == second.summaries.size
      and result.shift == both.shift
      and every pair in result.identical { pair.holds_of_overlaid(both.first, both.second) }
  }

  shift = both.shift
  pairing = Pairing.new(
    first.summaries,
    first.ranked,
    second.summaries,
    second.ranked,
    shift,
    (i, j) => identity.confirm_overlaid(both, i, j),
  )

  (first_rest, second_rest) = (pairing.first_rest[..], pairing.second_rest[..])
  if first_rest.is_empty() or second_rest.is_empty() {
    found = changes.unrelated(first_rest, second_rest)
    return Comparison.new(first.summaries, second.summaries, shift, pairing.identical, found)
  }

  ((first_layer, first_repeats), (second_layer, second_repeats)) =
    parallel.both_complete(() => before.layer(first_rest), () => after.layer(second_rest))
  found = changes.between(
    first_layer,
    first_rest,
    second_layer,
    second_rest,
    List.filled(second_rest.size, shift),
    by_position(shared, first_rest, second_rest),
  )

  // Where triangles repeat, two points can look the same, and either may be the one at a seam.
  has_seam = found.patches.any(patch => patch.kind is :seam)
  if patches.has_tie(found.patches) or (has_seam and (first_repeats or second_repeats)) {
    fail Unusual {}
  }

  Comparison.new(first.summaries, second.summaries, shift, pairing.identical, found)
}

// Also says whether any two of its faces are at the same place. Fails unless those are in one piece
// and in both scans, since what's reported would depend on their order.
fn Side.layer(self, indexes: [Int]) -> (Layer, Bool) {
  var listed = List<Leftover>(), piece_of_face = List<u32>()
  for position, index in indexes {
    own = @leftovers.get(index) else continue
    listed.extend(own)
    piece_of_face.grow_by(own.size, u32(position))
  }

  layer = Layer.of(mesh_of(listed), listed.map(leftover => leftover.item.number), piece_of_face)
  var first_at = Map<u64, Int>()
  for i, face in layer.faces {
    earlier = first_at.get_or_insert(hash.of_face(face, layer.places), i)
    are_alike = listed[earlier].is_in_both
      and listed[i].is_in_both
      and layer.piece_of_face[earlier] == layer.piece_of_face[i]
    if earlier != i and not are_alike { fail Unusual {} }
  }

  (layer, first_at.size < listed.size)
}

fn mesh_of(leftovers: [Leftover]) -> Mesh {
  var picked = Mesh { points: [], faces: [] }, index_of = Map<u32, u32>()
  for leftover in leftovers {
    var corners = leftover.item.face.corners()
    for k, edit corner in corners {
      corner = index_of.get_or_insert(corner, u32(picked.points.size))
      if corner == picked.points.size { picked.points.push(leftover.corners[k]) }
    }

    picked.faces.push(Face { a: corners[0], b: corners[1], c: corners[2] })
  }

  picked
}

// Names each pair of listed pieces that have common faces by their positions in the lists.
fn by_position(
  shared: Map<(Int, Int), Int>,
  first_rest: [Int],
  second_rest: [Int],
) -> Map<(u32, u32), Int> {
  (first, second) = (positions(first_rest), positions(second_rest))
  var counts = Map<(u32, u32), Int>()
  for (i, j), count in shared {
    if count == 0 { continue }
    match (first.get(i), second.get(j)) {
      (some(one), some(other)) => counts[(one, other)] = count
      (none, none) => {}

      // One of them was paired with a copy of itself somewhere else.
      else => fail Unusual {}
    }
  }

  counts
}

fn positions(indexes: [Int]) -> Map<Int, u32> {
  Map.of_pairs(List.filled_by(indexes.size, i => (indexes[i], u32(i))))
}
