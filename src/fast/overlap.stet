// Two scans as one mesh, in the first's coordinates: the faces that they have in common, and those
// that only one has.
import ../mesh { Face, Point }
import ../terms { are_within, by_ids }
import ./audit { are_faithful }
import ./batches { Input, Settings, Unusual, points_of }
import ./cloud { Cells, Cloud, TileBits }
import ./differences { Differences }
import ./matching { Matching }
import ./model { Reading, copies, is_made_of }
import ./renaming
import ./tiles { Numbered, Tile }

pub data Overlap {
  shift: Point,  // How far the second scan was moved back.
  points: Cloud,
  cells: Cells,  // These have just the first scan's points.
  common: List<Tile>,
  lost: List<Numbered>,
  gained: List<Numbered>,

  // A face at a point that coincides with another is always listed as lost or gained. These leave
  // out the ones that turned out to be in both scans.
  really_lost: List<Numbered>,
  really_gained: List<Numbered>,

  first: ProofOnly<Reading>,
  second: ProofOnly<Reading>,
}

// Whether it's the two scans that were read: each point is at its place, and each face is there as
// often as its file has it.
pub spec fn Overlap.is_faithful(self) -> Bool {
  is_laid_out(@first, @points, mesh.origin, @common, @lost)
    and is_laid_out(@second, @points, @shift, @common, @gained)
    and every face: Face {
      copies(@lost, face) - copies(@really_lost, face)
        == copies(@gained, face) - copies(@really_gained, face)
    }
}

pub spec fn is_laid_out(
  read: Reading,
  points: Cloud,
  shift: Point,
  common: [Tile],
  own: [Numbered],
) -> Bool {
  are_faithful(read.ids, read.points, points, shift)
    and are_within(read.faces, read.ids.size)
    and is_made_of(read.faces_by_id(), common, own, points.bits)
}

// Guesses the shift unless it's given one.
pub fn Overlap.new(
  first: Input,
  second: Input,
  settings: Settings,
  bits: TileBits,
  known_shift: Point? = none,
) -> Overlap {
  claim if succeeds { result.is_faithful() }

  (first_portions, first_plan) = batches.read_points(first, settings)
  extremes = matching.extremes(first_portions)
  spec first_points = points_of(first_portions)
  var (points, first_ids, cells) = Cloud.new(first_portions, bits)

  (second_portions, second_plan) = batches.read_points(second, settings)
  shift = known_shift else matching.guess_shift(
    extremes,
    second_portions,
    place => not cells.is_vacant(points, place),
  )

  spec second_read = second_portions
  spec second_points = points_of(second_portions)
  Matching { ids, first_new_id, ambiguous, sorted } =
    take matching.match_points(edit points, cells, second_portions, shift)
  if differences.is_too_many(points.size() - first_new_id, first_new_id) { fail Unusual {} }
  taken = audit.check_ids(ids, sorted, proof_only(second_read), points, shift)
  drop(sorted)

  spec ids_of_first = first_ids
  spec ids_of_second = ids
  prove are_faithful(first_ids, first_points, points, mesh.origin)
  var (common, first_faces) = tiles.read(first, first_plan, first_ids, points, true)
  (found, second_faces) = differences.subtract(
    edit common,
    proof_only(by_ids(first_faces, ids_of_first)),
    points,
    second,
    second_plan,
    ids,
  )

  Differences { lost, gained } = take found
  var overlap = Overlap {
    shift,
    points,
    cells,
    common,
    really_lost: lost,
    really_gained: gained,
    lost,
    gained,
    first: proof_only(Reading { points: first_points, faces: first_faces, ids: ids_of_first }),
    second: proof_only(Reading { points: second_points, faces: second_faces, ids: ids_of_second }),
  }

  if not ambiguous.is_empty() { overlap.resolve(Set.of(ambiguous), first_new_id, taken) }
  overlap
}

// Pairs the coinciding points. `taken` marks the ids that the second scan's points have.
fn Overlap.resolve(edit self, ambiguous: Set<u32>, first_new_id: Size, taken: [u64]) {
  proved require @is_faithful() and audit.are_taken(@second.ids, taken)
  proved require every id in @first.ids { id < first_new_id }
  claim @is_faithful()

  pairs = renaming.propose(@lost, @gained, @points, ambiguous, first_new_id)
  renamed = renaming.check(pairs, @points, first_new_id, taken)
  proof renaming.keeps_the_scan(
    renamed, @second, @points, @shift, first_new_id, taken, @common, @gained,
  )
  @second = proof_only(renaming.applied(renamed, @second))
  @gained = renaming.apply(renamed, @gained)

  (_, really) = differences.cancel(@lost, @gained)
  (@really_lost, @really_gained) = (really.lost, really.gained)
}

// A scan's own faces have only ids of the cloud.
pub proof fn is_in_cloud(
  read: Reading,
  points: Cloud,
  shift: Point,
  common: [Tile],
  own: [Numbered],
) {
  require is_laid_out(read, points, shift, common, own), points.is_regular()
  claim every item in own { terms.is_within(item.face, points.count()) }

  prove every id in read.ids { id < points.count() }
}
