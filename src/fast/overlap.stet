// Two scans as one mesh, in the first's coordinates: the faces that they have in common, and those
// that only one has.
import ../hash
import ../mesh { Face, Point }
import ../pool
import ./batches { Settings, Unusual }
import ./cloud { Cells, Cloud, TileBits }
import ./differences { Differences }
import ./matching { Matching }
import ./source { Source }
import ./tiles { Numbered, Tile }

pub data Overlap {
  shift: Point,  // How far the second scan was moved back.
  points: Cloud,
  cells: Cells,  // These have just the first scan's points.
  common: List<Tile>,
  lost: List<Numbered>,
  gained: List<Numbered>,

  // A face at a point that coincides with another is always listed as lost or gained. These leave
  // out the ones that turned out to be in both scans.
  really_lost: List<Numbered>,
  really_gained: List<Numbered>,
}

// Guesses the shift unless it's given one.
pub fn Overlap.new(
  first: Source,
  second: Source,
  settings: Settings,
  bits: TileBits,
  known_shift: Point? = none,
) -> Overlap {
  (first_parts, first_plan) = batches.read_points(first, settings)
  extremes = matching.extremes(first_parts)
  var (points, first_ids, cells) = Cloud.new(first_parts, bits)

  (second_parts, second_plan) = batches.read_points(second, settings)
  shift = known_shift
    else matching.guess_shift(extremes, second_parts, place => not cells.is_vacant(points, place))

  Matching { ids, first_new_id, ambiguous } =
    take matching.match_points(edit points, cells, second_parts, shift)
  if differences.is_too_many(points.size() - first_new_id, first_new_id) { fail Unusual {} }

  var (common, _) = tiles.read(first, first_plan, first_ids, points, true)
  Differences { lost, gained } =
    take differences.subtract(edit common, points, second, second_plan, ids)

  var overlap = Overlap {
    shift,
    points,
    cells,
    common,
    really_lost: lost,
    really_gained: gained,
    lost,
    gained,
  }

  if not ambiguous.is_empty() { overlap.resolve(Set.of(ambiguous), first_new_id) }
  overlap
}

// Pairs the coinciding points that have the same faces around them. That only renumbers the second
// scan, so a poor pairing can't make different faces match.
fn Overlap.resolve(edit self, ambiguous: Set<u32>, first_new_id: u32) {
  before = fans(@lost, @points, id => ambiguous.has(id))
  after = fans(@gained, @points, id => id >= first_new_id)
  (old_ids, new_ids) = (before.keys(), after.keys())
  var renamed = Map<u32, u32>()
  _ = pool.pair_up(before.values(), after.values(), (i, j) => {
    if @points.spot(old_ids[i]) != @points.spot(new_ids[j]) { return false }
    renamed[new_ids[j]] = old_ids[i]
    true
  })

  for edit item in @gained {
    corners = item.face.corners().map(id => renamed.get(id) else id)
    item.face = tiles.lowest_first(corners[0], corners[1], corners[2])
  }

  @really_lost = unpaired(@lost, @gained)
  @really_gained = unpaired(@gained, @lost)
}

// Hashes the positions of the faces around each of the chosen points.
fn fans(faces: [Numbered], points: Cloud, is_chosen: fn(u32) -> Bool) -> Map<u32, u64> {
  var found = Map<u32, u64>()
  for item in faces {
    for turned in item.face.rotations() {
      if not is_chosen(turned.a) { continue }
      places = turned.corners().map(id => hash.of_point(points.spot(id).point()))
      found.get_or_insert(turned.a, 0) +%= hash.pair(hash.pair(places[0], places[1]), places[2])
    }
  }

  found
}

fn unpaired(faces: [Numbered], others: [Numbered]) -> List<Numbered> {
  var left = List<Numbered>()
  for i, partner in differences.pair_up(faces, others) {
    if partner == pool.unpaired { left.push(faces[i]) }
  }

  left
}
