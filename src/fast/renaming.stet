// Where several points are at one place, matching.stet gives the second scan's new ids. This pairs
// them with the first scan's after all, if they have the same faces around them. That only
// renumbers the second scan, so a poor pairing can't make different faces match.
import ../hash
import ../mesh { Face, Point }
import ../pool
import ../terms { by_ids, spelled, with_ids }
import ./audit { are_faithful, are_taken }
import ./cloud { Cloud }
import ./marks { is_marked }
import ./model { Reading, copies, faces_of, filed_copies, is_made_of }
import ./overlap { is_laid_out }
import ./tiles { Numbered, Tile }

// For some of the second scan's new ids, the first scan's id to use in its place.
pub type Renaming = Map<u32, u32>

// Returns pairs of a new id and an old one.
pub fn propose(
  lost: [Numbered],
  gained: [Numbered],
  points: Cloud,
  ambiguous: Set<u32>,
  first_new_id: Size,
) -> List<(u32, u32)> {
  before = fans(lost, points, id => ambiguous.has(id))
  after = fans(gained, points, id => id >= first_new_id)
  (old_ids, new_ids) = (before.keys(), after.keys())
  var pairs = List<(u32, u32)>()
  _ = pool.pair_up(before.values(), after.values(), (i, j) => {
    if points.spot(old_ids[i]) != points.spot(new_ids[j]) { return false }
    pairs.push((new_ids[j], old_ids[i]))
    true
  })

  pairs
}

// Hashes the positions of the faces around each of the chosen points.
fn fans(faces: [Numbered], points: Cloud, is_chosen: fn(u32) -> Bool) -> Map<u32, u64> {
  var found = Map<u32, u64>()
  for item in faces {
    for turned in item.face.rotations() {
      if not is_chosen(turned.a) { continue }
      places = turned.corners().map(id => hash.of_point(points.spot(id).point()))
      found.get_or_insert(turned.a, 0) +%= hash.pair(hash.pair(places[0], places[1]), places[2])
    }
  }

  found
}

// Whether it only gives a point a free id at the same place, and gives no id twice.
pub spec fn is_safe(renamed: Renaming, points: Cloud, first_new_id: Int, taken: [u64]) -> Bool {
  every from, to in renamed {
    from >= first_new_id
      and not is_marked(taken, to)
      and points.place(to) == points.place(from)
      and every other, its_to in renamed { other == from or its_to != to }
  }
}

// `taken` marks the ids that the second scan's points have.
pub fn check(pairs: [(u32, u32)], points: Cloud, first_new_id: Size, taken: [u64]) -> Renaming {
  claim is_safe(result, points, first_new_id, taken)

  var renamed = Renaming(), given = Set<u32>()
  for (from, to) in pairs {
    invariant is_safe(renamed, points, first_new_id, taken)
    invariant every _, earlier in renamed { given.has(earlier) }

    if from < first_new_id
        or marks.has(taken, to)
        or given.has(to)
        or points.spot(from) != points.spot(to) {
      panic("a point is renamed to a free id at its own place")
    }

    renamed[from] = to
    given.add(to)
  }

  renamed
}

fn new_id(renamed: Renaming, id: u32) -> u32 { renamed.get(id) else id }

fn new_face(renamed: Renaming, face: Face) -> Face {
  tiles.lowest_first(new_id(renamed, face.a), new_id(renamed, face.b), new_id(renamed, face.c))
}

pub fn apply(renamed: Renaming, gained: [Numbered]) -> List<Numbered> {
  claim faces_of(result) == faces_of(gained).map(face => new_face(renamed, face))

  gained.map(item => Numbered { ..item, face: new_face(renamed, item.face) })
}

pub spec fn applied(renamed: Renaming, read: Reading) -> Reading {
  Reading { ..read, ids: read.ids.map(id => new_id(renamed, id)) }
}

pub spec fn has_new_id(face: Face, first_new_id: Int) -> Bool {
  max(face.a, max(face.b, face.c)) >= first_new_id
}

// Renaming the gained faces alone renames all of the second scan, as no common face has a new id.
pub proof fn keeps_the_scan(
  renamed: Renaming,
  read: Reading,
  points: Cloud,
  shift: Point,
  first_new_id: Int,
  taken: [u64],
  common: [Tile],
  gained: [Numbered],
) {
  require is_safe(renamed, points, first_new_id, taken), are_taken(read.ids, taken)
  require is_laid_out(read, points, shift, common, gained)
  require every face: Face {
    if has_new_id(face, first_new_id) { filed_copies(common, points.bits, face) == 0 }
  }

  claim is_laid_out(applied(renamed, read), points, shift, common, apply(renamed, gained))

  spec all = read.faces_by_id()
  spec own = faces_of(gained)
  spec after = apply(renamed, gained)
  prove are_faithful(applied(renamed, read).ids, read.points, points, shift)
  prove every face in read.faces {
    spelled(with_ids(face, applied(renamed, read).ids))
      == new_face(renamed, spelled(with_ids(face, read.ids)))
  }

  prove applied(renamed, read).faces_by_id() == all.map(face => new_face(renamed, face))
  prove every face: Face { own.count_of(face) == copies(gained, face) }
  prove every face: Face { faces_of(after).count_of(face) == copies(after, face) }
  prove every face in all { spelled(face) == face }
  prove every face in own { all.count_of(face) > 0 }
  prove every face: Face {
    all.filter(x => has_new_id(x, first_new_id)).count_of(face)
      == own.filter(x => has_new_id(x, first_new_id)).count_of(face)
  }

  permutation_map(
    all.filter(x => has_new_id(x, first_new_id)),
    own.filter(x => has_new_id(x, first_new_id)),
    x => new_face(renamed, x),
  )
  prove every face: Face {
    all.map(x => new_face(renamed, x)).count_of(face)
      == filed_copies(common, points.bits, face) + own.map(x => new_face(renamed, x)).count_of(face)
  } by {
    only_new_ids_change(renamed, all, first_new_id, face)
    only_new_ids_change(renamed, own, first_new_id, face)
  }
}

proof fn only_new_ids_change(renamed: Renaming, faces: [Face], first_new_id: Int, face: Face) {
  require every from, _ in renamed { from >= first_new_id }
  require every each_face in faces { spelled(each_face) == each_face }
  decreases faces.size
  claim faces.map(x => new_face(renamed, x)).count_of(face)
    == faces.filter(x => has_new_id(x, first_new_id)).map(x => new_face(renamed, x)).count_of(face)
      + if has_new_id(face, first_new_id) { 0 } else { faces.count_of(face) }

  if faces.size > 0 {
    only_new_ids_change(renamed, faces[..faces.size - 1], first_new_id, face)
  }
}
