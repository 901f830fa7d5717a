// Gathers faces that differ into patches. Faces of either scan are in the same patch if a chain of
// corners at the same places joins them.
import ./groups { Groups }
import ./mesh { Bounds, Point }
import ./overlay { Layer }

pub type Kind =
  | changed  // Faces that only one of the scans has.
  | flipped  // Faces that both have, facing opposite ways.
  | seam     // Faces that both have, around points that were welded or split.

// The bounds are in the first scan's coordinates, and the faces are their numbers in each file.
pub data Patch { kind: Kind, bounds: Bounds, first_faces: List<u32>, second_faces: List<u32> }

const unseen = u32.max_value()

// Takes the indexes of each layer's faces that differ. The patches are in order of position.
pub fn gather(
  kind: Kind,
  first: Layer,
  first_faces: [u32],
  second: Layer,
  second_faces: [u32],
) -> List<Patch> {
  var sites = Map<Point, u32>()
  first_sites = number_sites(first, first_faces, edit sites)
  second_sites = number_sites(second, second_faces, edit sites)

  var joined = Groups.new(sites.size)
  for face in first_faces {
    joined.join_corners(first.faces[face].renumbered(first_sites))
  }

  for face in second_faces {
    joined.join_corners(second.faces[face].renumbered(second_sites))
  }

  // A group's root is its first site, so the patch exists by the time that the others are met.
  var patches = List<Patch>(), patch_of_site = List<Int>()
  for point, site in sites {
    root = joined.root(site)
    if root == site {
      patch_of_site.push(patches.size)
      patches.push(Patch {
        kind,
        bounds: Bounds.around([point]),
        first_faces: [],
        second_faces: [],
      })
    } else {
      patch_of_site.push(patch_of_site[root])
      edit patch = patches[patch_of_site[root]]
      patch.bounds = patch.bounds.including(point)
    }
  }

  for face in first_faces {
    site = first_sites[first.faces[face].a]
    patches[patch_of_site[site]].first_faces.push(first.face_numbers[face])
  }

  for face in second_faces {
    site = second_sites[second.faces[face].a]
    patches[patch_of_site[site]].second_faces.push(second.face_numbers[face])
  }

  for edit patch in patches {
    patch.first_faces.sort()
    patch.second_faces.sort()
  }

  patches.sort_by(patch => sort_key(patch))
  patches
}

// Whether any two sort the same. The order of such patches depends on the order of their faces.
pub fn has_tie(patches: [Patch]) -> Bool {
  Set.of(patches.map(patch => (patch.kind, sort_key(patch)))).size < patches.size
}

inline fn sort_key(patch: Patch) -> (Point, Point, Int, Int) {
  (patch.bounds.low, patch.bounds.high, patch.first_faces.size, patch.second_faces.size)
}

// A site is a place where a listed face has a corner. This returns the site of each such point.
fn number_sites(layer: Layer, faces: [u32], edit sites: Map<Point, u32>) -> List<u32> {
  var site_of_point = List.filled(layer.points.size, unseen)
  for face in faces {
    for corner in layer.faces[face].corners() {
      if site_of_point[corner] != unseen { continue }
      next_site = u32(sites.size)
      site_of_point[corner] = sites.get_or_insert(layer.points[corner], next_site)
    }
  }

  site_of_point
}
