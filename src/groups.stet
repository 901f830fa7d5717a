// Union-find on a flat array.
import ./mesh { Face }

// Each item's parent is never after it, so a group's root is its first item.
pub type Groups { parents: List<u32> }

// Each item starts in a group of its own.
pub fn Groups.new(size: Size) -> Groups { Groups { parents: List.filled_by(size, i => u32(i)) } }

pub fn Groups.join_corners(edit self, face: Face) {
  @join(face.a, face.b)
  @join(face.a, face.c)
}

// Call this with a face that will be joined soon.
pub fn Groups.prefetch(self, face: Face) {
  for corner in face.corners() { @parents.prefetch(corner) }
}

fn Groups.join(edit self, one: u32, other: u32) {
  (one_root, other_root) = (@root(one), @root(other))
  @parents[max(one_root, other_root)] = min(one_root, other_root)
}

pub fn Groups.root(edit self, item: u32) -> u32 {
  var at = item
  while @parents[at] != at {
    @parents[at] = @parents[@parents[at]]  // This halves the path for the next search.
    at = @parents[at]
  }

  at
}
