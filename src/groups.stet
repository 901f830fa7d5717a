// Union-find on a flat array.
import ./mesh { Face }
import ./terms

// Each item's parent is never after it, so a group's root is its first item.
pub type Groups { parents: List<u32>, pub readonly roots: ProofOnly<List<u32>> }
  claim @roots.size == @parents.size
  claim every item, parent in @parents {
    parent <= item and @roots[parent] == @roots[item] and (parent == item) == (@roots[item] == item)
  }
  claim every item, root in @roots { root <= item and @roots[root] == root }

// Each item starts in a group of its own.
pub fn Groups.new(size: Size) -> Groups {
  claim result.roots.size == size and every item, root in result.roots { root == item }

  parents = List.filled_by(size, i => u32(i))
  Groups { roots: proof_only(parents), parents }
}

pub fn Groups.join_corners(edit self, face: Face) {
  spec before = old @roots
  claim terms.is_within(face, before.size) and @roots.size == before.size
  claim every item, root in before {
    @roots[item]
      == if root == before[face.a] or root == before[face.b] or root == before[face.c] {
        min(before[face.a], min(before[face.b], before[face.c]))
      } else {
        root
      }
  }

  @join(face.a, face.b)
  @join(face.a, face.c)
}

// Call this with a face that will be joined soon.
pub fn Groups.prefetch(self, face: Face) {
  for corner in face.corners() { @parents.prefetch(corner) }
}

fn Groups.join(edit self, one: u32, other: u32) {
  (one_root, other_root) = (@root(one), @root(other))
  (low, high) = (min(one_root, other_root), max(one_root, other_root))
  @parents[high] = low
  @roots = proof_only(@roots.map(root => if root == high { low } else { root }))
}

pub fn Groups.root(edit self, item: u32) -> u32 {
  claim @roots == old @roots and @roots.get(item) == result

  var at = item
  while @parents[at] != at {
    invariant @roots == old @roots and @roots.get(at) == @roots.get(item)

    @parents[at] = @parents[@parents[at]]  // This halves the path for the next search.
    at = @parents[at]
  }

  at
}
