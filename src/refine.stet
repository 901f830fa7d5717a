// Color refinement. Each point has a hash, its color, and each round mixes in its neighbors'
// colors. They're gathered by adding, so the order of the points and faces makes no difference.
import ./hash
import ./mesh { Face }
import ./pieces { Pieces }

const prefetch_lead = 48

// All that a round needs of a point is in one cache line.
type Cell { color: u64, gathered: u64 }

// After n rounds, a point's color depends on all that's within n edges of it.
pub fn colors(split: Pieces, seeds: [u64], rounds: Size) -> List<u64> {
  require seeds.size == split.points.size

  var cells = seeds.map(color => Cell { color, gathered: 0 })
  for index in 0..split.count() {
    faces = split.piece(index).faces
    edit own = cells[split.point_starts[index]..split.point_starts[index + 1]]
    for _ in 0..rounds { run_round(faces, edit own) }
  }

  cells.map(cell => cell.color)
}

// The same, for any faces.
pub fn of_faces(faces: [Face], seeds: [u64], rounds: Size) -> List<u64> {
  var cells = seeds.map(color => Cell { color, gathered: 0 })
  for _ in 0..rounds { run_round(faces, edit cells) }
  cells.map(cell => cell.color)
}

fn run_round(faces: [Face], edit cells: [Cell]) {
  for i, face in faces {
    if faces.get(i + prefetch_lead) is some(later) {
      for corner in later.corners() { cells.prefetch(corner) }
    }

    mixed = hash.unordered(cells[face.a].color, cells[face.b].color, cells[face.c].color)
    for corner in face.corners() { cells[corner].gathered +%= mixed }
  }

  for edit cell in cells {
    cell = Cell { color: hash.pair(cell.color, cell.gathered), gathered: 0 }
  }
}
