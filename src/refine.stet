// Color refinement. Each point has a hash, its color, and each round mixes in its neighbors'
// colors. They're gathered by adding, so the order of the points and faces makes no difference.
import ./buckets { bucket }
import ./hash
import ./meaning { gathered, next_colors, refined, wrapped }
import ./mesh { Face }
import ./pieces { Pieces }

const prefetch_lead = 48

// All that a round needs of a point is in one cache line.
type Cell { color: u64, gathered: u64 }

// After n rounds, a point's color depends on all that's within n edges of it.
pub fn colors(split: Pieces, seeds: [u64], rounds: Size) -> List<u64> {
  require seeds.size == split.points.size
  claim result.size == seeds.size and every index in 0..split.count() {
    bucket(result, split.point_starts, index)
      == refined(split.piece(index).faces, bucket(seeds, split.point_starts, index), rounds)
  }

  var all = List<u64>()
  all.reserve_exact(seeds.size)
  for index in 0..split.count() {
    invariant all.size == split.point_starts[index] and every done in 0..index {
      split.point_starts[done + 1] <= all.size
        and bucket(all, split.point_starts, done)
          == refined(split.piece(done).faces, bucket(seeds, split.point_starts, done), rounds)
    }

    all.extend(of_faces(split.piece(index).faces, split.part(seeds, index), rounds))
  }

  all
}

// The same, for any faces.
pub fn of_faces(faces: [Face], seeds: [u64], rounds: Size) -> List<u64> {
  claim result == refined(faces, seeds, rounds)

  var cells = seeds.map(color => Cell { color, gathered: 0 })
  for round in 0..rounds {
    // Each pass is one round of the definition.
    invariant have_colors(cells, refined(faces, seeds, round))

    run_round(faces, edit cells, proof_only(refined(faces, seeds, round)))
  }

  cells.map(cell => cell.color)
}

// Whether the cells have these colors, and have gathered nothing.
spec fn have_colors(cells: [Cell], colors: [u64]) -> Bool {
  cells.size == colors.size
    and every point, cell in cells { cell.color == colors[point] and cell.gathered == 0 }
}

fn run_round(faces: [Face], edit cells: [Cell], _colors: ProofOnly<List<u64>>) {
  proved require have_colors(cells, _colors)
  claim have_colors(cells, next_colors(faces, _colors))

  for i, face in faces {
    invariant cells.size == _colors.size and every point, cell in cells {
      cell.color == _colors[point]
        and cell.gathered == wrapped(gathered(faces[..i], _colors, point))
    }

    if faces.get(i + prefetch_lead) is some(later) {
      for corner in later.corners() { cells.prefetch(corner) }
    }

    mixed = hash.unordered(cells[face.a].color, cells[face.b].color, cells[face.c].color)
    for corner in face.corners() { cells[corner].gathered +%= mixed }
  }

  for edit cell in cells {
    cell = Cell { color: hash.pair(cell.color, cell.gathered), gathered: 0 }
  }
}
