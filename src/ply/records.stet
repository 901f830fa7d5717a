// Takes the points and faces out of a PLY file's records, however their numbers are written.
import ../mesh { Face, Mesh, Point }
import ../refusal { Problem }
import ./header { Element, NumberType }

// Some numbers, which are read in order. Each of these fails if there are no more.
pub trait Numbers {
  coordinate(edit self, written: NumberType) -> Int fails Problem
  whole(edit self, written: NumberType) -> Int? fails Problem  // It's none if it isn't one.
  skip(edit self, written: NumberType) fails Problem
}

// Reads one record, and adds its point or face if it has one.
pub inline fn read<N: Numbers>(edit numbers: N, element: Element, point_count: Int, edit to: Mesh) {
  var place = [0; 3], is_point = false
  for property in element.properties {
    match property {
      :coordinate(axis, written) =>
        (place[Int(axis)], is_point) = (numbers.coordinate(written), true)
      :corners(length, item) => {
        if numbers.whole(length) != 3 { fail Problem.not_a_triangle }
        var corners = [u32(0); 3]
        for edit corner in corners {
          index = numbers.whole(item) else fail Problem.bad_corner
          if not 0 <= index < point_count { fail Problem.bad_corner }
          corner = u32(index)
        }

        to.faces.push(Face { a: corners[0], b: corners[1], c: corners[2] })
      }
      :other(written) => numbers.skip(written)
      :other_list(length, item) => {
        count = numbers.whole(length) else fail Problem.bad_length
        if count < 0 { fail Problem.bad_length }
        for _ in 0..count { numbers.skip(item) }
      }
    }
  }

  if is_point {
    to.points.push(Point { x: place[0], y: place[1], z: place[2] })
  }
}
