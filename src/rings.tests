import ./geometry { twice_area }
import ./helpers { point, ring }
import ./testing/plain_geometry { is_plainly_simple }

expect find_fault(ring("0 0, 5 0, 10 0, 10 10")) is none
expect find_fault(ring("0 0, 10 0")) == :too_few_points
expect find_fault(ring("0 0, 10 0, 10 10, 0 0")) == :repeated_point(3)
expect find_fault(ring("0 0, 10 10, 10 0, 0 10")) == :edges_meet(0, 2)
expect find_fault(ring("0 0, 5 0, 10 0")) == :edges_meet(0, 2)

test "every small ring is judged as the slow test judges it, and a good one has an area" {
  for size in 3..=6 {
    for code in 0..9.pow(size) {
      points = List.filled_by(size, index => {
        cell = code / 9.pow(index) % 9
        point(cell % 3, cell / 3)
      })

      is_simple = find_fault(points) is none
      expect is_simple == is_plainly_simple(points)
      if is_simple { expect twice_area(points) != 0 }
    }
  }
}
