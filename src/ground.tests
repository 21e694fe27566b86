import ./geometry { max_coordinate }
import ./helpers { drawn, point, segment }

// Whether a district is in the way of the line from (0, 0) to (10, 0).
fn is_in_way(shape: Str) -> Bool {
  Sightline(point(0, 0), segment(10, -5, 10, 5)).runs_over(Border(drawn(1, shape), 0))
}

test "a line runs over a district that it crosses, starts in or runs along" {
  expect is_in_way("4 -5, 6 -5, 5 5")
  expect is_in_way("4 0, 5 -5, 6 0, 5 5")
  expect is_in_way("-50 -50, 50 -50, 0 50")
  expect is_in_way("0 -50, 50 0, 0 50")
  expect is_in_way("{each(-5, 0, 9)} 0, 20 0, 15 {each(-5, 5)}")
}

test "a line doesn't run over a district that it only touches, or that's past its ends" {
  expect not is_in_way("5 0, 9 5, 1 5")
  expect not is_in_way("0 -5, 0 5, -5 0")
  expect not is_in_way("10 -5, 10 5, 15 0")
  expect not is_in_way("10 0, 20 0, 15 {each(-5, 5)}")
  expect not is_in_way("-10 0, 0 0, -5 {each(-5, 5)}")
}

test "the answer is exact across the whole grid, for a line that ends between grid points" {
  far = max_coordinate
  line = Sightline(point(far, 1 - far), segment(-far, -far, far, far))

  // The line ends at (0.5, 0.5), on the first district's edge and just inside the second.
  expect not line.runs_over(Border(drawn(1, "-{far} -{far}, {far} {far}, -{far} {far}"), 0))
  expect line.runs_over(Border(drawn(1, "-{far} -{far}, {far} {far - 1}, -{far} {far}"), 0))
}
