import ./helpers { point, ring, segment }

// Every segment whose ends are on a grid of 4 by 4 points.
fn small_segments() -> List<Segment> {
  List.filled_by(256, n => segment(n % 4, n / 4 % 4, n / 16 % 4, n / 64))
}

// Looks for a common point by solving for the place on each segment, as a fraction of its length.
fn plainly_meet(a: Segment, b: Segment) -> Bool {
  (ax, ay) = (a.to.x - a.from.x, a.to.y - a.from.y)
  (bx, by) = (b.to.x - b.from.x, b.to.y - b.from.y)
  determinant = (ax * by - ay * bx).abs()
  steps = if determinant == 0 { 6 } else { determinant }
  for s in 0..=steps {
    for t in 0..=steps {
      same_x = a.from.x * steps + s * ax == b.from.x * steps + t * bx
      if same_x and a.from.y * steps + s * ay == b.from.y * steps + t * by { return true }
    }
  }

  false
}

test "segments meet just when they have a common point" {
  segments = small_segments()
  for a in segments {
    for b in segments { expect a.meets(b) == plainly_meet(a, b) }
  }
}

test "a segment is within a distance just when one of its points is" {
  for edge in small_segments() {
    // The nearest point is a whole number of these steps along the edge.
    (dx, dy) = (edge.to.x - edge.from.x, edge.to.y - edge.from.y)
    steps = max(dx * dx + dy * dy, 1)
    for n in 0..64 {
      probe = point(n % 8 - 2, n / 8 - 2)
      nearest = List
          .filled_by(steps + 1, s => {
            x = (edge.from.x - probe.x) * steps + s * dx
            y = (edge.from.y - probe.y) * steps + s * dy
            x * x + y * y
          })
          .min()
        else panic("there's a step")

      expect (edge.distance(probe) - F64(nearest).sqrt() / F64(steps)).abs() < 1e-9
      for limit in 0..4 {
        expect edge.is_within(limit, probe) == (nearest <= limit * limit * steps * steps)
      }
    }
  }
}

test "touching isn't crossing" {
  expect segment(0, 0, 4, 4).crosses(segment(0, 4, 4, 0))
  expect not segment(0, 0, 4, 4).crosses(segment(0, 4, 2, 2))
}

test "the answers are exact across the whole grid" {
  far = max_coordinate
  diagonal = segment(-far, -far, far, far)
  expect diagonal.is_within(1_414_213_563, point(-far, far))
  expect not diagonal.is_within(1_414_213_562, point(-far, far))
  expect diagonal.is_within(max_distance, point(far, -far))
  expect not segment(-far, -far, far, far - 1).is_within(0, point(far - 1, far - 2))
}

expect twice_area(ring("0 0, 4 0, 4 3")) == 12
expect twice_area(ring("4 3, 4 0, 0 0")) == -12

test "directions are ordered by the counterclockwise turn that reaches them" {
  compass = ring("1 0, 1 1, 0 1, -1 1, -1 0, -1 -1, 0 -1, 1 -1").map(at => point(0, 0).toward(at))
  (start, first, second) = (each(0..8), each(0..8), each(0..8))
  expect compass[start].turns_sooner_to(compass[(start + first) % 8], compass[(start + second) % 8])
    == (first < second)
}
