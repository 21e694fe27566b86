import ./geometry { max_coordinate }
import ./helpers { segment }

// On a grid of 4 by 4 points, every cut falls on a whole number of these steps along an edge.
const steps = 2520

// The steps along an edge that the piece holds.
fn steps_of(piece: Piece?) -> List<Int> {
  Piece { start, end, .. } = piece else return []
  List
    .filled_by(steps + 1, step => step)
    .filter(
      step => start.part * steps <= step * start.whole and step * end.whole <= end.part * steps
    )
}

// The steps along an edge whose x and y, multiplied by `steps`, pass a test.
fn steps_where(edge: Segment, passes: fn(Int, Int) -> Bool) -> List<Int> {
  Segment { from, to } = edge
  List.filled_by(steps + 1, step => step).filter(step => {
    passes(from.x * steps + step * (to.x - from.x), from.y * steps + step * (to.y - from.y))
  })
}

fn is_between_ends(ends: Segment, x: Int, y: Int) -> Bool {
  (x - ends.from.x * steps) * (x - ends.to.x * steps) <= 0
    and (y - ends.from.y * steps) * (y - ends.to.y * steps) <= 0
}

fn offset(line: Segment, x: Int, y: Int) -> Int {
  Segment { from, to } = line
  (to.x - from.x) * (y - from.y * steps) - (to.y - from.y) * (x - from.x * steps)
}

fn small_segment(n: u8) -> Segment { segment(n % 4, n / 4 % 4, n / 16 % 4, n / 64) }

test "a piece has just the places that pass each cut" (first: u8, second: u8, third: u8) {
  (edge, diagonal, line) = (small_segment(first), small_segment(second), small_segment(third))
  piece = Piece.of(edge, Bounds.of_segment(diagonal))
  in_box = steps_where(edge, (x, y) => is_between_ends(diagonal, x, y))
  left = steps_where(edge, (x, y) => is_between_ends(diagonal, x, y) and offset(line, x, y) >= 0)
  on_line = steps_where(edge, (x, y) => {
    is_between_ends(diagonal, x, y) and is_between_ends(line, x, y) and offset(line, x, y) == 0
  })

  expect steps_of(piece) == in_box and (piece is none) == in_box.is_empty()
  expect steps_of(piece?.left_of(line)) == left
  expect steps_of(piece?.on(line)) == on_line
  if piece is some(found) {
    expect found.lies_on(line) == (on_line == in_box)
    expect found.has_length() == (in_box.size > 1)
  }
}

test "the answers are exact across the whole grid, in a box of any size" {
  (far, low, high) = (max_coordinate, Int.min_value(), Int.max_value())
  rising = Piece.of(segment(-far, -far, far, far), Bounds {
    left: low,
    bottom: low,
    right: high,
    top: high,
  })

  // These cross at (0.5, 0.5).
  crossing = rising?.on(segment(1 - far, far, far, 1 - far)) else panic("they cross")
  expect crossing.lies_on(segment(0, 1, 1, 0)) and not crossing.has_length()
  expect crossing.on(segment(-far, far, far, 1 - far)) is none
}
