// Cuts an edge down to the piece that's in a box, or on one side of a line. The answers are exact,
// though a piece seldom ends on a grid point.
import ./bounds { Bounds }
import ./geometry { Segment }

// A place along the edge: 0 is its start, and `part == whole` is its end.
type Place { part: Int, whole: Int }

// What a measure comes to here, multiplied by `whole`, if it changes evenly between the edge's
// ends.
fn Place.blend(self, at_from: Int, at_to: Int) -> i128 {
  i128(at_from) * (@whole - @part) + i128(at_to) * @part
}

// A piece includes its ends, and may be a single point.
pub type Piece { edge: Segment, start: Place, end: Place }

// Keeps the part where such a measure isn't negative.
fn Piece.cut(self, at_from: Int, at_to: Int) -> Piece? {
  (keeps_start, keeps_end) = (@start.blend(at_from, at_to) >= 0, @end.blend(at_from, at_to) >= 0)
  if keeps_start == keeps_end {
    return if keeps_start { self } else { none }
  }

  zero = Place { part: at_from.abs(), whole: at_from.abs() + at_to.abs() }
  if keeps_start { Piece { ..self, end: zero } } else { Piece { ..self, start: zero } }
}

fn Piece.in_box(self, box: Bounds) -> Piece? {
  if not box.overlaps(Bounds.of_segment(@edge)) { return none }

  // A box may reach far beyond the grid, where a difference would overflow.
  Bounds { left, bottom, right, top } = box.common(Bounds.of_segment(@edge))
  Segment { from, to } = @edge
  @cut(from.x - left, to.x - left)
    ?.cut(right - from.x, right - to.x)
    ?.cut(from.y - bottom, to.y - bottom)
    ?.cut(top - from.y, top - to.y)
}

// Returns the part of an edge that's in the box, if there is one.
pub fn Piece.of(edge: Segment, box: Bounds) -> Piece? {
  Piece { edge, start: Place { part: 0, whole: 1 }, end: Place { part: 1, whole: 1 } }.in_box(box)
}

// Returns the part that's on the segment's line or to the left of it.
pub fn Piece.left_of(self, line: Segment) -> Piece? {
  along = line.direction()
  @cut(along.cross(line.from.toward(@edge.from)), along.cross(line.from.toward(@edge.to)))
}

// Returns the part that's on the segment, which may be a single point.
pub fn Piece.on(self, segment: Segment) -> Piece? {
  @in_box(Bounds.of_segment(segment))?.left_of(segment)?.left_of(segment.reversed())
}

// A cut that takes nothing off leaves the ends as they were.
pub fn Piece.lies_on(self, segment: Segment) -> Bool { @on(segment) == self }

pub fn Piece.has_length(self) -> Bool {
  i128(@start.part) * @end.whole < i128(@end.part) * @start.whole
}
