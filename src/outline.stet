// A district's outline, as a volunteer drew it and as it's stitched.
import ./geometry { Distance, Point, Segment, comes_within, edges_of, twice_area_of }
import ./rings { is_simple }

pub data Corner { at: Point, is_verified: Bool }

// A higher trust means a better survey. A lock comes from the command line, and isn't in the file.
pub data Outline { trust: Int, corners: List<Corner>, is_locked: Bool = false }

// What has become of one drawn edge: where its first corner is now, and the points added after it.
pub data Side { start: Point, added: List<Point> }

pub spec fn Outline.ring(self) -> [Point] { @corners.map(corner => corner.at) }

pub fn Outline.points(self) -> List<Point> {
  claim result == @ring()

  @corners.map(corner => corner.at)
}

// The drawn edge that leaves a corner.
pub fn Outline.edge(self, index: Int) -> Segment {
  claim result == edges_of(@ring())[index]

  Segment { from: @corners[index].at, to: @corners[(index + 1) % @corners.size].at }
}

pub spec fn ring_of(sides: [Side]) -> [Point] {
  opaque
  sides.flat_map(side => [side.start] + side.added)
}

pub fn points_of(sides: [Side]) -> List<Point> {
  claim result == ring_of(sides)

  sides.flat_map(side => [side.start] + side.added)
}

// The outline that a file should hold once it has these sides. Each mark stays with its corner.
pub fn Outline.with_sides(self, sides: [Side]) -> Outline {
  claim result.trust == @trust and result.ring() == ring_of(sides)

  var corners = List<Corner>()
  for index, side in sides {
    corners.push(Corner { ..@corners[index], at: side.start })
    corners.append(side.added.map(at => Corner { at, is_verified: false }))
  }

  Outline { trust: @trust, corners }
}

// Every corner is still there, in its order. None is farther than the tolerance from where it was
// drawn, and each verified one is exactly there.
pub spec fn keeps_corners(outline: Outline, sides: [Side], tolerance: Distance) -> Bool {
  sides.size == outline.corners.size and every index, corner in outline.corners {
    now = sides[index].start
    (dx, dy) = (now.x - corner.at.x, now.y - corner.at.y)
    dx * dx + dy * dy <= tolerance * tolerance and if corner.is_verified { now == corner.at }
  }
}

// No added point is farther than the tolerance from the edge that was drawn there.
pub spec fn follows_edges(outline: Outline, sides: [Side], tolerance: Distance) -> Bool {
  sides.size == outline.corners.size and every index, side in sides {
    every point in side.added {
      comes_within(edges_of(outline.ring())[index], tolerance, point)
    }
  }
}

// The outline doesn't cross or touch itself, still has an area, and hasn't turned inside out.
pub spec fn keeps_shape(outline: Outline, sides: [Side]) -> Bool {
  (drawn, now) = (twice_area_of(outline.ring()), twice_area_of(ring_of(sides)))
  is_simple(ring_of(sides)) and ((drawn > 0 and now > 0) or (drawn < 0 and now < 0))
}

// A locked outline has each corner where it was drawn, and no added point.
pub spec fn keeps_lock(outline: Outline, sides: [Side]) -> Bool {
  sides.size == outline.corners.size and every index, side in sides {
    if outline.is_locked {
      side.start == outline.corners[index].at and side.added.size == 0
    }
  }
}
