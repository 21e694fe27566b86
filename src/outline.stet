// A district's outline, as a volunteer drew it and as it's stitched.
import ./geometry { Point, Segment }

pub data Corner { at: Point, is_verified: Bool }

// A higher trust means a better survey.
pub data Outline { trust: Int, corners: List<Corner> }

// What has become of one drawn edge: where its first corner is now, and the points added after it.
pub data Side { start: Point, added: List<Point> }

pub fn Outline.points(self) -> List<Point> { @corners.map(corner => corner.at) }

// The drawn edge that leaves a corner.
pub fn Outline.edge(self, index: Int) -> Segment {
  Segment { from: @corners[index].at, to: @corners[(index + 1) % @corners.size].at }
}

pub fn points_of(sides: [Side]) -> List<Point> { sides.flat_map(side => [side.start] + side.added) }
