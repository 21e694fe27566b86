// Checks what the review lists against the stitched borders.
import ./border_checks { is_held_by_better, is_verified_in }
import ./plain_geometry {
  counterclockwise_edges, covers, distance_to_edge, edges_of, is_between, is_fork, is_level_with,
  is_open_ground, nearest_edges, place_of, share_ground,
}
import ../contacts { Contact }
import ../gaps { WideGap }
import ../geometry { Point }
import ../review { Review }
import ../stitch { Stitched }

pub fn expect_matching_seams(stitched: Stitched, findings: Review) {
  rings = stitched.atlas.borders.map(border => border.points())
  edges = rings.map(points => counterclockwise_edges(points))
  for first in 0..rings.size {
    for second in first + 1..rings.size {
      // The stretches that are reported are just the edges that both have.
      stretches =
        findings.stretches.filter(each => each.border == first and each.neighbor == second)
      reported = stretches.flat_map(each => edges_of(each.points)[..each.points.size - 1])
      expect reported.sorted()
        == edges[first].filter(((a, b)) => edges[second].has((b, a))).sorted()
    }
  }
}

// A point that lies on a neighbor's edge is one of the neighbor's points too, or else that very
// point is listed against that neighbor, at a distance of zero.
pub fn expect_unmatched_points_listed(stitched: Stitched, findings: Review) {
  rings = stitched.atlas.borders.map(border => border.points())
  var unmatched = List<(Int, Point, Int)>()
  for neighbor, others in rings {
    for (a, b) in edges_of(others) {
      for border, points in rings {
        for at in points {
          if is_between(a, at, b) { unmatched.push((border, at, neighbor)) }
        }
      }
    }
  }

  touches = findings.unclosed.map(each => each.contact).filter(each => each.distance() == 0.0)
  expect touches.map(each => (Int(each.border), each.corner, Int(each.neighbor))).sorted()
    == unmatched.sorted()
}

// Whether a gap line names both outlines, and has the point in its box.
fn is_in_kept_gap(stitched: Stitched, first: Size, second: Size, at: Point) -> Bool {
  stitched.atlas.keeps.lines.any(line => {
    line.kind is :gap
      and line.borders.has_all(Set.of([first, second]))
      and place_of(at).is_in(line.box)
  })
}

// Whether an inside line names both outlines, and no ground of its first is outside its second.
fn is_kept_enclave(stitched: Stitched, first: Size, second: Size) -> Bool {
  stitched.atlas.keeps.lines.any(line => {
    rings = line.borders.keys().map(index => stitched.atlas.borders[index].points())
    line.kind is :inside and line.borders == Set.of([first, second]) and covers(rings[1], rings[0])
  })
}

// Two districts that cover the same ground are listed once, and for review unless one is an
// enclave.
pub fn expect_overlaps_listed(stitched: Stitched, findings: Review) {
  rings = stitched.atlas.borders.map(border => border.points())
  var overlapping = List<(Int, Int)>()
  for first in 0..rings.size {
    for second in first + 1..rings.size {
      if share_ground(rings[first], rings[second]) { overlapping.push((first, second)) }
    }
  }

  listed = findings.overlaps.map(each => (Int(each.border), Int(each.neighbor)))
  expect listed.map(((a, b)) => (min(a, b), max(a, b)))
    == overlapping.filter(((a, b)) => not is_kept_enclave(stitched, a, b))
  expect findings.kept.sum(each => each.overlaps.size) == overlapping.size - listed.size
}

// Each stitched outline's points, its edges, and those of them that have no district beyond.
type PlainMap {
  rings: List<List<Point>>,
  edges: List<List<(Point, Point)>>,
  open: List<List<(Point, Point)>>,
}

fn PlainMap.new(stitched: Stitched) -> PlainMap {
  rings = stitched.atlas.borders.map(border => border.points())
  edges = rings.map(points => counterclockwise_edges(points))
  all_edges = Set.of(edges.flat_map(ring => ring))
  open = edges.map(ring => ring.filter(((a, b)) => not all_edges.has((b, a))))
  PlainMap { rings, edges, open }
}

// Whether a point's gap to one of a neighbor's edges is a real one, or else is an overlap's depth.
fn is_measurable(rings: [List<Point>], at: Point, neighbor: Int, edge: (Point, Point)) -> Bool {
  place_of(at).is_inside(rings[neighbor]) or is_open_ground(rings, at, edge)
}

// Measures the gap from a point to a neighbor's nearest open edges. Returns none unless each of
// them is straight across, and isn't also an edge of an outline that has the point.
fn gap_across(edges: [List<(Point, Point)>], at: Point, nearest: [(Point, Point)]) -> F64? {
  for (a, b) in nearest {
    is_own = edges.any(ring => ring.has((a, b)) and ring.any(edge => edge.0 == at))
    if is_own or not is_level_with(at, a, b) { return none }
  }

  nearest.first().map(((a, b)) => distance_to_edge(at, a, b))
}

// Whether a gap line keeps some outline's corner at this point, against the far bank.
fn is_kept_corner(stitched: Stitched, map: PlainMap, at: Point, far: Size, reach: Int) -> Bool {
  for bank, own in map.open {
    if not is_in_kept_gap(stitched, bank, far, at) { continue }
    if bank == far or not own.any(((a, b)) => a == at or b == at) { continue }

    nearest = nearest_edges(at, map.open[far])
      .filter(((a, b)) => distance_to_edge(at, a, b) <= F64(reach) + 1e-9)
    is_measured = nearest.any(edge => is_open_ground(map.rings, at, edge))
      or map.open[far].any(edge => is_fork(own, at, edge))
    if is_measured and not place_of(at).is_inside(map.rings[far]) { return true }
  }

  false
}

// How a corner of `border` lies toward one neighbor.
type Measure {
  border: Size,
  at: Point,
  neighbor: Size,
  width: F64?,      // only if the neighbor is straight across
  is_narrow: Bool,  // that width should have been closed
  is_wide: Bool,    // it's across a wider gap that's within the reach
  is_fork: Bool,
  is_held: Bool,  // a gap line has the pair, and has the corner in its box
  is_kept: Bool,
  is_mouth: Bool,  // a gap line keeps some outline's corner at this point
}

fn Measure.new(
  stitched: Stitched,
  map: PlainMap,
  reach: Int,
  border: Size,
  at: Point,
  neighbor: Size,
) -> Measure {
  is_held = is_in_kept_gap(stitched, border, neighbor, at)
  narrow = if is_held { 0.0 } else { F64(stitched.atlas.tolerance) }
  nearest = nearest_edges(at, map.open[neighbor])
  width = gap_across(map.edges, at, nearest)
  Measure {
    border,
    at,
    neighbor,
    width,
    is_narrow: width is some(across) and across <= narrow + 1e-9,
    is_wide: nearest.any(((a, b)) => {
      narrow + 1e-9 < distance_to_edge(at, a, b) <= F64(reach) + 1e-9
        and is_measurable(map.rings, at, neighbor, (a, b))
    }),
    is_fork: map.open[neighbor].any(edge => is_fork(map.open[border], at, edge)),
    is_held,
    is_kept: is_kept_enclave(stitched, border, neighbor)
      or (is_held and not place_of(at).is_inside(map.rings[neighbor])),
    is_mouth: width is not none and is_kept_corner(stitched, map, at, neighbor, reach),
  }
}

fn Measure.is_refused_in(self, findings: Review) -> Bool {
  findings.unclosed.any(each => {
    Contact { border, corner, neighbor, .. } = each.contact
    border == @border and corner == @at and neighbor == @neighbor
  })
}

// Measures each corner of an open edge against each other outline.
fn measure_corners(stitched: Stitched, map: PlainMap, reach: Int) -> List<Measure> {
  var measures = List<Measure>()
  for border, own in map.open {
    for at in Set.of(own.flat_map(((a, b)) => [a, b])) {
      for neighbor, edges in map.edges {
        // There's no gap at a point that's on the neighbor's border. That's listed as unmatched.
        if neighbor == border or edges.any(((a, b)) => is_between(a, at, b)) { continue }

        measures.push(Measure(stitched, map, reach, border, at, neighbor))
      }
    }
  }

  measures
}

// Whether a point belongs to a better outline than the neighbor, or is a verified corner of a worse
// one, and is within the tolerance of the neighbor as that was drawn.
fn is_due_to(stitched: Stitched, at: Point, neighbor: Int, tolerance: Int) -> Bool {
  outlines = stitched.atlas.borders.map(border => border.outline)
  rings = stitched.atlas.borders.map(border => border.points())
  (is_held_by_better(outlines, rings, neighbor, at)
      or is_verified_in(outlines.filter(each => each.trust < outlines[neighbor].trust), at))
    and edges_of(outlines[neighbor].corners.map(corner => corner.at))
      .any(((a, b)) => distance_to_edge(at, a, b) <= F64(tolerance) + 1e-9)
}

// A corner that should have been joined is listed by itself. One that's farther off only is if the
// neighbor was due to get it.
fn expect_narrow_gaps_refused(measures: [Measure], stitched: Stitched, findings: Review) {
  for measure in measures {
    if measure.is_narrow {
      expect measure.is_refused_in(findings) != measure.is_mouth
    } else if measure.width is not none and measure.is_refused_in(findings) {
      expect not measure.is_held
        and is_due_to(stitched, measure.at, measure.neighbor, stitched.atlas.tolerance)
    }
  }
}

// Any other corner that faces a neighbor over open ground is part of a gap between those two that's
// at least as wide. No gap counts a corner across a district.
fn expect_wide_gaps_counted(
  measures: [Measure],
  listed: [WideGap],
  map: PlainMap,
  findings: Review,
) {
  for first in 0..map.rings.size {
    for second in first + 1..map.rings.size {
      gaps =
        listed.filter(gap => [gap.widest.border, gap.widest.neighbor].sorted() == [first, second])
      corners = measures.filter(
        each => [each.border, each.neighbor].all(index => index == first or index == second)
      )
      widths = corners
        .filter(each => each.is_wide and not each.is_narrow and not each.is_refused_in(findings))
        .filter_map(each => each.width)
      most_corners = corners.count(each => each.is_wide or each.is_fork)
      expect widths.size <= gaps.sum(gap => gap.corner_count) <= most_corners
      expect widths.all(width => gaps.any(gap => gap.widest.distance() >= width - 1e-9))
    }
  }
}

// What's listed as a wide gap is one, and isn't measured across a district.
fn expect_real_gap(gap: WideGap, stitched: Stitched, map: PlainMap) {
  Contact { border, corner, neighbor, edge } = gap.widest
  PlainMap { rings, edges, open } = map
  expect edges[border].any(own => own.0 == corner) and open[neighbor].has((edge.from, edge.to))
  expect distance_to_edge(corner, edge.from, edge.to) > F64(stitched.atlas.tolerance)
    or is_in_kept_gap(stitched, border, neighbor, corner)
  expect is_measurable(rings, corner, neighbor, (edge.from, edge.to))
    or is_fork(open[border], corner, (edge.from, edge.to))
}

// Every corner that faces a neighbor within the reach is listed, either as kept or for review. But
// a kept corner isn't listed again for a third outline.
pub fn expect_gaps_listed(reach: Int, stitched: Stitched, findings: Review) {
  map = PlainMap(stitched)
  measures = measure_corners(stitched, map, reach)
  kept = measures.filter(each => each.is_kept)
  mouths = measures.filter(each => not each.is_kept and each.is_mouth)
  for_review = measures.filter(each => not each.is_kept and not each.is_mouth)
  expect not mouths.any(each => each.is_refused_in(findings))
  expect_narrow_gaps_refused(for_review + kept, stitched, findings)

  kept_gaps = findings.kept.flat_map(each => each.wide_gaps)
  expect_wide_gaps_counted(for_review, findings.wide_gaps, map, findings)
  expect_wide_gaps_counted(kept, kept_gaps, map, findings)
  for gap in findings.wide_gaps + kept_gaps { expect_real_gap(gap, stitched, map) }
}
