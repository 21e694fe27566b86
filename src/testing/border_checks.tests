// Checks the stitched borders against the outlines as they were drawn.
import ./plain_geometry {
  common_places, counterclockwise_edges, distance_to_edge, edges_of, is_level_with,
  is_plainly_simple, place_of, signed_area,
}
import ../border { Border }
import ../bounds { Bounds }
import ../contacts { Contact }
import ../geometry { Point }
import ../helpers { gap_line }
import ../outline { Corner, Outline }
import ../review { Review }
import ../stitch { Stitched }

pub fn is_verified_in(outlines: [Outline], at: Point) -> Bool {
  outlines.any(outline => outline.corners.has(Corner { at, is_verified: true }))
}

pub fn expect_sound_outlines(outlines: [Outline], tolerance: Int, stitched: Stitched) {
  for index, outline in outlines {
    border = stitched.atlas.borders[index]
    drawn = outline.corners.map(corner => corner.at)
    is_best = outlines.count(other => other.trust >= outline.trust) == 1
    expect border.sides.size == drawn.size
    if outline.is_locked { expect border.points() == drawn }

    for at, (from, to) in edges_of(drawn) {
      side = border.sides[at]
      expect (side.start.x - from.x).pow(2) + (side.start.y - from.y).pow(2) <= tolerance.pow(2)
      if is_best or outline.corners[at].is_verified { expect side.start == from }

      for added in side.added {
        leeway = if is_best and not is_verified_in(outlines, added) { 1 } else { tolerance }
        expect distance_to_edge(added, from, to) <= F64(leeway) + 1e-9
      }
    }

    expect is_plainly_simple(border.points())
    expect signed_area(border.points()).sign() == signed_area(drawn).sign()
  }
}

// Whether a point of one stitched outline also belongs to another that it has to give way to.
pub fn is_held_by_better(outlines: [Outline], rings: [List<Point>], index: Int, at: Point) -> Bool {
  trust = outlines[index].trust
  for other, outline in outlines {
    if other == index or not rings[other].has(at) { continue }

    wins_tie = other < index or outline.corners.has(Corner { at, is_verified: true })
    if outline.trust > trust or (outline.trust == trust and wins_tie) { return true }
  }

  false
}

// A corner only moves to meet a better outline. An edge that no better outline has pulled on stays
// less than one unit from where it was drawn, however many worse ones have landed on it, except at
// a verified corner.
pub fn expect_trust_kept(outlines: [Outline], stitched: Stitched) {
  rings = stitched.atlas.borders.map(border => border.points())
  for index, outline in outlines {
    sides = stitched.atlas.borders[index].sides
    for at, (from, to) in edges_of(outline.corners.map(corner => corner.at)) {
      (side, end) = (sides[at], sides[(at + 1) % sides.size].start)
      expect side.start == from or is_held_by_better(outlines, rings, index, side.start)

      is_pulled = side.added.any(added => is_held_by_better(outlines, rings, index, added))
      if side.start == from and end == to and not is_pulled {
        expect side.added.all(
          added => distance_to_edge(added, from, to) < 1.0 or is_verified_in(outlines, added)
        )
      }
    }
  }
}

// Whether the corner of one outline that's now at this point was drawn within the tolerance of
// where another outline was drawn.
fn was_drawn_near(border: Border, at: Point, other: Outline, tolerance: Int) -> Bool {
  index = border.sides.find_where(side => side.start == at) else return false
  drawn = border.outline.corners[index].at
  edges_of(other.corners.map(corner => corner.at))
    .any(((a, b)) => distance_to_edge(drawn, a, b) <= F64(tolerance) + 1e-9)
}

// The outlines that meet at a point can't be split in two groups that were drawn farther apart
// than the tolerance.
pub fn expect_wide_gaps_open(tolerance: Int, stitched: Stitched) {
  borders = stitched.atlas.borders
  var owners = Map<Point, List<Int>>()
  for index, border in borders {
    for at in border.points() { owners.get_or_insert(at, []).push(index) }
  }

  for at, meeting in owners {
    var group: List<Int> = [meeting[0]]
    for _ in 1..meeting.size {
      group = meeting.filter(
        a => group.any(
          b => a == b
            or was_drawn_near(borders[a], at, borders[b].outline, tolerance)
            or was_drawn_near(borders[b], at, borders[a].outline, tolerance)
        )
      )
    }

    expect group == meeting
  }
}

// Whether a corner that's now at this point was drawn within the tolerance of an outline that
// hasn't got it, and each of its edges is less than 45 degrees from facing one of that outline's.
fn waits_for_seam(borders: [Border], at: Point, third: Int, tolerance: Int) -> Bool {
  for border in borders {
    index = border.sides.find_where(side => side.start == at) else continue
    drawn = border.outline.corners[index].at
    own = counterclockwise_edges(border.outline.points())
      .filter(((a, b)) => a == drawn or b == drawn)
    for position, other in borders {
      if position == third or other.points().has(at) { continue }

      near = counterclockwise_edges(other.outline.points())
        .filter(((c, d)) => distance_to_edge(drawn, c, d) <= F64(2 * tolerance) + 1e-9)
      runs_along = own.all(((a, b)) => near.any(((c, d)) => {
        (x, y, dx, dy) = (b.x - a.x, b.y - a.y, c.x - d.x, c.y - d.y)
        x * dx + y * dy > (x * dy - y * dx).abs()
      }))

      if runs_along and was_drawn_near(border, at, other.outline, tolerance) { return true }
    }
  }

  false
}

// A verified corner is only left for review beside a better outline's own open edge if that was
// drawn too far away, if the outline is locked or wouldn't stay sound with the corner in it, or if
// the corner's own seam hasn't got it. The same goes for a better corner on an open edge, that's
// straight across from a worse outline's.
pub fn expect_corners_taken_in(
  outlines: [Outline],
  tolerance: Int,
  stitched: Stitched,
  findings: Review,
) {
  borders = stitched.atlas.borders
  edges = borders.flat_map(border => counterclockwise_edges(border.points()))
  listed = findings.unclosed.map(each => each.contact) + findings.wide_gaps.map(gap => gap.widest)
  for Contact { border, corner, neighbor, edge } in listed {
    worse = outlines.filter(each => each.trust < outlines[neighbor].trust)
    owners = edges.count(((a, b)) => [a, b].sorted() == [edge.from, edge.to].sorted())
    is_better = outlines[border].trust > outlines[neighbor].trust
      and is_level_with(corner, edge.from, edge.to)
      and counterclockwise_edges(borders[border].points())
        .any(((a, b)) => (a == corner or b == corner) and not edges.has((b, a)))
      and was_drawn_near(borders[border], corner, outlines[neighbor], tolerance)
    if not (is_better or is_verified_in(worse, corner)) or owners > 1 { continue }

    // A piece this far off isn't the part of its edge that the corner was drawn beside.
    if distance_to_edge(corner, edge.from, edge.to) > F64(2 * tolerance) { continue }

    ring = borders[neighbor].points()
    at = edges_of(ring).find_where(((a, b)) => [a, b].sorted() == [edge.from, edge.to].sorted())
      else panic("it's the neighbor's edge")
    drawn = edges_of(outlines[neighbor].corners.map(each => each.at))
    side = borders[neighbor].sides.find_where(
      each => each.start == ring[at] or each.added.has(ring[at])
    ) else panic("each point is on a side")
    bent = ring[..at + 1] + [corner] + ring[at + 1..]
    expect distance_to_edge(corner, drawn[side].0, drawn[side].1) > F64(tolerance)
      or outlines[neighbor].is_locked
      or not is_plainly_simple(bent)
      or signed_area(bent).sign() != signed_area(ring).sign()
      or waits_for_seam(borders, corner, neighbor, tolerance)
  }
}

// In a kept gap's box, one bank neither meets the other nor covers it, except where it was drawn
// to.
fn expect_banks_apart(near: Border, far: Border, box: Bounds, leeway: Int) {
  (near_drawn, far_drawn) = (near.outline.points(), far.outline.points())
  were_together = not common_places(near_drawn, far_drawn, box).is_empty()
  for place in common_places(near.points(), far.points(), box) {
    expect were_together
    expect [near_drawn, far_drawn].all(ring => {
      edges_of(ring).any(((a, b)) => place.distance_to_edge(a, b) <= F64(leeway) + 1e-9)
        or (place.is_inside(ring) and place.is_crossing(near.points(), far.points()))
    })
  }

  for index, at in near_drawn {
    now = near.sides[index].start
    if not place_of(at).is_in(box) or place_of(at).is_on(far_drawn) { continue }

    expect not far.points().has(now)
    if now == at and not place_of(at).is_inside(far_drawn) {
      expect not place_of(at).is_inside(far.points())
    }
  }
}

// What two banks were drawn sharing may follow a third outline, or a snap outside the box. If
// there's neither, they have just the places in common that they were drawn with.
pub fn expect_kept_gaps_open(stitched: Stitched) {
  borders = stitched.atlas.borders
  for line in stitched.atlas.keeps.lines.filter(each => each.kind is :gap) {
    is_alone = borders.size == 2 and line.box == gap_line([]).box
    for near in line.borders {
      for far in line.borders {
        leeway = if is_alone { 0 } else { stitched.atlas.tolerance }
        if near != far {
          expect_banks_apart(borders[near], borders[far], line.box, leeway)
        }
      }
    }
  }
}
