// Shows that the tests on segments agree with their definitions.
part of geometry

spec fn cross(ux: Int, uy: Int, vx: Int, vy: Int) -> Int { ux * vy - uy * vx }

// Twice the area of a triangle, which is positive if the point is to the segment's left.
spec fn offset(segment: Segment, point: Point) -> Int {
  Segment { from, to } = segment
  cross(to.x - from.x, to.y - from.y, point.x - from.x, point.y - from.y)
}

// How far along the segment the point is level with, as a part of its squared length.
spec fn progress(segment: Segment, point: Point) -> Int {
  Segment { from, to } = segment
  (to.x - from.x) * (point.x - from.x) + (to.y - from.y) * (point.y - from.y)
}

spec fn squared_length(segment: Segment) -> Int { progress(segment, segment.to) }

spec fn squared_gap(a: Point, b: Point) -> Int {
  (a.x - b.x) * (a.x - b.x) + (a.y - b.y) * (a.y - b.y)
}

spec fn nearest_place(segment: Segment, point: Point) -> Fraction {
  (part, whole) = (progress(segment, point), squared_length(segment))
  if part <= 0 { return Fraction { part: 0, whole: 1 } }
  if part >= whole { Fraction { part: 1, whole: 1 } } else { Fraction { part, whole } }
}

// Each `formula_` function is the test that the code makes, in exact arithmetic.
spec fn formula_within(segment: Segment, limit: Int, point: Point) -> Bool {
  (part, whole) = (progress(segment, point), squared_length(segment))
  if part <= 0 { return squared_gap(segment.from, point) <= limit * limit }
  if part >= whole { return squared_gap(segment.to, point) <= limit * limit }
  offset(segment, point) * offset(segment, point) <= limit * limit * whole
}

proof fn cancel(factor: Int, a: Int, b: Int) {
  require factor > 0
  claim (factor * a <= factor * b) == (a <= b)
}

proof fn product_sign(a: Int, b: Int) {
  claim (a * b > 0) == ((a > 0 and b > 0) or (a < 0 and b < 0))
  claim (a * b == 0) == (a == 0 or b == 0)
}

proof fn pythagoras(segment: Segment, point: Point) {
  (along, across) = (progress(segment, point), offset(segment, point))
  claim squared_length(segment) * squared_gap(segment.from, point)
    == along * along + across * across
  claim squared_gap(segment.to, point)
    == squared_length(segment) - 2 * along + squared_gap(segment.from, point)
  claim squared_length(segment) >= 0, (squared_length(segment) == 0) == (segment.from == segment.to)
}

// The squared distance to the place s/w, times w squared. The other numbers are the segment's
// squared length, the point's progress, and its squared distance from the start.
spec fn parabola(s: Int, w: Int, length: Int, along: Int, gap: Int) -> Int {
  s * s * length - 2 * s * w * along + w * w * gap
}

proof fn distance_is_parabola(segment: Segment, along: Fraction, limit: Int, point: Point) {
  (s, w) = (along.part, along.whole)
  claim is_near_at(segment, along, limit, point)
    == (along.is_proper()
      and parabola(
        s,
        w,
        squared_length(segment),
        progress(segment, point),
        squared_gap(segment.from, point),
      ) <= w * w * (limit * limit))
}

// No place is nearer than the start, the end or the foot of the perpendicular, whichever applies.
proof fn least_of_parabola(
  s: Int,
  w: Int,
  length: Int,
  along: Int,
  across: Int,
  gap: Int,
  bound: Int,
) {
  require 0 <= s <= w, w > 0, length >= 0, length * gap == along * along + across * across
  require parabola(s, w, length, along, gap) <= w * w * bound
  claim if along <= 0 { gap <= bound }
  claim if along >= length { length - 2 * along + gap <= bound }
  claim if length > 0 { across * across <= bound * length }

  if length > 0 {
    product_sign(s * length - w * along, s * length - w * along)
    cancel(length, parabola(s, w, length, along, gap), w * w * bound)
  }
}

proof fn foot_of_parabola(length: Int, along: Int, across: Int, gap: Int, bound: Int) {
  require length > 0, length * gap == along * along + across * across
  require across * across <= bound * length
  claim parabola(along, length, length, along, gap) <= length * length * bound
}

proof fn nearest_point_decides(segment: Segment, limit: Int, point: Point) {
  claim formula_within(segment, limit, point) == comes_within(segment, limit, point)

  if formula_within(segment, limit, point) { nearest_is_near(segment, limit, point) }
  prove every along: Fraction {
    if is_near_at(segment, along, limit, point) { formula_within(segment, limit, point) }
  } by {
    none_is_nearer(segment, along, limit, point)
  }
}

proof fn nearest_is_near(segment: Segment, limit: Int, point: Point) {
  require formula_within(segment, limit, point)
  claim is_near_at(segment, nearest_place(segment, point), limit, point)

  (length, along) = (squared_length(segment), progress(segment, point))
  if 0 < along < length {
    distance_is_parabola(segment, nearest_place(segment, point), limit, point)
    foot_of_parabola(
      length,
      along,
      offset(segment, point),
      squared_gap(segment.from, point),
      limit * limit,
    )
  }
}

proof fn none_is_nearer(segment: Segment, along: Fraction, limit: Int, point: Point) {
  require is_near_at(segment, along, limit, point)
  claim formula_within(segment, limit, point)

  least_of_parabola(
    along.part,
    along.whole,
    squared_length(segment),
    progress(segment, point),
    offset(segment, point),
    squared_gap(segment.from, point),
    limit * limit,
  )
}

spec fn is_on(segment: Segment, point: Point) -> Bool {
  offset(segment, point) == 0 and squared_gap(segment.from, point) <= progress(segment, point)
}

spec fn straddles(segment: Segment, other: Segment) -> Bool {
  (from, to) = (offset(segment, other.from), offset(segment, other.to))
  from < 0 < to or to < 0 < from
}

spec fn formula_meets(a: Segment, b: Segment) -> Bool {
  (straddles(a, b) and straddles(b, a))
    or is_on(a, b.from)
    or is_on(a, b.to)
    or is_on(b, a.from)
    or is_on(b, a.to)
}

spec fn is_at(segment: Segment, along: Fraction, point: Point) -> Bool {
  along.is_proper()
    and scaled(segment.from.x, segment.to.x, along) == point.x * along.whole
    and scaled(segment.from.y, segment.to.y, along) == point.y * along.whole
}

spec fn place_of(segment: Segment, point: Point) -> Fraction {
  Fraction { part: progress(segment, point), whole: max(squared_length(segment), 1) }
}

// On a segment's line, being between its ends is a matter of progress alone.
proof fn on_line(segment: Segment, point: Point) {
  require segment.from != segment.to, offset(segment, point) == 0

  (length, along) = (squared_length(segment), progress(segment, point))
  claim is_on(segment, point) == (0 <= along <= length)

  pythagoras(segment, point)
}

proof fn has_a_place(segment: Segment, point: Point) {
  require is_on(segment, point)
  claim is_at(segment, place_of(segment, point), point)

  Segment { from, to } = segment
  pythagoras(segment, point)
  if from == to { pythagoras(Segment { from, to: point }, point) }
}

proof fn place_is_on(segment: Segment, along: Fraction, point: Point) {
  require is_at(segment, along, point)
  claim is_on(segment, point)

  Segment { from, to } = segment
  between_ends(
    along.part,
    along.whole,
    to.x - from.x,
    to.y - from.y,
    point.x - from.x,
    point.y - from.y,
  )
}

proof fn between_ends(s: Int, w: Int, dx: Int, dy: Int, qx: Int, qy: Int) {
  require 0 <= s <= w, w > 0, s * dx == w * qx, s * dy == w * qy
  claim dx * qy == dy * qx, qx * qx <= dx * qx, qy * qy <= dy * qy
}

spec fn turn(a: Segment, b: Segment) -> Int { offset(a, b.to) - offset(a, b.from) }

proof fn end_is_common(a: Segment, b: Segment, end: Point) {
  require end == b.from or end == b.to, is_on(a, end)
  claim have_common_point(a, b), have_common_point(b, a)

  has_a_place(a, end)
  along = place_of(a, end)
  at_end = Fraction { part: if end == b.from { 0 } else { along.whole }, whole: along.whole }
  prove meet_at(a, b, FractionPair { first: along, second: at_end })
  prove meet_at(b, a, FractionPair { first: at_end, second: along })
}

proof fn crossing_is_common(a: Segment, b: Segment) {
  require straddles(a, b), straddles(b, a)
  claim have_common_point(a, b)

  (s, t, w) = (offset(b, a.from), -offset(a, b.from), turn(a, b))
  if w > 0 {
    prove meet_at(a, b, FractionPair {
      first: Fraction { part: s, whole: w },
      second: Fraction { part: t, whole: w },
    })
  } else {
    prove meet_at(a, b, FractionPair {
      first: Fraction { part: -s, whole: -w },
      second: Fraction { part: -t, whole: -w },
    })
  }
}

// A place where `b` meets `a` is a weighted mean of b's ends, in offset and in progress.
proof fn meeting_is_mean(a: Segment, b: Segment, pair: FractionPair) {
  require meet_at(a, b, pair)

  (s, t, w) = (pair.first.part, pair.second.part, pair.first.whole)
  claim (w - t) * offset(a, b.from) + t * offset(a, b.to) == 0
  claim (w - t) * progress(a, b.from) + t * progress(a, b.to) == s * squared_length(a)
}

proof fn mean_is_between(t: Int, w: Int, p: Int, q: Int, limit: Int) {
  require 0 <= t <= w, w > 0
  claim if p < limit and q < limit { (w - t) * p + t * q < w * limit }
  claim if p > limit and q > limit { (w - t) * p + t * q > w * limit }
}

// Unless `b` passes from one side of `a` to the other, it ends on `a`, or lies along its line.
proof fn meeting_without_straddling(a: Segment, b: Segment, pair: FractionPair) {
  require meet_at(a, b, pair), not straddles(a, b)
  claim formula_meets(a, b)

  (s, t, w) = (pair.first.part, pair.second.part, pair.first.whole)
  meeting_is_mean(a, b, pair)
  product_sign(w - t, offset(a, b.from))
  product_sign(t, offset(a, b.to))
  if t == 0 {
    place_is_on(a, pair.first, b.from)
  } else if t == w {
    place_is_on(a, pair.first, b.to)
  } else if a.from == a.to {
    place_is_on(b, pair.second, a.from)
  } else {
    (length, from, to) = (squared_length(a), progress(a, b.from), progress(a, b.to))
    pythagoras(a, b.from)
    mean_is_between(t, w, from, to, 0)
    on_line(a, b.from)
    if from < 0 < to or to < 0 < from { start_is_covered(a, b) }
  }
}

// `b` lies along a's line and has an end on either side of a's start.
proof fn start_is_covered(a: Segment, b: Segment) {
  (from, to) = (progress(a, b.from), progress(a, b.to))

  require offset(a, b.from) == 0, offset(a, b.to) == 0, a.from != a.to
  require from < 0 < to or to < 0 < from

  claim is_on(b, a.from)

  excess = squared_gap(b.from, a.from) - progress(b, a.from)
  pythagoras(a, b.from)
  prove squared_length(a) * excess == from * to + offset(a, b.from) * offset(a, b.to)
  prove squared_length(a) * offset(b, a.from) == from * offset(a, b.to) - to * offset(a, b.from)
}

proof fn meeting_is_found(a: Segment, b: Segment) {
  claim formula_meets(a, b) == have_common_point(a, b)

  if straddles(a, b) and straddles(b, a) { crossing_is_common(a, b) }

  // Or else one of the four ends is the common point.
  if is_on(a, b.from) { end_is_common(a, b, b.from) }
  if is_on(a, b.to) { end_is_common(a, b, b.to) }
  if is_on(b, a.from) { end_is_common(b, a, a.from) }
  if is_on(b, a.to) { end_is_common(b, a, a.to) }

  prove every pair: FractionPair {
    if meet_at(a, b, pair) { formula_meets(a, b) }
  } by {
    // If they don't cross, one of them fails to straddle the other.
    if not straddles(a, b) { meeting_without_straddling(a, b, pair) }
    if not straddles(b, a) {
      meeting_without_straddling(b, a, FractionPair { first: pair.second, second: pair.first })
    }
  }
}

spec fn formula_doubles_back(edge: Segment, next: Segment) -> Bool {
  offset(edge, next.to) == 0 and progress(edge, next.to) < squared_length(edge)
}

proof fn doubling_back_meets_again(edge: Segment, next: Segment) {
  require edge.to == next.from, formula_doubles_back(edge, next)
  claim meet_again(edge, next)

  pythagoras(edge, next.to)
  (length, whole) = (squared_length(edge), 2 * squared_length(edge) - progress(edge, next.to))
  along = Fraction { part: length, whole }
  prove meet_at(edge, next, FractionPair { first: along, second: along })
}

proof fn meeting_again_doubles_back(edge: Segment, next: Segment, pair: FractionPair) {
  require edge.to == next.from, next.from != next.to
  require meet_at(edge, next, pair), pair.second.part > 0
  claim formula_doubles_back(edge, next)

  (s, t, w) = (pair.first.part, pair.second.part, pair.first.whole)
  meeting_is_mean(edge, next, pair)
  product_sign(t, offset(edge, next.to))
  product_sign(t, next.to.x - next.from.x)
  product_sign(t, next.to.y - next.from.y)
  prove s != w and edge.from != edge.to
  pythagoras(edge, next.to)
}

proof fn doubling_back_is_found(edge: Segment, next: Segment) {
  claim if edge.to == next.from { meet_again(edge, next) == formula_doubles_back(edge, next) }

  if edge.to == next.from and formula_doubles_back(edge, next) {
    doubling_back_meets_again(edge, next)
  }

  prove every pair: FractionPair {
    if edge.to == next.from
        and next.from != next.to
        and meet_at(edge, next, pair)
        and pair.second.part > 0 {
      formula_doubles_back(edge, next)
    }
  } by {
    meeting_again_doubles_back(edge, next, pair)
  }
}

proof fn equal_places_overlap(a: Int, b: Int, c: Int, d: Int, pair: FractionPair) {
  (first, second) = (pair.first, pair.second)

  require first.is_proper(), second.is_proper(), first.whole == second.whole
  require scaled(a, b, first) == scaled(c, d, second)

  claim spans_overlap(a, b, c, d)
}

// This is why a search by bounding boxes misses no segment that meets another.
pub proof fn meeting_spans_overlap(a: Segment, b: Segment) {
  spec overlap = spans_overlap(a.from.x, a.to.x, b.from.x, b.to.x)
    and spans_overlap(a.from.y, a.to.y, b.from.y, b.to.y)
  claim if have_common_point(a, b) { overlap }

  prove every pair: FractionPair {
    if meet_at(a, b, pair) { overlap }
  } by {
    equal_places_overlap(a.from.x, a.to.x, b.from.x, b.to.x, pair)

    // The same places serve for the other axis.
    equal_places_overlap(a.from.y, a.to.y, b.from.y, b.to.y, pair)
  }
}

pub proof fn meeting_is_mutual(a: Segment, b: Segment) {
  claim have_common_point(a, b) == have_common_point(b, a)

  meeting_is_found(a, b)
}

pub proof fn meeting_ignores_direction(a: Segment, b: Segment) {
  claim have_common_point(a.reversed(), b.reversed()) == have_common_point(a, b)
  claim if a.to == b.from { meet_again(b.reversed(), a.reversed()) == meet_again(a, b) }

  meeting_is_found(a, b)
  meeting_is_found(a.reversed(), b.reversed())
  doubling_back_is_found(a, b)
  doubling_back_is_found(b.reversed(), a.reversed())
}

pub proof fn shared_end_is_common(a: Segment, b: Segment) {
  claim if a.from == b.from or a.to == b.from or a.from == b.to { have_common_point(a, b) }

  meeting_is_found(a, b)
}

proof fn square_bounds(value: Int, limit: Int) {
  require limit >= 0, value * value <= limit * limit
  claim -limit <= value <= limit
}

proof fn near_place_is_in_span(from: Int, to: Int, along: Fraction, limit: Int, at: Int) {
  gap = scaled(from, to, along) - at * along.whole

  require along.is_proper(), limit >= 0, gap * gap <= limit * limit * along.whole * along.whole

  claim spans_overlap(from, to, at - limit, at + limit)

  square_bounds(gap, limit * along.whole)
}

// This is why a padded box holds every point that's within that distance of a segment.
pub proof fn near_spans_overlap(segment: Segment, limit: Int, point: Point) {
  (from, to) = (segment.from, segment.to)
  spec overlap = spans_overlap(from.x, to.x, point.x - limit, point.x + limit)
    and spans_overlap(from.y, to.y, point.y - limit, point.y + limit)

  require limit >= 0

  claim if comes_within(segment, limit, point) { overlap }

  prove every along: Fraction {
    if is_near_at(segment, along, limit, point) { overlap }
  } by {
    dx = scaled(from.x, to.x, along) - point.x * along.whole
    product_sign(dx, dx)
    near_place_is_in_span(from.x, to.x, along, limit, point.x)
    near_place_is_in_span(from.y, to.y, along, limit, point.y)
  }
}
