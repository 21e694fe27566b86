// Random maps that the tests of several rules use. One that's for a single rule is with its tests.
import random
import ./plain_geometry { is_plainly_simple }
import ../geometry { Point }
import ../helpers { drawn, gap_line, inside_line, plain_outline, point }
import ../keep { Keep }
import ../outline { Corner, Outline }

// Each volunteer draws one cell of a warped grid, and misplaces its points by up to `error` each
// way. They agree on where the border bends, but each adds points of their own between the bends.
pub fn patchwork(edit rng: random.Rng, error: Int, extra_points: Int) -> List<Outline> {
  // Every other node of this 7 by 7 grid is a junction, and those between them are bends.
  nodes = List.filled_by(
    49,
    n => point(n % 7 * 200 + rng.between(-20, 20), n / 7 * 200 + rng.between(-20, 20)),
  )
  List.filled_by(9, cell => {
    first = cell / 3 * 14 + cell % 3 * 2
    bends = [0, 1, 2, 9, 16, 15, 14, 7].map(offset => nodes[first + offset])
    var points = List<Point>()
    for index, from in bends {
      to = bends[(index + 1) % 8]
      steps = 1 + rng.below(extra_points + 1)
      for step in 0..steps {
        x = from.x + (to.x - from.x) * step / steps + rng.between(-error, error)
        y = from.y + (to.y - from.y) * step / steps + rng.between(-error, error)
        points.push(point(x, y))
      }
    }

    if rng.chance(0.5) { points.reverse() }
    plain_outline(rng.below(4), points)
  })
}

// A few small shapes, thrown on top of each other, so that many edits have to be refused.
pub fn jumble(edit rng: random.Rng) -> List<Outline> {
  var outlines = List<Outline>()
  count = rng.between(2, 4)
  while outlines.size < count {
    (left, bottom) = (rng.below(12), rng.below(12))
    corners = List.filled_by(rng.between(3, 7), _ => Corner {
      at: point(left + rng.below(12), bottom + rng.below(12)),
      is_verified: rng.chance(0.15),
    })

    if is_plainly_simple(corners.map(corner => corner.at)) {
      outlines.push(Outline { trust: rng.below(3), corners })
    }
  }

  outlines
}

// Shapes on a coarse lattice, so that they often have edges in common and corners on those edges.
pub fn crowd(edit rng: random.Rng) -> List<Outline> {
  var outlines = List<Outline>()
  count = rng.between(3, 5)
  while outlines.size < count {
    (step, steps) = if rng.chance(0.6) { (12, 2) } else { (3, 5) }
    corners = List.filled_by(rng.between(3, 4), _ => Corner {
      at: point(step * rng.below(steps), step * rng.below(steps)),
      is_verified: rng.chance(0.15),
    })

    if is_plainly_simple(corners.map(corner => corner.at)) {
      outlines.push(Outline { trust: rng.below(3), corners })
    }
  }

  outlines
}

pub fn jumble_or_crowd(edit rng: random.Rng) -> List<Outline> {
  if rng.chance(0.6) { jumble(edit rng) } else { crowd(edit rng) }
}

// Cuts a box in two, and each part again, to make districts that meet exactly.
pub fn tiles(edit rng: random.Rng, low: Point, high: Point, cuts: Int) -> List<Outline> {
  if cuts == 0 or high.x - low.x < 20 or high.y - low.y < 20 {
    corners = "{low.x} {low.y}, {high.x} {low.y}, {high.x} {high.y}, {low.x} {high.y}"
    return [drawn(rng.below(3), corners)]
  }

  (x, y) = (rng.between(low.x + 10, high.x - 10), rng.between(low.y + 10, high.y - 10))
  (end, start) = if rng.chance(0.5) {
    (point(x, high.y), point(x, low.y))
  } else {
    (point(high.x, y), point(low.x, y))
  }

  tiles(edit rng, low, end, cuts - 1) + tiles(edit rng, start, high, cuts - 1)
}

// From 0 up to `top`, with anything from none to all of the numbers in between.
pub fn some_heights(edit rng: random.Rng, top: Int) -> List<Int> {
  density = rng.float()
  List.filled_by(top + 1, y => y).filter(y => y == 0 or y == top or rng.chance(density))
}

// Marks each corner as verified by chance.
pub fn verify_some(edit outlines: [Outline], edit rng: random.Rng, chance: F64) {
  for edit outline in outlines {
    for edit corner in outline.corners { corner.is_verified = rng.chance(chance) }
  }
}

pub fn lock_some(edit outlines: [Outline], edit rng: random.Rng) {
  for edit outline in outlines { outline.is_locked = rng.chance(0.4) }
}

// A few lines for a map that has `count` outlines, and is about `size` across.
pub fn some_lines(edit rng: random.Rng, count: Size, size: Int) -> List<Keep> {
  List.filled_by(rng.between(1, 3), _ => {
    var named = List.filled_by(count, index => Size.of(index) else panic("it's a position"))
    rng.shuffle(edit named)
    if rng.chance(0.2) { return inside_line(named[0], named[1]) }

    box = "{rng.below(size)} {rng.below(size)}, {rng.below(size)} {rng.below(size)}"
    gap_line(named[..rng.between(2, count)], if rng.chance(0.7) { box } else { "" })
  })
}
