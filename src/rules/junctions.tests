// At a junction, the best corner chooses the place, and a corner along a seam keeps to that seam.
import random
import server/scenarios { CommandResult, run_command }
import ../geometry { Point }
import ../helpers { drawn, gap_line, plain_outline, point, square }
import ../keep { Keep }
import ../main { with_tool, write_outline }
import ../outline { Corner, Outline }
import ../review
import ../stitch
import ../testing/border_checks { is_verified_in }
import ../testing/checks { stitch_and_check }
import ../testing/plain_geometry { edges_of }

// The least trusted outline has a corner on the best one's edge, near the middle one's corner.
fn run_junction(tolerance: Int, worst_corner: Str) -> CommandResult {
  write_outline("north.txt", 3, "0 100, 200 100, 200 200, 0 200")
  write_outline("west.txt", 2, "0 0, 100 0, 100 99, 0 100")
  write_outline("east.txt", 1, "100 0, 200 0, 200 100, {worst_corner}")
  run_command("-t {tolerance} north.txt west.txt east.txt")
}

test "a worse corner on the best edge comes to a better one, and doesn't pull it" with scenarios {
  (tolerance, x) = each((5, 104), (5, 96), (20, 119))
  with_tool(() => {
    expected = """
      Changes
        north.txt: add (100, 100)
        west.txt: move (100, 99) to (100, 100)
        east.txt: move ({x}, 100) to (100, 100)

      Shared stretches
        north.txt and west.txt: 2 points from (0, 100) to (100, 100)
        north.txt and east.txt: 2 points from (100, 100) to (200, 100)
        west.txt and east.txt: 2 points from (100, 0) to (100, 100)

      3 changes, 3 shared stretches, 0 places to review.
      Nothing was saved. Add --write to change 3 files.

      """

    expect run_junction(tolerance, "{x} 100") == CommandResult { stdout: expected }
  })
}

test "a worse corner that's verified stays, and doesn't pull a better one either" with scenarios {
  with_tool(() => {
    changes = """
      Changes
        north.txt: add (100, 100)
        north.txt: add (104, 100)
        west.txt: move (100, 99) to (100, 100)
        east.txt: add (100, 100)

      Shared

      """

    result = run_junction(5, "104 100 verified")
    expect result.exit_code == 0 and result.stdout.starts_with(changes.trim_end())
  })
}

test "a better corner lands, though a worse one there is near a best corner" with scenarios {
  with_tool(() => {
    write_outline("north.txt", 3, "0 100, 95 99, 200 100, 200 200, 0 200")
    write_outline("west.txt", 2, "0 0, 100 0, 100 101, 0 100")
    write_outline("east.txt", 1, "100 0, 200 0, 200 100, 100 99")
    expected = """
      Changes
        north.txt: add (100, 99)
        west.txt: move (100, 101) to (100, 99)
        west.txt: add (95, 99)

      Shared stretches
        north.txt and west.txt: 3 points from (0, 100) to (100, 99)
        north.txt and east.txt: 2 points from (100, 99) to (200, 100)
        west.txt and east.txt: 2 points from (100, 0) to (100, 99)

      3 changes, 3 shared stretches, 0 places to review.
      Nothing was saved. Add --write to change 2 files.

      """

    expect run_command("-t 5 north.txt west.txt east.txt") == CommandResult { stdout: expected }
  })
}

// The best outline has one long edge, which may slant. Below it, the others meet side by side, and
// each has its own idea of where their borders reach that edge. The worst one comes last.
fn junction(edit rng: random.Rng, tolerance: Int) -> List<Outline> {
  rise = if rng.chance(0.5) { 0 } else { rng.between(-150, 150) }
  tips = List.filled_by(3, _ => {
    off = if rng.chance(0.4) { 0 } else { rng.between(-tolerance, tolerance) }
    "{rng.between(-tolerance, tolerance)} {off}{if rng.chance(0.1) { " !" } else { "" }}"
  })

  var sides: List<Text> = ["-300 {-rise}, -300 -400, -100 -400", "100 -400, 300 -400, 300 {rise}"]
  if rng.chance(0.3) { sides.push("-100 -400, 100 -400") }
  rng.shuffle(edit sides)

  [drawn(4, "-300 {-rise}, 300 {rise}, 0 400")]
    + List.filled_by(sides.size, index => drawn(3 - index, "{tips[index]}, {sides[index]}"))
}

test "at a junction, a corner that moves goes where it would without the worse outlines" (
  seed: u64,
) {
  var rng = random.new(seed)
  for _ in 0..100 {
    tolerance = rng.between(1, 20)
    outlines = junction(edit rng, tolerance)

    // A kept pair is joined first where it touches. On a slant, keeping it would refuse some
    // points.
    worst = Size.of(outlines.size - 1) else panic("there are three or four")
    is_kept = outlines[0].corners[0].at.y == 0 and rng.chance(0.3)
    lines: List<Keep> = if is_kept { [gap_line([0, worst])] } else { [] }
    (stitched, _) = stitch_and_check(outlines, tolerance, lines)
    tip = stitched.atlas.borders[1].sides[0].start
    alone = stitch.stitch(outlines[..2], tolerance).atlas.borders[1].sides[0].start

    // In a crowd, an outline that shares the tip may refuse its point, and leave it the next one.
    leeway = if outlines.size == 4 { 1 } else { 0 }
    expect tip == outlines[1].corners[0].at
      or [tip.x - alone.x, tip.y - alone.y].all(off => off.abs() <= leeway)
  }
}

test "the best corner at a junction isn't kept off the edge, wherever that edge has a corner" (
  seed: u64,
) {
  var rng = random.new(seed)
  for _ in 0..100 {
    tolerance = rng.between(4, 20)
    var outlines = junction(edit rng, tolerance / 2)
    if outlines.size > 3 { continue }

    x = rng.between(-2 * tolerance, 2 * tolerance)
    at = point(x, x * outlines[0].corners[1].at.y / 300 + rng.between(-1, 1))
    outlines[0].corners.insert(1, Corner { at, is_verified: false })
    (stitched, _) = stitch_and_check(outlines, tolerance)
    alone = stitch.stitch(outlines[..2], tolerance).atlas.borders[1].sides[0].start

    // A point that was drawn shared with a verified corner can't move. Nor can a corner land on an
    // edge that two others were drawn sharing.
    (tip, now) = (outlines[1].corners[0].at, stitched.atlas.borders[1].sides[0].start)
    is_shut_out = outlines[2].corners[0].at == at and not stitched.atlas.borders[0].has(now)
    expect now == if is_verified_in(outlines, tip) or is_shut_out { tip } else { alone }
  }
}

// West has a corner on its seam with east, which is also within the tolerance of north's edge.
fn write_seam_corner(y: Int) {
  write_outline("north.txt", 3, "0 100, 200 100, 200 200, 0 200")
  write_outline("west.txt", 2, "0 0, 100 0, 101 {y}, 100 101, 0 100")
  write_outline("east.txt", 1, "100 0, 200 0, 200 100, 100 100")
}

test "a corner stays on its seam, though a better edge is within the tolerance" with scenarios {
  (tolerance, y) = each((5, 96), (20, 82))
  with_tool(() => {
    stretches = """
      Shared stretches
        north.txt and west.txt: 2 points from (0, 100) to (100, 100)
        north.txt and east.txt: 2 points from (100, 100) to (200, 100)
        west.txt and east.txt: 3 points from (100, 0) to (100, 100)

      """

    report = """
      Changes
        north.txt: add (100, 100)
        west.txt: move (100, 101) to (100, 100)
        east.txt: add (101, {y})

      {stretches}
      3 changes, 3 shared stretches, 0 places to review.

      """

    write_seam_corner(y)
    command = "-t {tolerance} north.txt west.txt east.txt"
    expect run_command(command)
      == CommandResult { stdout: report + "Nothing was saved. Add --write to change 3 files.\n" }
    expect run_command("-w {command}") == CommandResult { stdout: report + "Saved 3 files.\n" }
    expect run_command("-w {command}") == CommandResult {
      stdout: "{stretches}\n0 changes, 3 shared stretches, 0 places to review.\n",
    }
  })
}

test "a corner on a seam isn't taken to the edge that's diagonally across" with scenarios {
  with_tool(() => {
    write_outline("nw.txt", 4, "0 100, 100 100, 100 200, 0 200")
    write_outline("sw.txt", 3, square)
    write_outline("se.txt", 2, "100 0, 200 0, 200 100, 104 101, 100 100")
    write_outline("ne.txt", 1, "100 100, 200 100, 200 200, 100 200, 100 104")
    expected = """
      Changes
        nw.txt: add (100, 104)
        ne.txt: add (104, 101)

      Shared stretches
        nw.txt and sw.txt: 2 points from (0, 100) to (100, 100)
        nw.txt and ne.txt: 3 points from (100, 100) to (100, 200)
        sw.txt and se.txt: 2 points from (100, 0) to (100, 100)
        se.txt and ne.txt: 3 points from (200, 100) to (100, 100)

      2 changes, 4 shared stretches, 0 places to review.
      Nothing was saved. Add --write to change 2 files.

      """

    expect run_command("-t 5 nw.txt ne.txt sw.txt se.txt") == CommandResult { stdout: expected }
  })
}

test "a corner on a seam isn't taken to the corner that's diagonally across" with scenarios {
  with_tool(() => {
    write_outline("nw.txt", 2, "0 100, 101 100, 100 200, 0 200")
    write_outline("ne.txt", 1, "99 99, 200 100, 200 200, 100 200, 100 103")
    write_outline("se.txt", 3, "100 0, 200 0, 200 100, 99 99")
    write_outline("sw.txt", 4, "0 0, 100 0, 101 100, 97 100, 0 100")
    expected = """
      Changes
        se.txt: move (99, 99) to (101, 100)
        nw.txt: add (97, 100)
        nw.txt: add (101, 103)
        ne.txt: move (99, 99) to (101, 100)
        ne.txt: move (100, 103) to (101, 103)

      Shared stretches
        sw.txt and se.txt: 2 points from (100, 0) to (101, 100)
        sw.txt and nw.txt: 3 points from (101, 100) to (0, 100)
        se.txt and ne.txt: 2 points from (200, 100) to (101, 100)
        nw.txt and ne.txt: 3 points from (101, 100) to (100, 200)

      5 changes, 4 shared stretches, 0 places to review.
      Nothing was saved. Add --write to change 3 files.

      """

    expect run_command("-t 5 nw.txt ne.txt sw.txt se.txt") == CommandResult { stdout: expected }
  })
}

// A point that's this far out from (0, 0) on a bearing, misplaced by up to `error` each way.
fn out_at(edit rng: random.Rng, degrees: Int, distance: Int, error: Int) -> Point {
  angle = F64(degrees).to_radians()
  x = (angle.cos() * F64(distance)).round().to_int() else panic("it's on the map")
  y = (angle.sin() * F64(distance)).round().to_int() else panic("it's on the map")
  point(x + rng.between(-error, error), y + rng.between(-error, error))
}

// Three or four districts meet near (0, 0), at any trusts, and one of three may have a straight
// edge there. Also returns the positions of two of them. The first has its first corner on their
// seam, within the tolerance of the junction.
fn junction_with_seam_corner(edit rng: random.Rng, tolerance: Int) -> (List<Outline>, Int, Int) {
  layouts: List<List<Int>> = [[0, 180, 270, 360], [0, 120, 240, 360], [0, 90, 180, 270, 360]]
  turn = if rng.chance(0.5) { 0 } else { rng.below(90) }
  seams = layouts[rng.below(3)].map(degrees => degrees + turn)
  count = seams.size - 1
  (own, is_on_first_seam) = (rng.between(1, count - 1), rng.chance(0.5))

  outlines = List.filled_by(count, index => {
    var sides = [seams[index], seams[index + 1]]
    if index == own and not is_on_first_seam { sides.reverse() }

    var points = List<Point>()
    if index == own {
      points.push(out_at(edit rng, sides[0], rng.between(7, tolerance), 1))
    }

    for degrees in [sides[0], (sides[0] + sides[1]) / 2, sides[1]] {
      points.push(out_at(edit rng, degrees, 300, 0))
    }

    if sides[1] - sides[0] != 180 { points.push(out_at(edit rng, 0, 0, 1)) }
    plain_outline(rng.below(4), points)
  })

  (outlines, own, if is_on_first_seam { own - 1 } else { (own + 1) % count })
}

test "a corner on a seam is stitched there first, however near a junction it is" (seed: u64) {
  var rng = random.new(seed)
  for _ in 0..100 {
    tolerance = rng.between(7, 30)
    (drawn_outlines, own, neighbor) = junction_with_seam_corner(edit rng, tolerance)
    var outlines = drawn_outlines
    outlines[own].corners[0].is_verified = rng.chance(0.3)
    is_locked = rng.chance(0.2)
    outlines[neighbor].is_locked = is_locked

    (stitched, findings) = stitch_and_check(outlines, tolerance)
    borders = stitched.atlas.borders
    corner = borders[own].sides[0].start

    // A locked neighbor can't get the point, but its own corner at the junction may be free.
    is_left = is_locked and corner == outlines[own].corners[0].at
    expect borders[neighbor].points().has(corner) != is_left
    if is_left or not is_locked {
      expect borders.count(border => border.points().has(corner)) == if is_left { 1 } else { 2 }
    }

    expect is_locked or findings.finding_count() == 0
  }
}

// Nine districts, each about 300 across, are traced with corners 25 to 70 apart and errors of up to
// 2 each way. A side's last corner may be much nearer than that to the junction.
fn traced_map(edit rng: random.Rng) -> List<Outline> {
  nodes = List.filled_by(
    16,
    n => point(n % 4 * 300 + rng.between(-20, 20), n / 4 * 300 + rng.between(-20, 20)),
  )
  List.filled_by(9, cell => {
    junctions = [0, 1, 5, 4][..].map(offset => nodes[cell / 3 * 4 + cell % 3 + offset])
    var points = List<Point>()
    for (from, to) in edges_of(junctions) {
      length = from.squared_distance(to).isqrt()
      var along = 0
      while along < length - 8 {
        x = from.x + (to.x - from.x) * along / length + rng.between(-2, 2)
        y = from.y + (to.y - from.y) * along / length + rng.between(-2, 2)
        points.push(point(x, y))
        along += rng.between(25, 70)
      }
    }

    plain_outline(rng.below(5), points)
  })
}

test "a traced map still closes up when the tolerance is raised" {
  tolerance = each(8, 20, 25, 30)
  for seed in 0..40 {
    var rng = random.new(seed)
    stitched = stitch.stitch(traced_map(edit rng), tolerance)
    expect review.review(stitched, 5 * tolerance).finding_count() == 0
  }
}

test "a narrow road is stitched on both sides, though its neighbors run along each other too" (
  seed: u64,
) {
  var rng = random.new(seed)
  for spacing in [3, 5, 10, 25] {
    top = 11 * spacing
    sides = [(0, 0), (1, 1), (3, 2), (4, 0)][..].map(
      ((x, y)) => List.filled_by(12, index => point(x, y + index * spacing))
    )
    var trusts = [1, 2, 3]
    rng.shuffle(edit trusts)
    outlines = [
      plain_outline(trusts[0], sides[0] + [point(-900, top), point(-900, 0)]),
      plain_outline(trusts[1], sides[1] + sides[2].reversed()),
      plain_outline(trusts[2], sides[3] + [point(900, top), point(900, 0)]),
    ]

    (_, findings) = stitch_and_check(outlines, 5)
    expect findings.finding_count() == 0
  }
}
