// An `inside` line keeps an enclave, and an enclave never hides a gap that it doesn't cover.
import random
import server/scenarios { CommandResult, run_command }
import ../contacts { Contact }
import ../geometry { Point }
import ../helpers { plain_outline, point, square }
import ../main { run_keeping, with_tool, write_outline }
import ../outline { Outline }
import ../review
import ../stitch
import ../testing/generators { lock_some }
import ../testing/plain_geometry { covers, is_plainly_simple }

test "an enclave and a lake are kept, in the order of their lines" with scenarios {
  with_tool(() => {
    write_outline("a.txt", 3, "0 0, 200 0, 200 100, 100 300, 0 300")
    write_outline("b.txt", 2, "200 0, 400 0, 400 300, 300 300, 200 100")
    write_outline("c.txt", 1, "0 300, 100 300, 300 300, 400 300, 400 500, 0 500")
    write_outline("camp.txt", 1, "10 400, 60 400, 60 440, 12 440")
    lines = """
      gap a.txt camp.txt
      inside camp.txt c.txt
      gap a.txt b.txt c.txt in 100 100 300 300  # lake

      """

    expected = """
      Shared stretches
        a.txt and b.txt: 2 points from (200, 0) to (200, 100)
        a.txt and c.txt: 2 points from (100, 300) to (0, 300)
        b.txt and c.txt: 2 points from (400, 300) to (300, 300)

      Kept
        line 1: keeps nothing
        line 2: gap: camp.txt (12, 440) is 12.00 from the border of c.txt (the widest of 2 corners)
        line 2: overlap: camp.txt overlaps c.txt at its edge from (10, 400) to (60, 400)
        line 3: gap: a.txt, b.txt, c.txt enclose an area of 20000 at (200, 100)

      0 changes, 3 shared stretches, 0 places to review, 3 kept.

      """

    expect run_keeping(lines, "a.txt b.txt c.txt camp.txt") == CommandResult { stdout: expected }
  })
}

test "a district that sticks out isn't kept as an enclave" with scenarios {
  with_tool(() => {
    write_outline("west.txt", 3, square)
    write_outline("camp 2.txt", 1, "50 40, 150 40, 150 60, 50 60")
    expected = """
      Kept
        line 1: keeps nothing

      For review
        overlap: west.txt overlaps camp 2.txt at its edge from (100, 0) to (100, 100)

      0 changes, 0 shared stretches, 1 place to review, 0 kept.

      """

    expect run_keeping("inside \"camp 2.txt\" ./west.txt\n", `west.txt "camp 2.txt"`)
      == CommandResult { exit_code: 1, stdout: expected }
  })
}

test "an enclave that touches an enclosed gap doesn't hide it" with scenarios {
  with_tool(() => {
    write_outline("west.txt", 2, "0 0, 300 0, 300 100, 200 200, 300 300, 300 400, 0 400")
    write_outline("east.txt", 2, "300 0, 600 0, 600 400, 300 400, 300 300, 400 200, 300 100")
    write_outline("camp.txt", 2, "200 200, 150 230, 100 200, 150 170")
    start = """
      Shared stretches
        east.txt and west.txt: 2 points from (300, 400) to (300, 300)
        east.txt and west.txt: 2 points from (300, 100) to (300, 0)

      Kept
        line 1: overlap: camp.txt overlaps west.txt at its edge from (200, 200) to (150, 230)

      """

    gap = "gap: east.txt, west.txt enclose an area of 20000 at (300, 300)\n"
    (files, totals) = ("west.txt east.txt camp.txt", "0 changes, 2 shared stretches")
    expect run_keeping("inside camp.txt west.txt\n", files) == CommandResult {
      exit_code: 1,
      stdout: "{start}\nFor review\n  {gap}\n{totals}, 1 place to review, 1 kept.\n",
    }

    expect run_keeping("inside camp.txt west.txt\ngap west.txt east.txt\n", files)
      == CommandResult { stdout: "{start}  line 2: {gap}\n{totals}, 0 places to review, 2 kept.\n" }
    expect run_command("-t 5 {files}").stdout.contains(gap)

    // At the same trust its name comes first, so the rim comes to it.
    write_outline("camp.txt", 2, "197 200, 150 230, 100 200, 150 170")
    expect run_command("-t 5 {files}").stdout.contains(gap.replace("20000", "20300"))
  })
}

// Squares and triangles that meet exactly, with open ground where some are missing.
fn mosaic(edit rng: random.Rng) -> List<Outline> {
  var outlines = List<Outline>()
  for cell in 0..16 {
    (x, y) = (cell % 4 * 60, cell / 4 * 60)
    var points: List<Point> = [
      point(x, y),
      point(x + 60, y),
      point(x + 60, y + 60),
      point(x, y + 60),
    ]
    if rng.chance(0.3) { _ = points.remove(rng.below(4)) }
    if rng.chance(0.5) { points.reverse() }
    if rng.chance(0.75) { outlines.push(plain_outline(rng.below(3), points)) }
  }

  outlines
}

// A smaller triangle in one of a mosaic's districts. It often touches the border, or runs along it.
fn enclave_of(edit rng: random.Rng, host: [Point]) -> Outline {
  origin =
    point(min(host[0].x, min(host[1].x, host[2].x)), min(host[0].y, min(host[1].y, host[2].y)))
  loop {
    step = if rng.chance(0.5) { 30 } else { 10 }
    ring = List.filled_by(3, _ => {
      point(
        origin.x + step * rng.between(0, 60 / step),
        origin.y + step * rng.between(0, 60 / step),
      )
    })

    if is_plainly_simple(ring) and covers(host, ring) and not covers(ring, host) {
      return plain_outline(rng.below(3), ring)
    }
  }
}

// Words each gap that's listed between the named outlines alone. `names` has one for each border.
fn gaps_among(outlines: [Outline], reach: Int, names: [Int?]) -> List<Text> {
  stitched = stitch.stitch(outlines, 0)
  findings = review.review(stitched, reach)
  holes = findings.holes.filter_map(hole => {
    around = hole.borders.filter_map(border => names[border])
    if around.size < hole.borders.size { return none }
    "{around} enclose {hole.twice_area()} at {hole.edges[0].from}"
  })

  holes + findings.wide_gaps.filter_map(gap => {
    Contact { border, corner, neighbor, .. } = gap.widest
    "{try names[border]} {corner} is apart from {try names[neighbor]}, of {gap.corner_count}"
  })
}

test "enclaves change nothing in the gaps that are listed between other districts" (seed: u64) {
  var rng = random.new(seed)
  for _ in 0..20 {
    districts = mosaic(edit rng)
    var outlines = copy districts, names = List.filled_by(districts.size, index => some(index))
    for host in districts.filter(_ => rng.chance(0.5)) {
      for _ in 0..rng.between(1, 2) {
        at = rng.between(0, outlines.size)
        outlines.insert(at, enclave_of(edit rng, host.points()))
        names.insert(at, none)
      }
    }

    if rng.chance(0.3) { lock_some(edit outlines, edit rng) }

    // Both maps have the points that the enclaves added, and nothing more is stitched in either.
    whole = stitch.stitch(outlines, 0).atlas.borders
      .map(border => Outline { ..border.outline.with_sides(border.sides), is_locked: true })
    var rest = List<Outline>()
    for index, outline in whole {
      if names[index] is not none { rest.push(outline) }
    }

    reach = 25 * rng.below(5)
    expect gaps_among(whole, reach, names)
      == gaps_among(rest, reach, names.filter(name => name is not none))
  }
}
