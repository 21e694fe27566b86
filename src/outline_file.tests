import random
import ./helpers { point, ring }
import ./outline { points_of }

const sample = """
  name: Mill Lane #2
  trust: 3  # walked with a GPS

  0 0 verified  # church tower
    +010, 000 # the well
  note: floods in spring
  10\t-10
  """

fn unchanged_sides(file: OutlineFile) -> List<Side> {
  file.outline.corners.map(corner => Side { start: corner.at, added: [] })
}

test "a file gives its trust, its corners and their marks" {
  outline = parse(sample).outline
  expect outline.trust == 3
  expect outline.points() == ring("0 0, 10 0, 10 -10")
  expect outline.corners.map(corner => corner.is_verified) == [true, false, false]
}

test "only the numbers that changed are rewritten, and added points get their own lines" {
  newline = each("\n", "\r\n")
  file = parse(sample.replace("\n", newline))
  var sides = unchanged_sides(file)
  sides[1] = Side { start: point(10, 2), added: ring("11 -3, 11 -6") }
  sides[2].added = ring("5 -5")
  expected = """
    name: Mill Lane #2
    trust: 3  # walked with a GPS

    0 0 verified  # church tower
      +010, 2 # the well
      11, -3
      11, -6
    note: floods in spring
    10\t-10
    5\t-5
    """

  expect file.rewrite(sides) == expected.replace("\n", newline).bytes
}

test "a byte-order mark and a note that isn't UTF-8 are kept" {
  bytes = concat([byte_order_mark, "0 0 # caf", [0xe9], "\n9 0\r\n9 9\ntrust: 1\n\n"])
  file = parse(bytes)
  expect file.rewrite(unchanged_sides(file)) == bytes
}

test "a damaged file is refused, or else written back exactly" (position: u8, new_byte: u8?) {
  var bytes = copy sample.bytes
  index = Int(position) % bytes.size
  if new_byte is some(byte) { bytes[index] = byte } else { bytes.truncate(index) }
  file = parse(bytes) catch _ { return }
  expect file.rewrite(unchanged_sides(file)) == bytes
}

test "a corner that's mistyped is refused" {
  line = each("1", "1 2 3", "1.5 2", "1 2 verifed", "1-2", "- 2", "1 2 the well")
  expect parse("trust: 1\n{line}") fails :line(2, :bad_corner)
}

expect parse("l0 20") fails :line(1, :unknown_line)
expect parse("verified: yes") fails :line(1, :unknown_line)
expect parse("0 1000000001") fails :line(1, :off_grid)
expect parse("-99999999999999999999 0") fails :line(1, :off_grid)
expect parse("trust: high") fails :line(1, :bad_trust)
expect parse("trust: 1\ntrust: 1") fails :line(2, :second_trust)
expect parse("") fails :no_trust
expect parse("trust: 1\n0 0\n1 1") fails :too_few_corners
expect parse("trust: 1\n0 0\n9 0\n9 9\n0 0") fails :repeated_corner(5, 2)
expect parse("trust: 1\n0 0\n9 9\n9 0\n0 9") fails :touches_itself(2, 4)

test "lines that end in a lone CR can't hide corners in a note" {
  expect parse("trust: 1\n0 0\n9 0 # well\r9 9 verified\n0 9\n") fails :line(3, :stray_return)
}

const notes: List<Text> = ["", " # 12 34", "# not verified", " #trust: 9 ", "\t# café, 5 5"]

const remarks: List<Text> = [
  "", "  ", "name: 1 2", "note: 7 7 verified", "# 3 4", " note: trust: 8",
]

fn pick(edit rng: random.Rng, choices: [Text]) -> Text { choices[rng.below(choices.size)] }

fn oddly_spelled(edit rng: random.Rng, number: Int) -> Text {
  sign = if number < 0 { "-" } else { pick(edit rng, ["", "+"]) }
  "{sign}{"0".repeat(rng.below(3))}{number.abs()}"
}

fn corner_line(edit rng: random.Rng, corner: Corner, side: Side) -> (Text, List<Text>) {
  (indent, separator) = (pick(edit rng, ["", "  ", "\t"]), pick(edit rng, [" ", ", ", "\t", ","]))
  (x, y) = (oddly_spelled(edit rng, corner.at.x), oddly_spelled(edit rng, corner.at.y))
  mark = if corner.is_verified { pick(edit rng, [" verified", "\tverified "]) } else { "" }
  rest = mark + pick(edit rng, notes)
  new_x = if side.start.x == corner.at.x { copy x } else { "{side.start.x}" }
  new_y = if side.start.y == corner.at.y { copy y } else { "{side.start.y}" }
  added = side.added.map(at => "{indent}{at.x}{separator}{at.y}")
  ("{indent}{x}{separator}{y}{rest}", ["{indent}{new_x}{separator}{new_y}{rest}"] + added)
}

// Writes an outline in an untidy way, and also as it should be once it has these sides.
fn untidy_file(edit rng: random.Rng, outline: Outline, sides: [Side]) -> (Text, Text) {
  var lines = List.filled_by(sides.size, index => {
    corner_line(edit rng, outline.corners[index], sides[index])
  })

  others = List.filled_by(rng.below(6), _ => pick(edit rng, remarks))
  for line in others + ["trust: {outline.trust}{pick(edit rng, notes)}"] {
    lines.insert(rng.below(lines.size + 1), (line, [line]))
  }

  // Line endings may be mixed. A last line that has none uses the first line's for added points.
  endings = lines.map(_ => pick(edit rng, ["\n", "\r\n"]))
  start = pick(edit rng, ["", "\u{feff}"])
  var before = copy start, after = copy start
  for index, (line, rewritten) in lines {
    is_bare = index == lines.size - 1 and rng.chance(0.5)
    ending = if is_bare { "" } else { copy endings[index] }
    before.add(line + ending)
    after.add(rewritten.join(endings[if is_bare { 0 } else { index }]) + ending)
  }

  (before, after)
}

// A round outline, with some of its corners moved a little and some of its edges split.
fn edited_ring(edit rng: random.Rng) -> (Outline, List<Side>) {
  points = ring("0 99, 50 87, 87 50, 99 0, 87 -50, 50 -87, 0 -99, -50 -87, -87 -50, -99 0, -87 50")
  corners = points.map(at => Corner { at, is_verified: rng.chance(0.3) })
  sides = List.filled_by(points.size, index => {
    (from, to, steps) = (points[index], points[(index + 1) % points.size], rng.between(1, 3))
    shift = if corners[index].is_verified { 0 } else { 1 }
    Side {
      start: point(from.x + rng.between(-shift, shift), from.y + rng.between(-shift, shift)),
      added: List.filled_by(
        steps - 1,
        step => point(
          from.x + (to.x - from.x) * (step + 1) / steps,
          from.y + (to.y - from.y) * (step + 1) / steps,
        ),
      ),
    }
  })

  (Outline { trust: rng.between(-3, 30), corners }, sides)
}

test "however a file is laid out, a rewrite changes its coordinates and nothing else" (seed: u64) {
  var rng = random.new(seed)
  (outline, sides) = edited_ring(edit rng)
  (before, after) = untidy_file(edit rng, outline, sides)
  file = parse(before)
  expect file.outline == outline
  expect file.rewrite(sides).utf8() == after

  reread = parse(after).outline
  expect reread.trust == outline.trust and reread.points() == points_of(sides)
  expect reread.corners.filter(corner => corner.is_verified)
    == outline.corners.filter(corner => corner.is_verified)
}

test "in a file with mixed line endings, a corner's line keeps its own" {
  file = parse("trust: 1\n0 0\r\n9 0\r\n9 9")
  var sides = unchanged_sides(file)
  sides[0].added = ring("4 0")
  sides[2].added = ring("4 4")
  expect file.rewrite(sides).utf8() == "trust: 1\n0 0\r\n4 0\r\n9 0\r\n9 9\n4 4"
}
