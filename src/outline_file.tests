import ./helpers { point, ring }

const sample = """
  name: Mill Lane #2
  trust: 3  # walked with a GPS

  0 0 verified  # church tower
    +010, 000 # the well
  note: floods in spring
  10\t-10
  """

fn unchanged_sides(file: OutlineFile) -> List<Side> {
  file.outline.corners.map(corner => Side { start: corner.at, added: [] })
}

test "a file gives its trust, its corners and their marks" {
  outline = parse(sample).outline
  expect outline.trust == 3
  expect outline.points() == ring("0 0, 10 0, 10 -10")
  expect outline.corners.map(corner => corner.is_verified) == [true, false, false]
}

test "only the numbers that changed are rewritten, and added points get their own lines" {
  newline = each("\n", "\r\n")
  file = parse(sample.replace("\n", newline))
  var sides = unchanged_sides(file)
  sides[1] = Side { start: point(10, 2), added: ring("11 -3, 11 -6") }
  sides[2].added = ring("5 -5")
  expected = """
    name: Mill Lane #2
    trust: 3  # walked with a GPS

    0 0 verified  # church tower
      +010, 2 # the well
      11, -3
      11, -6
    note: floods in spring
    10\t-10
    5\t-5
    """

  expect file.rewrite(sides) == expected.replace("\n", newline).bytes
}

test "a byte-order mark and a note that isn't UTF-8 are kept" {
  bytes = concat([byte_order_mark, "0 0 # caf", [0xe9], "\n9 0\r\n9 9\ntrust: 1\n\n"])
  file = parse(bytes)
  expect file.rewrite(unchanged_sides(file)) == bytes
}

test "a damaged file is refused, or else written back exactly" (position: u8, new_byte: u8?) {
  var bytes = copy sample.bytes
  index = Int(position) % bytes.size
  if new_byte is some(byte) { bytes[index] = byte } else { bytes.truncate(index) }
  file = parse(bytes) catch _ { return }
  expect file.rewrite(unchanged_sides(file)) == bytes
}

test "a corner that's mistyped is refused" {
  line = each("1", "1 2 3", "1.5 2", "1 2 verifed", "1-2", "- 2", "1 2 the well")
  expect parse("trust: 1\n{line}") fails :line(2, :bad_corner)
}

expect parse("l0 20") fails :line(1, :unknown_line)
expect parse("verified: yes") fails :line(1, :unknown_line)
expect parse("0 1000000001") fails :line(1, :off_grid)
expect parse("-99999999999999999999 0") fails :line(1, :off_grid)
expect parse("trust: high") fails :line(1, :bad_trust)
expect parse("trust: 1\ntrust: 1") fails :line(2, :second_trust)
expect parse("") fails :no_trust
expect parse("trust: 1\n0 0\n1 1") fails :too_few_corners
expect parse("trust: 1\n0 0\n9 0\n9 9\n0 0") fails :repeated_corner(5, 2)
expect parse("trust: 1\n0 0\n9 9\n9 0\n0 9") fails :touches_itself(2, 4)

test "lines that end in a lone CR can't hide corners in a note" {
  expect parse("trust: 1\n0 0\n9 0 # well\r9 9 verified\n0 9\n") fails :line(3, :stray_return)
}
