// Reads an outline's file, and writes it back with only its coordinates changed. The file is kept
// as bytes, so names and notes may be in any encoding that extends ASCII.
import ./geometry { Coordinate, Point, max_coordinate }
import ./outline { Corner, Outline, Side }
import ./rings { Fault }

pub const byte_order_mark: [u8] = [0xef, 0xbb, 0xbf]
const blanks = ascii_set(" \t")
const separators = ascii_set(" \t,")
const number_bytes = ascii_set("+-0123456789")

// A corner's line, cut around its numbers. `rest` holds its mark and its note.
type CornerText { indent: List<u8>, x: List<u8>, separator: List<u8>, y: List<u8>, rest: List<u8> }

// `following` is all that lies between this line's text and the next corner's line.
type CornerEntry { text: CornerText, following: List<u8>, line_number: Int }

// There's an entry for each of the outline's corners, and `head` is all that comes before them.
pub type OutlineFile {
  pub readonly outline: Outline,
  head: List<u8>,
  entries: List<CornerEntry>,
  newline: Text,
}
  claim rings.is_simple(@outline.ring())
  claim @entries.size == @outline.corners.size
  claim every index, entry in @entries { entry.text.spells(@outline.corners[index].at) }
  claim @newline == "\n" or @newline == "\r\n"

// `x` and `y` are the point's two numbers, and there are only blanks and commas before each.
spec fn CornerText.spells(self, point: Point) -> Bool {
  parsed_int(@x) == point.x
    and parsed_int(@y) == point.y
    and @indent.all(byte => byte is ' ' | '\t')
    and @separator.all(byte => byte is ' ' | '\t' | ',')
}

spec fn CornerText.with_numbers(self, x: [u8], y: [u8]) -> [u8] {
  @indent + x + @separator + y + @rest
}

spec fn source_of(entries: [CornerEntry]) -> [u8] {
  entries.flat_map(entry => entry.text.with_numbers(entry.text.x, entry.text.y) + entry.following)
}

// The bytes that the file was read from.
pub spec fn OutlineFile.source(self) -> [u8] { @head + source_of(@entries) }

// Those same bytes, with a new number for each coordinate that changed and a line for each new
// point.
pub spec fn OutlineFile.source_with(self, sides: [Side]) -> [u8] {
  require sides.size == @entries.size

  @head + range_list(0, sides.size).flat_map(index => @entry_with(sides, index))
}

spec fn OutlineFile.entry_with(self, sides: [Side], index: Int) -> [u8] {
  if index < 0 or index >= sides.size or index >= @entries.size { return [] }

  (entry, drawn, side) = (@entries[index], @outline.corners[index].at, sides[index])
  x = if side.start.x == drawn.x { entry.text.x } else { signed_decimal(side.start.x) }
  y = if side.start.y == drawn.y { entry.text.y } else { signed_decimal(side.start.y) }
  entry.text.with_numbers(x, y) + entry.lines_for(side.added, @newline) + entry.following
}

spec fn CornerEntry.lines_for(self, points: [Point], usual: Str) -> [u8] {
  points.flat_map(
    point => @newline(usual).bytes
      + @text.indent
      + signed_decimal(point.x)
      + @text.separator
      + signed_decimal(point.y)
  )
}

pub table LineProblem | message: Str {
  unknown_line        | "expected a corner such as `120 45`, or `trust:`, `name:`, `note:` or `#`"
  bad_corner          | "a corner is two whole numbers, then perhaps `verified`, then perhaps a `# note`"
  off_grid            | "a coordinate has to be between -1000000000 and 1000000000"
  bad_trust           | "the trust has to be a whole number"
  second_trust        | "the trust has already been given"
  stray_return        | "a line has to end with LF or CR LF, and not with CR alone"
}

expect LineProblem.off_grid.message.ends_with("-{max_coordinate} and {max_coordinate}")

// The numbers are those of lines.
pub type Invalid =
  | line(Int, LineProblem)
  | no_trust
  | too_few_corners
  | repeated_corner(Int, Int)
  | touches_itself(Int, Int)

pub Invalid is Shown {
  fn text(self) -> Text {
    match self {
      :line(number, problem) => "line {number}: {problem.message}"
      :no_trust => "it needs a line such as `trust: 1`"
      :too_few_corners => "an outline needs at least three corners"
      :repeated_corner(first, second) =>
        "lines {first} and {second} have the same corner (an outline closes by itself)"
      :touches_itself(first, second) =>
        "the edges that start on lines {first} and {second} cross or touch"
    }
  }
}

type ParsedLine = corner(Corner, CornerText) | trust(Int) | remark

fn without_note(text: [u8]) -> [u8] { text.cut('#').0.trim() }

fn parse_coordinate(text: [u8]) -> Coordinate {
  claim if succeeds { parsed_int(text) == result }

  digits = text[if text.starts_with("-") or text.starts_with("+") { 1 } else { 0 }..]
  if digits.is_empty() or not digits.all(byte => byte.is_digit()) { fail LineProblem.bad_corner }

  number = text.to_int() else fail LineProblem.off_grid
  Coordinate.of(number) else fail LineProblem.off_grid
}

fn parse_corner(line: [u8]) -> ParsedLine {
  x_start = line.skip(0, blanks)
  x_end = line.skip(x_start, number_bytes)
  y_start = line.skip(x_end, separators)
  y_end = line.skip(y_start, number_bytes)
  text = CornerText {
    indent: line[..x_start],
    x: line[x_start..x_end],
    separator: line[x_end..y_start],
    y: line[y_start..y_end],
    rest: line[y_end..],
  }

  mark = without_note(text.rest)
  is_verified = mark == "verified".bytes
  if not is_verified and not mark.is_empty() { fail LineProblem.bad_corner }

  at = Point { x: parse_coordinate(text.x), y: parse_coordinate(text.y) }
  :corner(Corner { at, is_verified }, text)
}

// Any other line is refused, so that a slip of the hand can't hide a corner or its mark.
fn parse_line(line: [u8]) -> ParsedLine {
  claim if succeeds and result is :corner(corner, text) {
    text.spells(corner.at) and text.with_numbers(text.x, text.y) == line
  }

  if line.trim_end().has('\r') { fail LineProblem.stray_return }

  content = without_note(line)
  if content.is_empty() or content.starts_with("name:") or content.starts_with("note:") {
    return :remark
  }

  if content.strip_prefix("trust:") is some(value) {
    return :trust(value.trim().to_int() else fail LineProblem.bad_trust)
  }

  if not number_bytes.has(content[0]) { fail LineProblem.unknown_line }
  parse_corner(line)
}

fn describe_fault(fault: Fault, entries: [CornerEntry]) -> Invalid {
  match fault {
    :too_few_points => :too_few_corners
    :repeated_point(index) =>
      :repeated_corner(entries[index].line_number, entries[(index + 1) % entries.size].line_number)
    :edges_meet(first, second) =>
      :touches_itself(entries[first].line_number, entries[second].line_number)
  }
}

pub fn parse(bytes: [u8]) -> OutlineFile {
  claim if succeeds { result.source() == bytes }

  var at = if bytes.starts_with(byte_order_mark) { byte_order_mark.size } else { 0 }
  var head = copy bytes[..at], entries = List<CornerEntry>(), corners = List<Corner>()
  var trust: Int? = none
  var line_number = 0
  while at < bytes.size {
    invariant at <= bytes.size and head + source_of(entries) == bytes[..at]
    invariant entries.size == corners.size
    invariant every index, entry in entries { entry.text.spells(corners[index].at) }

    line_number += 1
    (before_newline, after) = bytes[at..].cut('\n')
    line = before_newline.strip_suffix("\r") else before_newline
    whole = bytes[at..bytes.size - (after?.size else 0)]
    at += whole.size

    parsed = parse_line(line) catch problem { fail Invalid.line(line_number, problem) }
    match parsed {
      :corner(corner, text) => {
        corners.push(corner)
        entries.push(CornerEntry { text, following: whole[line.size..], line_number })
        continue
      }
      :trust(_) if trust is not none => fail Invalid.line(line_number, :second_trust)
      :trust(value) => trust = value
      :remark => {}
    }

    if edit entries.last() is some(entry) {
      entry.following.extend(whole)
    } else {
      head.extend(whole)
    }
  }

  outline = Outline { trust: trust else fail Invalid.no_trust, corners }
  if rings.find_fault(outline.points()) is some(fault) { fail describe_fault(fault, entries) }

  newline = if bytes.cut('\n').0.ends_with("\r") { "\r\n" } else { "\n" }
  OutlineFile { outline, head, entries, newline }
}

pub fn OutlineFile.lock(edit self) { @outline.is_locked = true }

// A number that hasn't changed keeps its spelling.
fn spell(now: Int, drawn: Int, drawn_text: [u8]) -> List<u8> {
  if now == drawn { copy drawn_text } else { "{now}".into_bytes() }
}

// Returns the line's own ending, or the file's usual one if it's the last line and has none.
fn CornerEntry.newline(self, usual: Str) -> Str {
  claim result == usual or result == "\n" or result == "\r\n"

  if @following.starts_with("\r\n") { return "\r\n" }
  if @following.starts_with("\n") { "\n" } else { usual }
}

// Each added point gets a line of its own, straight after its side's corner and laid out like it.
pub fn OutlineFile.rewrite(self, sides: [Side]) -> List<u8> {
  require sides.size == @entries.size
  claim result == @source_with(sides)

  var bytes = copy @head
  for index, entry in @entries {
    invariant bytes == @head + range_list(0, index).flat_map(done => @entry_with(sides, done))

    CornerText { indent, x, separator, y, rest } = entry.text
    (drawn, now) = (@outline.corners[index].at, sides[index].start)
    bytes.extend(concat([
      indent,
      spell(now.x, drawn.x, x),
      separator,
      spell(now.y, drawn.y, y),
      rest,
    ]))
    spec corner_written = bytes
    for done, point in sides[index].added {
      invariant bytes == corner_written + entry.lines_for(sides[index].added[..done], @newline)

      bytes.extend(concat([entry.newline(@newline), indent, "{point.x}", separator, "{point.y}"]))
    }

    bytes.extend(entry.following)
  }

  bytes
}

// A file whose outline hasn't changed is written back byte for byte.
pub proof fn unchanged_file_is_kept(file: OutlineFile, sides: [Side]) {
  require sides.size == file.outline.corners.size
  require every index, side in sides {
    side.start == file.outline.corners[index].at and side.added.size == 0
  }

  claim file.source_with(sides) == file.source()

  flat_map_same(
    range_list(0, sides.size),
    index => file.entry_with(sides, index),
    file.entries,
    entry => entry.text.with_numbers(entry.text.x, entry.text.y) + entry.following,
  )
}
