// Words the result of a run. `names` has the name of each border's file.
import ./atlas { Atlas }
import ./border { Border }
import ./contacts { Contact }
import ./gaps { WideGap }
import ./holes { Hole }
import ./overlaps { Overlap }
import ./review { Kept, Review, Unclosed }

fn describe_changes(name: Str, border: Border) -> List<Text> {
  var lines = List<Text>()
  for index, side in border.sides {
    drawn = border.outline.corners[index].at
    if side.start != drawn { lines.push("{name}: move {drawn} to {side.start}") }
    for point in side.added { lines.push("{name}: add {point}") }
  }

  lines
}

fn describe_contact(names: [Text], contact: Contact) -> Text {
  Contact { border, corner, neighbor, .. } = contact
  distance = contact.distance().to_fixed(2)
  "{names[border]} {corner} is {distance} from the border of {names[neighbor]}"
}

fn describe_unclosed(names: [Text], unclosed: Unclosed) -> Text {
  place = describe_contact(names, unclosed.contact)
  refused = unclosed.refused else return "refused: {place}, but no safe edit joins them"
  "refused: {place}, but in {names[refused.border]} {refused.why.reason}"
}

fn describe_gap(names: [Text], gap: WideGap) -> Text {
  extent = if gap.corner_count > 1 { " (the widest of {gap.corner_count} corners)" } else { "" }
  "gap: {describe_contact(names, gap.widest)}{extent}"
}

fn describe_hole(names: [Text], hole: Hole) -> Text {
  around = hole.borders.map(border => names[border]).join(", ")
  area = "{hole.twice_area() / 2}{if hole.twice_area() % 2 == 1 { ".5" } else { "" }}"
  "gap: {around} enclose an area of {area} at {hole.edges[0].from}"
}

fn describe_overlap(names: [Text], overlap: Overlap) -> Text {
  edge = "its edge from {overlap.edge.from} to {overlap.edge.to}"
  "overlap: {names[overlap.border]} overlaps {names[overlap.neighbor]} at {edge}"
}

fn describe_places(
  names: [Text],
  gaps: [WideGap],
  holes: [Hole],
  overlaps: [Overlap],
) -> List<Text> {
  gaps.map(gap => describe_gap(names, gap))
    + holes.map(hole => describe_hole(names, hole))
    + overlaps.map(overlap => describe_overlap(names, overlap))
}

fn describe_kept(names: [Text], kept: Kept) -> List<Text> {
  places = describe_places(names, kept.wide_gaps, kept.holes, kept.overlaps)
  if places.is_empty() { return ["line {kept.line_number}: keeps nothing"] }

  places.map(place => "line {kept.line_number}: {place}")
}

fn section(title: Str, lines: [Text]) -> Text {
  if lines.is_empty() { return "" }

  "{title}\n{lines.map(line => "  {line}\n").join("")}\n"
}

pub fn describe(names: [Text], atlas: Atlas, review: Review, counts_kept: Bool) -> Text {
  var changes = List<Text>()
  for index, border in atlas.borders { changes.append(describe_changes(names[index], border)) }

  stretches = review.stretches.map(stretch => {
    (pair, points) = ("{names[stretch.border]} and {names[stretch.neighbor]}", stretch.points)
    "{pair}: {points.size} points from {points[0]} to {points[points.size - 1]}"
  })

  findings = review.unclosed.map(unclosed => describe_unclosed(names, unclosed))
    + describe_places(names, review.wide_gaps, review.holes, review.overlaps)

  var totals: List<Text> = [
    changes.size.with_noun("change", "changes"),
    stretches.size.with_noun("shared stretch", "shared stretches"),
    findings.size.with_noun("place to review", "places to review"),
  ]

  if counts_kept {
    count = review.kept.sum(each => each.wide_gaps.size + each.holes.size + each.overlaps.size)
    totals.push("{count} kept")
  }

  section("Changes", changes)
    + section("Shared stretches", stretches)
    + section("Kept", review.kept.flat_map(kept => describe_kept(names, kept)))
    + section("For review", findings)
    + "{totals.join(", ")}.\n"
}

pub fn describe_saving(file_count: Int, is_saved: Bool) -> Text {
  if file_count == 0 { return "" }

  files = file_count.with_noun("file", "files")
  if is_saved { "Saved {files}.\n" } else { "Nothing was saved. Add --write to change {files}.\n" }
}
