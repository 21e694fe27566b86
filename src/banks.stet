// Refuses the edits that would close a kept gap. None that passes gives the gap's two banks a new
// place in common in its box, so any that they have there is one that they were drawn with.
import ./border { Border, Detour, Edit }
import ./bounds { Bounds }
import ./geometry { Point, Segment }
import ./keep { Keep, Keeps }
import ./piece { Piece }

// One border of a kept pair, and what a join would do to it.
type Bank { border: read Border, change: Edit?, detour: Detour? }

fn Bank.new(borders: [Border], edits: [(Size, Edit)], index: Size) -> Bank {
  change = edits.first_where(((border, _)) => border == index).map(((_, each)) => each)
  Bank { border: borders[index], change, detour: change.map(each => borders[index].detour(each)) }
}

fn Bank.moved(self) -> Point? {
  if @change is some(:move(from, _)) { from } else { none }
}

// Returns the edges near an area, as they would be after the join.
fn Bank.edges_after(self, area: Bounds) -> List<Segment> {
  Detour { removed, first, second } = @detour else return @border.edges_near(area)
  @border.edges_near(area).filter(edge => not removed.has(edge)) + [first, second]
}

// Whether the corner that this bank brings to the join's point is in the box, or was drawn there,
// and wasn't drawn on the other bank.
fn Bank.brings_kept_corner(self, point: Point, other: Border, line: Keep) -> Bool {
  corner = @moved() else point
  if not @border.has(corner) { return false }

  drawn = @border.drawn_at(corner) else corner
  (line.has_in_box(corner) or line.has_in_box(drawn)) and not other.was_within(0, drawn)
}

// A corner in the box isn't joined to the other bank, even at a point that's outside the box.
fn joins_kept_corner(near: Bank, far: Bank, point: Point, line: Keep) -> Bool {
  will_share = far.change is not none or far.border.has(point)
  was_shared = near.moved() is some(from) and far.border.has(from)
  will_share
    and not was_shared
    and (near.brings_kept_corner(point, far.border, line)
      or far.brings_kept_corner(point, near.border, line))
}

// What the banks already share in the box may move in both of them. Returns where it would be then.
fn carried_along(near: Bank, far: Bank, detour: Detour, line: Keep) -> List<Segment> {
  point = detour.first.to
  var carried = List<Segment>()
  if near.moved() is some(from) and far.border.has(from) and line.has_in_box(from) {
    carried.push(Segment { from: point, to: point })
  }

  for edge in detour.removed {
    is_shared = far.border.has_edge(edge) or far.border.has_edge(edge.reversed())
    if is_shared and Piece.of(edge, line.box) is some(piece) and piece.has_length() {
      ends = [edge.from, edge.to].filter(end => near.moved() != end)
      carried.append(ends.map(end => Segment { from: end, to: point }))
    }
  }

  carried
}

// Returns the part of a piece that an edge sweeps over as it's pulled out to a point on its right.
// That ground is a triangle, and includes its sides.
fn swept_part(piece: Piece, edge: Segment, point: Point) -> Piece? {
  if edge.direction().cross(edge.from.toward(point)) >= 0 { return none }

  piece
    .left_of(edge.reversed())
    ?.left_of(Segment { ..edge, to: point })
    ?.left_of(Segment { ..edge, from: point })
}

// Returns the parts of a piece that are on ground which a district gains by a detour. When a corner
// moves, one of its edges may give back what the other sweeps over.
fn gained_parts(piece: Piece, detour: Detour) -> List<Piece> {
  (removed, point) = (detour.removed, detour.first.to)
  removed
    .filter_map(edge => swept_part(piece, edge, point))
    .filter(part => not removed.any(edge => swept_part(part, edge.reversed(), point) == part))
}

// Whether the near bank's detour meets the far bank in the box, or passes over it, anywhere new.
fn reaches_far_bank(near: Bank, far: Bank, detour: Detour, line: Keep) -> Bool {
  Detour { removed, first, second } = detour

  // A border that runs straight both before and after stays where it is.
  chord = Segment { from: first.from, to: second.to }
  if chord.passes_through(first.to) and chord.is_within(0, removed[0].to) { return false }

  allowed = removed + carried_along(near, far, detour, line)
  far.edges_after(detour.bounds().common(line.box)).any(edge => {
    piece = Piece.of(edge, line.box) else return false

    // A crossing that was drawn may slide, so long as that covers no more of the far bank.
    was_crossed = far.border.has_edge(edge)
      and removed.any(own => own.crosses(edge) and piece.on(own) is not none)
    met = [first, second].filter(own => not (was_crossed and own.crosses(edge)))
    parts = met.filter_map(own => piece.on(own)) + gained_parts(piece, detour)
    parts.any(part => not allowed.any(place => part.lies_on(place)))
  })
}

// Returns a border whose edit would close a kept gap. `edits` are all those of one join, and each
// border has to have agreed to its own.
pub fn find_closing(borders: [Border], keeps: Keeps, edits: [(Size, Edit)]) -> Size? {
  for (index, change) in edits {
    for at in keeps.naming(index) {
      line = keeps.lines[at]
      if line.kind is not :gap { continue }

      // The padding takes in the place where the corner was drawn.
      detour = borders[index].detour(change)
      area = detour.bounds().padded(borders[index].tolerance)
      if not area.overlaps(line.box) { continue }

      near = Bank(borders, edits, index)
      for other in line.borders {
        if other == index or not borders[other].bounds().overlaps(area) { continue }

        far = Bank(borders, edits, other)
        if joins_kept_corner(near, far, detour.first.to, line) { return index }
        if detour.bounds().overlaps(line.box) and reaches_far_bank(near, far, detour, line) {
          return index
        }
      }
    }
  }

  none
}
