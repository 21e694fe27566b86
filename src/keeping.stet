// Sets aside the places that a line of the keep file covers. Each goes to the first such line.
import ./atlas { Atlas }
import ./bounds { Bounds }
import ./contacts { Contact }
import ./enclave { lies_within }
import ./geometry { Point }
import ./holes { Hole }
import ./keep { Keep }
import ./overlaps { Overlap }

// `corners` are those that measure wider gaps.
pub data Places {
  corners: List<Contact> = [],
  holes: List<Hole> = [],
  overlaps: List<Overlap> = [],
}

// Whether it's an `inside` line whose first district does lie within its second.
fn is_enclave(atlas: Atlas, line: Keep) -> Bool {
  claim if result { line.kind is :inside }

  line.kind is :inside
    and line.borders.keys()[..] is [inner, outer]
    and lies_within(atlas.borders[inner], atlas.borders[outer])
}

fn covers_corner(atlas: Atlas, line: Keep, contact: Contact) -> Bool {
  line.has_gap_in(contact.border, Bounds.of_point(contact.corner), contact.neighbor)
    and not atlas.borders[contact.neighbor].surrounds(contact.corner)
}

// A place only leaves the review for a line that names its districts, and has it in its box.
spec fn is_boxed_by(line: Keep, point: Point) -> Bool {
  line.box.left <= point.x <= line.box.right and line.box.bottom <= point.y <= line.box.top
}

spec fn may_keep_corner(line: Keep, contact: Contact) -> Bool {
  line.borders.has(contact.border)
    and line.borders.has(contact.neighbor)
    and (line.kind is :inside or is_boxed_by(line, contact.corner))
}

spec fn may_keep_hole(line: Keep, hole: Hole) -> Bool {
  line.kind is :gap
    and (every edge in hole.edges { is_boxed_by(line, edge.from) })
    and every border in hole.borders { line.borders.has(border) }
}

spec fn may_keep_overlap(line: Keep, overlap: Overlap) -> Bool {
  line.kind is :inside and line.borders.has(overlap.border) and line.borders.has(overlap.neighbor)
}

// Returns the position of the first line that keeps a hole.
fn keeper_of_hole(atlas: Atlas, hole: Hole) -> Size? {
  claim if result is some(at) {
    at < atlas.keeps.lines.size and may_keep_hole(atlas.keeps.lines[at], hole)
  }

  atlas.keeps.lines.find_where(line => {
    line.kind is :gap
      and hole.borders.all(border => line.borders.has(border))
      and hole.edges.all(edge => line.has_in_box(edge.from))
  })
}

// Returns the places that are left for review, and those that each line keeps.
pub fn set_aside(atlas: Atlas, found: Places) -> (Places, List<Places>) {
  spec keep_lines = atlas.keeps.lines

  // Keeping hides nothing else.
  claim every contact in found.corners {
    result.0.corners.has(contact) or any line in keep_lines { may_keep_corner(line, contact) }
  }

  claim every hole in found.holes {
    result.0.holes.has(hole) or any line in keep_lines { may_keep_hole(line, hole) }
  }

  claim every overlap in found.overlaps {
    result.0.overlaps.has(overlap) or any line in keep_lines { may_keep_overlap(line, overlap) }
  }

  (keeps, lines) = (atlas.keeps, atlas.keeps.lines)
  are_enclaves = lines.map(line => is_enclave(atlas, line))
  var left = Places {}, kept = List.filled(lines.size, Places {})
  for contact in found.corners {
    keeper = keeps.naming(contact.border).first_where(at => {
      covers_corner(atlas, lines[at], contact)
        or (are_enclaves[at] and lines[at].is_for(contact.border, contact.neighbor))
    })

    if keeper is some(at) { kept[at].corners.push(contact) } else { left.corners.push(contact) }
  }

  for done, hole in found.holes {
    invariant every earlier in found.holes[..done] {
      left.holes.has(earlier) or any line in lines { may_keep_hole(line, earlier) }
    }

    keeper = keeper_of_hole(atlas, hole)
    if keeper is some(at) { kept[at].holes.push(hole) } else { left.holes.push(hole) }
  }

  for done, overlap in found.overlaps {
    invariant every earlier in found.overlaps[..done] {
      left.overlaps.has(earlier) or any line in lines { may_keep_overlap(line, earlier) }
    }

    keeper = keeps.naming(overlap.border)
      .first_where(at => are_enclaves[at] and lines[at].is_for(overlap.border, overlap.neighbor))
    if keeper is some(at) { kept[at].overlaps.push(overlap) } else { left.overlaps.push(overlap) }
  }

  (left, kept)
}

spec fn may_be_mouth(atlas: Atlas, measured: [Contact], corner: Point, far_bank: Size) -> Bool {
  any bank in measured {
    bank.corner == corner
      and bank.neighbor == far_bank
      and any line in atlas.keeps.lines { line.kind is :gap and may_keep_corner(line, bank) }
  }
}

// Returns each shared corner that a `gap` line keeps, with its far bank.
fn find_mouths(atlas: Atlas, measured: [Contact]) -> Set<(Point, Size)> {
  claim every mouth in result { may_be_mouth(atlas, measured, mouth.0, mouth.1) }

  keeps = atlas.keeps
  var mouths = Set<(Point, Size)>()
  for bank in measured {
    if atlas.owners_of(bank.corner).size > 1
        and keeps.naming(bank.border).any(at => covers_corner(atlas, keeps.lines[at], bank)) {
      mouths.add((bank.corner, bank.neighbor))
    }
  }

  mouths
}

// At a river's mouth, a third outline has the very corner that a `gap` line keeps. This leaves out
// its contact with the same far bank. `measured` has the corners of all wider gaps, kept or not.
pub fn without_mouths(atlas: Atlas, contacts: [Contact], measured: [Contact]) -> List<Contact> {
  claim every contact in contacts {
    result.has(contact) or may_be_mouth(atlas, measured, contact.corner, contact.neighbor)
  }

  mouths = find_mouths(atlas, measured)
  contacts.filter(each => not mouths.has((each.corner, each.neighbor)))
}
