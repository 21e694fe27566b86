// Sets aside the places that a line of the keep file covers. Each goes to the first such line.
import ./atlas { Atlas }
import ./bounds { Bounds }
import ./contacts { Contact }
import ./enclave { lies_within }
import ./holes { Hole }
import ./keep { Keep }
import ./review { Overlap }

// `corners` are those that measure wider gaps.
pub data Places {
  corners: List<Contact> = [],
  holes: List<Hole> = [],
  overlaps: List<Overlap> = [],
}

// Whether it's an `inside` line whose first district does lie within its second.
fn is_enclave(atlas: Atlas, line: Keep) -> Bool {
  line.kind is :inside
    and line.borders.keys()[..] is [inner, outer]
    and lies_within(atlas.borders[inner], atlas.borders[outer])
}

fn covers_corner(atlas: Atlas, line: Keep, contact: Contact) -> Bool {
  line.has_gap_in(contact.border, Bounds.of_point(contact.corner), contact.neighbor)
    and not atlas.borders[contact.neighbor].surrounds(contact.corner)
}

// `around` has the hole's borders.
fn covers_hole(line: Keep, hole: Hole, around: [Size]) -> Bool {
  line.kind is :gap
    and around.all(border => line.borders.has(border))
    and hole.edges.all(edge => line.has_in_box(edge.from))
}

// Returns the places that are left for review, and those that each line keeps.
pub fn set_aside(atlas: Atlas, found: Places) -> (Places, List<Places>) {
  (keeps, lines) = (atlas.keeps, atlas.keeps.lines)
  are_enclaves = lines.map(line => is_enclave(atlas, line))
  var left = Places {}, kept = List.filled(lines.size, Places {})
  for contact in found.corners {
    keeper = keeps.naming(contact.border).first_where(at => {
      covers_corner(atlas, lines[at], contact)
        or (are_enclaves[at] and lines[at].is_for(contact.border, contact.neighbor))
    })

    if keeper is some(at) { kept[at].corners.push(contact) } else { left.corners.push(contact) }
  }

  for hole in found.holes {
    around = hole.borders(atlas)
    keeper = keeps.naming(around[0]).first_where(at => covers_hole(lines[at], hole, around))
    if keeper is some(at) { kept[at].holes.push(hole) } else { left.holes.push(hole) }
  }

  for overlap in found.overlaps {
    keeper = keeps.naming(overlap.border)
      .first_where(at => are_enclaves[at] and lines[at].is_for(overlap.border, overlap.neighbor))
    if keeper is some(at) { kept[at].overlaps.push(overlap) } else { left.overlaps.push(overlap) }
  }

  (left, kept)
}
