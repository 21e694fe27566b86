// Sets aside the places that a line of the keep file covers. Each goes to the first such line.
import ./atlas { Atlas }
import ./contacts { Contact }
import ./holes { Hole }
import ./keep { Keep }
import ./review { Overlap }

// `corners` are those that measure wider gaps.
pub data Places {
  corners: List<Contact> = [],
  holes: List<Hole> = [],
  overlaps: List<Overlap> = [],
}

fn covers_corner(atlas: Atlas, line: Keep, contact: Contact) -> Bool {
  line.has_gap_at(contact.border, contact.corner, contact.neighbor)
    and not atlas.borders[contact.neighbor].surrounds(contact.corner)
}

// `around` has the hole's borders.
fn covers_hole(line: Keep, hole: Hole, around: [Size]) -> Bool {
  line.kind is :gap
    and around.all(border => line.borders.has(border))
    and hole.edges.all(edge => line.has_in_box(edge.from))
}

// Returns the places that are left for review, and those that each line keeps.
pub fn set_aside(atlas: Atlas, found: Places) -> (Places, List<Places>) {
  (keeps, lines) = (atlas.keeps, atlas.keeps.lines)
  var left = Places { overlaps: found.overlaps }, kept = List.filled(lines.size, Places {})
  for contact in found.corners {
    match keeps.naming(contact.border).first_where(at => covers_corner(atlas, lines[at], contact)) {
      some(at) => kept[at].corners.push(contact)
      none => left.corners.push(contact)
    }
  }

  for hole in found.holes {
    around = hole.borders(atlas)
    match keeps.naming(around[0]).first_where(at => covers_hole(lines[at], hole, around)) {
      some(at) => kept[at].holes.push(hole)
      none => left.holes.push(hole)
    }
  }

  (left, kept)
}
