// Works out the new text of each file that changes, and checks it before anything is saved.
import ./border { Border }
import ./disk/districts { District }
import ./geometry { twice_area }
import ./outline { Outline, Side, ring_of }
import ./outline_file
import ./rings

// A district's file as it's going to be.
pub type Revision { pub readonly district: read District, pub readonly bytes: List<u8> }
  claim not @district.file.outline.is_locked

// Whether a new text reads back as the drawn outline with these sides, with its trust and marks.
// That also tests it for crossings once more, and that it hasn't turned inside out.
fn reads_back(bytes: [u8], drawn: Outline, sides: [Side]) -> Bool {
  claim if result { rings.is_simple(ring_of(sides)) }

  reread = outline_file.parse(bytes) catch _ { return false }
  reread.outline == drawn.with_sides(sides)
    and twice_area(reread.outline.points()).sign() == twice_area(drawn.points()).sign()
}

// It's the district's own text with just this border's coordinates put in, and it was read back.
pub spec fn Revision.is_of(self, district: District, border: Border) -> Bool {
  identical(@district, district)
    and border.outline == district.file.outline
    and @bytes == district.file.source_with(border.sides)
    and reads_back(@bytes, border.outline, border.sides)
}

// Returns the files that change, given each district's stitched border.
pub fn revise(districts: [District], borders: [Border]) -> List<Revision> {
  proved require borders.size == districts.size
  proved require every index, border in borders { border.outline == districts[index].file.outline }
  claim every revision in result {
    any index, border in borders { revision.is_of(districts[index], border) }
  }

  claim every index, district in districts {
    district.file.source_with(borders[index].sides) == district.bytes
      or any revision in result { revision.is_of(district, borders[index]) }
  }

  var revisions = List<Revision>()
  for index, district in districts {
    invariant every earlier in 0..index {
      districts[earlier].file.source_with(borders[earlier].sides) == districts[earlier].bytes
        or any revision in revisions { revision.is_of(districts[earlier], borders[earlier]) }
    }

    sides = borders[index].sides
    bytes = district.file.rewrite(sides)
    if not reads_back(bytes, district.file.outline, sides) {
      panic("a file doesn't hold its stitched outline")
    }

    proof if district.file.outline.is_locked {
      outline_file.unchanged_file_is_kept(district.file, sides)
    }

    if bytes != district.bytes { revisions.push(Revision { district, bytes }) }
  }

  revisions
}
