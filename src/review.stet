// Looks over the stitched borders, for the stretches that they share and for what's left to mend.
import ./atlas { Atlas, Refused }
import ./contacts { Contact, find_neighbors }
import ./enclave { Nesting }
import ./gaps { WideGap, find_misses, group_gaps, should_close, without_echoes }
import ./geometry { Distance }
import ./holes { Hole, find_unmeasured_holes }
import ./keeping { Places, without_mouths }
import ./overlaps { Overlap, find_overlaps }
import ./stitch { Stitched }
import ./stretches { Stretch, find_stretches }
import ./touches { find_touches, is_unmatched }
import ./verified

// A gap within the tolerance that wasn't closed. If nothing refused, there was no join to try.
pub data Unclosed { contact: Contact, refused: Refused? }

// The places that one line of the keep file takes out of the review.
pub data Kept {
  line_number: Int,
  wide_gaps: List<WideGap>,
  holes: List<Hole>,
  overlaps: List<Overlap>,
}

pub data Review {
  stretches: List<Stretch>,
  unclosed: List<Unclosed>,
  wide_gaps: List<WideGap>,
  holes: List<Hole>,  // those that the gaps above don't measure in full
  overlaps: List<Overlap>,
  kept: List<Kept>,  // one for each line
}

pub fn Review.finding_count(self) -> Int {
  @unclosed.size + @wide_gaps.size + @holes.size + @overlaps.size
}

fn find_refusal(stitched: Stitched, contact: Contact) -> Refused? {
  joins = verified.joins_for(stitched.atlas, contact) + stitched.joins_for(contact)
  joins.filter_map(join => stitched.atlas.refusal(join)).first()
}

// `reach` is how far from each corner to look for a gap.
pub fn review(stitched: Stitched, reach: Distance) -> Review {
  require reach >= stitched.atlas.tolerance
  spec borders = stitched.atlas.borders

  // A stretch that's reported has exactly the same points on both sides.
  claim every stretch in result.stretches { stretch.is_shared_in(borders) }

  // Wherever one border has a point on another, that one has it too, or else it's listed.
  claim every border in 0..borders.size {
    every corner in borders[border].ring() {
      every neighbor in 0..borders.size {
        if is_unmatched(borders[neighbor], corner) {
          any each in result.unclosed { each.contact.is_between(border, corner, neighbor) }
        }
      }
    }
  }

  atlas = stitched.atlas
  neighbors = find_neighbors(atlas, reach)
  touches = find_touches(atlas, neighbors)
  misses = find_misses(atlas, neighbors, reach, touches)
  narrow = misses.filter(miss => should_close(atlas, miss))
  wide = misses.filter(miss => not should_close(atlas, miss))

  overlaps = find_overlaps(atlas, neighbors)
  nesting = Nesting(atlas.borders, overlaps.map(each => (each.border, each.neighbor)))
  along_gaps = without_echoes(atlas, nesting, wide)
  (left, by_line) = keeping.set_aside(atlas, Places {
    corners: along_gaps,
    holes: find_unmeasured_holes(atlas, nesting, touches + narrow + along_gaps),
    overlaps,
  })

  unclosed = (touches + without_mouths(atlas, narrow, along_gaps)).map(contact => Unclosed {
    contact,
    refused: find_refusal(stitched, contact),
  })

  kept = List.filled_by(by_line.size, index => Kept {
    line_number: atlas.keeps.lines[index].line_number,
    wide_gaps: group_gaps(atlas, by_line[index].corners),
    holes: by_line[index].holes,
    overlaps: by_line[index].overlaps,
  })

  Review {
    stretches: find_stretches(atlas),
    unclosed,
    wide_gaps: group_gaps(atlas, without_mouths(atlas, left.corners, along_gaps)),
    holes: left.holes,
    overlaps: left.overlaps,
    kept,
  }
}
