// Stitches a map, and tries the rules of NOTES.md on it. The checks are written plainly from those
// rules, and call none of the program's geometry.
import ./border_checks {
  expect_corners_taken_in, expect_kept_gaps_open, expect_sound_outlines, expect_trust_kept,
  expect_wide_gaps_open,
}
import ./review_checks {
  expect_gaps_listed, expect_matching_seams, expect_overlaps_listed, expect_unmatched_points_listed,
}
import ../keep { Keep, Keeps }
import ../outline { Outline }
import ../review { Review }
import ../stitch { Stitched }

pub fn stitch_and_check(
  outlines: [Outline],
  tolerance: Int,
  lines: [Keep] = [],
) -> (Stitched, Review) {
  stitched = stitch.stitch(outlines, tolerance, Keeps(lines))
  findings = review.review(stitched, 5 * tolerance)
  expect_sound_outlines(outlines, tolerance, stitched)
  expect_trust_kept(outlines, stitched)
  expect_wide_gaps_open(tolerance, stitched)
  expect_matching_seams(stitched, findings)
  expect_unmatched_points_listed(stitched, findings)
  expect_gaps_listed(5 * tolerance, stitched, findings)
  if lines.is_empty() {
    expect_corners_taken_in(outlines, tolerance, stitched, findings)
  } else {
    expect_kept_gaps_open(stitched)
  }

  expect_overlaps_listed(stitched, findings)
  (stitched, findings)
}
