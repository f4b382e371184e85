import ./clashes
import ./helpers

test "the sample's five clashes can all be cleared by disturbing nine of its twelve charts" {
  // The countries take six charts between them, the parties two, and Wind one.
  desk = sample_desk()
  pairs = clashes.flagged_pairs(desk)
  fix = helpers.overall_fix(desk) else panic("there's a fix")
  expect (desk.charts.size, pairs.size, fix.cleared.size) == (12, 5, 5)
  expect (fix.disturbed.size, fix.is_fewest) == (9, true)
}
