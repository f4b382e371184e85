import ./clashes
import ./suggestions

test "the sample's five clashes can all be cleared by disturbing nine of its twelve charts" {
  // Japan and India take two charts between them, Green two, Wind one, and France and Germany four.
  desk = sample_desk()
  pairs = clashes.on_desk(desk).map(clash => clash.pair)
  fix = suggestions.for_many(desk, pairs) else panic("there's a fix")
  expect (desk.charts.size, pairs.size, fix.cleared.size) == (12, 5, 5)
  expect (fix.disturbed.size, fix.is_fewest) == (9, true)
}
