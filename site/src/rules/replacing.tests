import colors
import ./helpers { desk_of }

test "the question before replacing a desk counts its charts, and any subjects that are in none" {
  expect losses(sample_desk(), :empty) == "12 charts will go. The house colors won’t change."
  expect losses(desk_of("a=Red! b=Gold! c=Navy", ["c"]), :given(sample_desk()))
    == "1 chart will go, and 2 subjects in no chart. The house colors won’t change."
}

test "the question before replacing a desk says what will become of the house settings" {
  var desk = desk_of("a=Red", ["a"])
  if each(false, true) { desk.house.least_gap = 20 } else { desk.house.set_enabled(:gray, false) }
  expect losses(desk, :given(sample_desk()))
    == "1 chart will go. The house colors won’t change, but the strictness or the ticked views will."

  _ = desk.house.set_color(0, colors.rgb(0, 0, 0))
  expect losses(desk, :given(sample_desk())) == "1 chart will go. The house colors will change."
  expect losses(desk, :empty) == "1 chart will go. The house colors won’t change."
}
