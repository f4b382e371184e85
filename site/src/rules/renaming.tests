import ./helpers { colors_of, desk_of, disguised, id_of }

test "a name can't be blank, too long or another subject's" {
  var desk = desk_of("a=Red b=Gold", ["a b"])
  a = id_of(desk, "a")
  expect rename(edit desk, a, " ") fails Problem.blank_name
  expect rename(edit desk, a, "é".repeat(41)) fails Problem.long_name
  expect rename(edit desk, a, "B") fails Problem.name_taken
  expect rename(edit desk, a, `"b"`) fails Problem.name_taken
  rename(edit desk, a, "é".repeat(40))
  rename(edit desk, a, " A ")
  expect colors_of(desk) == "A=Red b=Gold"
}

test "a subject or a house color can't be renamed to look like another, or like nothing" {
  var desk = desk_of("a=Red b=Gold", ["a b"])
  (a, b) = (id_of(desk, "a"), id_of(desk, "b"))
  for seed in 0..100 {
    (one, other) = (disguised("Robin's Egg-Blue", seed), disguised("robin's egg-blue", seed + 100))
    rename(edit desk, a, one)
    expect rename(edit desk, b, other) fails Problem.name_taken
    expect rename(edit desk, b, disguised("  ", seed)) fails Problem.blank_name
    expect desk.house.set_name(0, one)
    expect not desk.house.set_name(1, other) and not desk.house.set_name(1, disguised("  ", seed))
  }
}
