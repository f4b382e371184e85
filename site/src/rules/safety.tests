import ./helpers { desk_of, recoloring_of }

fn allows(desk: Desk, changes: Str) -> Bool { is_safe(desk, recoloring_of(desk, changes)) }

test "a safe recoloring moves no lock, shares no color and adds no clash" {
  desk = desk_of("a=Red! b=Gold c=Navy", ["a b c"])
  expect allows(desk, "b=Teal")
  expect not allows(desk, "a=Teal")
  expect not allows(desk, "c=Red")
  expect not allows(desk, "b=Olive")
}

test "a clash that's already there may stay, but may not spread to another enabled view" {
  var desk = desk_of("a=Teal b=Olive c=Gold", ["a b c"])
  expect allows(desk, "c=Sky")
  expect not allows(desk, "a=Red")
  desk.house.set_enabled(:deutan, false)
  expect allows(desk, "a=Red")
}
