import ./helpers { desk_of, pair_of, recoloring_of }

fn allows(desk: Desk, changes: Str) -> Bool { is_safe(desk, recoloring_of(desk, changes)) }

test "a safe recoloring moves no lock, shares no color and adds no clash" {
  desk = desk_of("a=Red! b=Gold c=Navy", ["a b c"])
  expect allows(desk, "b=Teal")
  expect not allows(desk, "a=Teal")
  expect not allows(desk, "c=Red")
  expect not allows(desk, "b=Olive")
}

test "a clash that's already there may stay, but may not spread to another enabled view" {
  var desk = desk_of("a=Teal b=Olive c=Gold", ["a b c"])
  expect allows(desk, "c=Sky")
  expect not allows(desk, "a=Red")
  desk.house.set_enabled(:deutan, false)
  expect allows(desk, "a=Red")
}

test "a clash may not get closer in an enabled view, even by less than one" {
  // In gray print, Red is 5.96 from Olive, and Teal is 5.20.
  var desk = desk_of("a=Red b=Olive", ["a b"])
  expect not allows(desk, "a=Teal") and allows(desk, "a=Gold b=Sand")
  desk.house.set_enabled(:gray, false)
  expect allows(desk, "a=Teal")
}

test "a safe recoloring may still miss any one part of a goal" {
  desk = desk_of("a=Red b=Olive c=Gold d=Gold", ["a b"])
  (a_and_b, c_and_d) = (pair_of(desk, "a", "b"), pair_of(desk, "c", "d"))
  for (goal, hit, miss) in [
    (Goal { clear: [a_and_b] }, "a=Navy", "a=Gold b=Sand"),
    (Goal { apart: [c_and_d] }, "c=Sky", "c=Sky d=Sky"),
    (Goal { neighbors: [pair_of(desk, "b", "c")] }, "c=Navy", "c=Teal"),
    (Goal { wanted: recoloring_of(desk, "c=Red") }, "c=Red", "d=Red"),
  ] {
    expect allows(desk, hit) and reaches(desk, recoloring_of(desk, hit), goal)
    expect allows(desk, miss) and not reaches(desk, recoloring_of(desk, miss), goal)
  }
}

test "a goal of clearing at least some pairs counts those pairs, and no others" {
  desk =
    desk_of("a=Red b=Olive c=Red d=Olive e=Red f=Olive g=Red h=Olive", ["a b", "c d", "e f", "g h"])
  clear = [pair_of(desk, "a", "b"), pair_of(desk, "c", "d"), pair_of(desk, "e", "f")]
  goal = Goal { clear, at_least: 2 }
  expect reaches(desk, recoloring_of(desk, "a=Navy e=Navy"), goal)
  expect reaches(desk, recoloring_of(desk, "a=Navy c=Navy e=Navy"), goal)
  expect not reaches(desk, recoloring_of(desk, "a=Navy g=Navy"), goal)
  expect not reaches(desk, recoloring_of(desk, "a=Navy e=Navy"), Goal { clear })
}
