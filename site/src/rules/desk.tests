import ./helpers { colors_of, desk_of, id_of, recoloring_of }

test "subjects that never meet may share a color" {
  var desk = desk_of("a=Red b=Gold c=Navy", ["a b", "b c"])
  desk.recolor(recoloring_of(desk, "c=Red"))
  expect colors_of(desk) == "a=Red b=Gold c=Red"
}

test "subjects in one chart can't share a color, even if they don't touch" {
  var desk = desk_of("a=Red b=Gold c=Navy", ["a b c"])
  expect desk.recolor(recoloring_of(desk, "c=Red")) fails Refusal.shared_color
}

test "two subjects can swap colors, unless one is locked" {
  var desk = desk_of("a=Red b=Gold", ["a b"])
  desk.recolor(recoloring_of(desk, "a=Gold b=Red"))
  expect colors_of(desk) == "a=Gold b=Red"
  desk.set_locked(id_of(desk, "b"), true)
  expect desk.recolor(recoloring_of(desk, "a=Red b=Gold")) fails Refusal.locked
}

test "a chart can't bring together subjects that share a color, or list one twice" {
  expect desk_of("a=Red b=Red", ["a b"]) fails Refusal.shared_color
  expect desk_of("a=Red", ["a a"]) fails Refusal.shared_color
}

test "a subject goes with its last chart, unless it's locked" {
  var desk = desk_of("a=Red b=Gold! c=Navy", ["a b c", "c"])
  desk.remove_chart(ChartId(0))
  expect colors_of(desk) == "b=Gold c=Navy"
}

test "charts keep their order, and a new one replaces none" {
  var desk = desk_of("a=Red b=Gold c=Navy", ["a", "b", "c"])
  desk.remove_chart(ChartId(0))
  _ = desk.add_chart("d")
  expect desk.charts.map((_, chart) => chart.title) == ["b", "c", "d"]
}

test "a subject can't be given a blank name, or one of 41 characters" {
  name = each("", "\u{a0}", "a".repeat(41))
  var desk = desk_of("a=Red", [])
  expect desk.add_subject(name, 0) fails Refusal.unfit_name
  expect desk.set_name(id_of(desk, "a"), name) fails Refusal.unfit_name
}

test "two subjects can't have one name" {
  expect desk_of("Spain=Red SPAIN=Gold", []) fails Refusal.name_taken
}
