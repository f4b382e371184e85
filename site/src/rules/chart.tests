fn chart_of(layout: Layout, ids: [Int]) -> Chart {
  Chart { title: "Test", layout, subjects: ids.map(id => SubjectId(id)) }
}

fn touching(chart: Chart) -> Text {
  chart.touching_pairs().map(pair => "{Int(pair.first)}{Int(pair.second)}").sorted().join(" ")
}

test "the layout and the order say what touches" {
  expect touching(chart_of(:bars, [3, 1, 4, 2])) == "13 14 24"
  expect touching(chart_of(:area, [3, 1, 4, 2])) == "13 14 24"
  expect touching(chart_of(:donut, [3, 1, 4, 2])) == "13 14 23 24"
  expect touching(chart_of(:lines, [3, 1, 4, 2])) == "12 13 14 23 24 34"
  expect touching(chart_of(:map, [3, 1, 4, 2])) == ""
}

test "a small donut doesn't touch itself, or count a pair twice" {
  expect touching(chart_of(:donut, [1])) == ""
  expect touching(chart_of(:donut, [1, 2])) == "12"
}

test "ticking a pair changes only that pair" {
  var chart = chart_of(:bars, [1, 2, 3])
  chart.set_touching(Pair(SubjectId(3), SubjectId(1)), true)
  expect touching(chart) == "12 13 23"
  chart.set_touching(Pair(SubjectId(1), SubjectId(2)), false)
  expect touching(chart) == "13 23"
}

test "a map keeps its borders while another layout is tried" {
  var chart = chart_of(:donut, [1, 2, 3])
  chart.set_layout(:map)
  chart.set_layout(:bars)
  expect touching(chart) == "12 23"
  chart.set_layout(:map)
  expect touching(chart) == "12 13 23"
}

test "a subject takes its borders with it" {
  var chart = chart_of(:lines, [1, 2, 3])
  chart.set_layout(:map)
  chart = chart.with_subjects([SubjectId(1), SubjectId(3)])
  chart.subjects.push(SubjectId(2))
  expect touching(chart) == "13"
}

// The map has 1 beside 2 and 2 beside 3, and a border for 4, which isn't in it.
fn touching_with(ids: [Int]) -> Text {
  var chart = chart_of(:bars, [1, 2, 3])
  chart.set_layout(:map)
  chart.borders.push(Pair(SubjectId(3), SubjectId(4)))
  touching(chart.with_subjects(ids.map(id => SubjectId(id))))
}

test touching_with {
  [1, 5, 3]    => "15 35"
  [1, 6, 5, 3] => "16 36"
  [4, 2, 3]    => "23 24"
  [1, 5, 2, 3] => "12 23"
  [1, 5]       => ""
}

// 1 is dotted and 2 is striped. So is 4, which isn't in the chart.
fn patterns_with(ids: [Int]) -> Text {
  var chart = chart_of(:bars, [1, 2, 3])
  chart.set_pattern(SubjectId(1), :dotted)
  for id in [2, 4] { chart.set_pattern(SubjectId(id), :striped) }
  next = chart.with_subjects(ids.map(id => SubjectId(id)))
  next.patterns.map((id, pattern) => "{Int(id)} {pattern.name}").sorted().join(", ")
}

test patterns_with {
  [3, 2, 1]    => "1 dotted, 2 striped"
  [1, 3]       => "1 dotted"
  [1, 2, 3, 4] => "1 dotted, 2 striped"
  [1, 6, 5, 3] => "1 dotted, 6 striped"
  [1, 2, 4]    => "1 dotted, 2 striped"
  [5, 3]       => ""
}

test "a chart whose pattern is set and removed is as it was" {
  var chart = chart_of(:bars, [1, 2])
  chart.set_pattern(SubjectId(1), :striped)
  chart.set_pattern(SubjectId(1), :plain)
  expect chart == chart_of(:bars, [1, 2])
}
