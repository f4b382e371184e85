import ./chart { ChartId }
import ./helpers { desk_of, drawn_desk, id_of, pair_of, set_pattern, with_patterns }

test "colors that look alike clash only if their subjects touch" {
  expect on_desk(desk_of("a=Red b=Gold c=Olive", ["a b c"])).is_empty()

  desk = desk_of("a=Red b=Gold c=Olive", ["a b c"], layout: :donut)
  pair = Pair(id_of(desk, "a"), id_of(desk, "c"))
  expect on_desk(desk) == [Clash { pair, visions: [:gray, :deutan] }]
}

test "a pair that touches in two charts is one clash, which shows in both" {
  desk = desk_of("a=Red b=Olive c=Gold", ["a b", "b a c", "a c b"])
  expect on_desk(desk).size == 1
  expect desk.charts.map((_, chart) => in_chart(desk, chart).size) == [1, 1, 0]
}

test "a pattern clears a pair in its own chart, and the desk counts the pair while any flags it" {
  var desk = desk_of("a=Red b=Olive", ["a b", "b a"])
  set_pattern(edit desk, 0, "a", :dotted)
  expect desk.charts.map((_, chart) => in_chart(desk, chart).size) == [0, 1]
  expect desk.charts.map((_, it) => relying_on_pattern(desk, it)) == [[pair_of(desk, "a", "b")], []]
  expect on_desk(desk).size == 1
  set_pattern(edit desk, 1, "b", :striped)
  expect on_desk(desk).is_empty()
  set_pattern(edit desk, 0, "b", :dotted)
  expect on_desk(desk).size == 1
}

fn needless(desk: Desk) -> List<Text> {
  chart = desk.charts[ChartId(0)]
  chart.subjects
    .filter(id => has_needless_pattern(desk, chart, id))
    .map(id => desk.subjects[id].name)
}

test "a pattern is needed only beside a plain lookalike" {
  // Olive looks like Red and Teal.
  var desk = desk_of("a=Red b=Olive c=Teal d=Navy", ["a b c d"])
  for name in ["b", "d"] { set_pattern(edit desk, 0, name, :striped) }
  expect needless(desk) == ["d"]

  // Making b plain would clear one pair, but flag another.
  set_pattern(edit desk, 0, "a", :striped)
  expect needless(desk) == ["a", "d"]
  set_pattern(edit desk, 0, "c", :dotted)
  expect needless(desk) == ["a", "b", "c", "d"]
}

test "a pattern is needless just if removing it raises no new flag" (seed: u8) {
  desk = with_patterns(drawn_desk(seed), seed)
  for _, chart in desk.charts {
    for id in chart.patterns.keys() {
      var without = copy chart
      without.set_pattern(id, :plain)
      expect has_needless_pattern(desk, chart, id)
        == in_chart(desk, without).all(clash => in_chart(desk, chart).has(clash))
    }
  }
}
