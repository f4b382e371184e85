import ./helpers { desk_of, id_of }

test "colors that look alike clash only if their subjects touch" {
  expect on_desk(desk_of("a=Red b=Gold c=Olive", ["a b c"])).is_empty()

  desk = desk_of("a=Red b=Gold c=Olive", ["a b c"], layout: :donut)
  pair = Pair(id_of(desk, "a"), id_of(desk, "c"))
  expect on_desk(desk) == [Clash { pair, visions: [:gray, :deutan] }]
}

test "a pair that touches in two charts is one clash, which shows in both" {
  desk = desk_of("a=Red b=Olive c=Gold", ["a b", "b a c", "a c b"])
  expect on_desk(desk).size == 1
  expect desk.charts.map((_, chart) => in_chart(desk, chart).size) == [1, 1, 0]
}
