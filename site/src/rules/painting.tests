import ./helpers { desk_of, id_of, set_pattern, swatch }
import ./house { swatches }
import ./sample

test "a verdict names who is in the way, in any of the subject's charts" {
  desk = desk_of("a=Navy b=Gold! c=Red d=Teal", ["a b", "c a d"])
  (a, b, c, d) = (id_of(desk, "a"), id_of(desk, "b"), id_of(desk, "c"), id_of(desk, "d"))
  expect verdict(desk, b, swatch("Sky")) == :locked
  expect verdict(desk, a, swatch("Red")) == :taken(c, ChartId(1))
  expect verdict(desk, a, swatch("Olive")) == :allowed([c, d])
  expect verdict(desk, a, swatch("Plum")) == :allowed([])
}

test "a held color clashes only with neighbors that have the subject's pattern in some chart" {
  var desk = desk_of("a=Navy b=Red c=Teal", ["b a c", "a c"])
  set_pattern(edit desk, 0, "a", :striped)
  expect verdict(desk, id_of(desk, "a"), swatch("Olive")) == :allowed([id_of(desk, "c")])
  expect verdict(desk, id_of(desk, "a"), swatch("Red")) == :taken(id_of(desk, "b"), ChartId(0))
}

test "the desk takes just the colors that a verdict allows" {
  desk = sample.sample_desk()
  for id in desk.subjects.keys() {
    for choice in swatches {
      var painted = copy desk, was_taken = true
      painted.recolor(just(id, choice)) catch _ { was_taken = false }
      expect was_taken == (verdict(desk, id, choice) is :allowed(_))
    }
  }
}
