import random
import ./chart { Layout }

fn chart_of(layout: Layout, size: Int) -> Chart {
  subjects = List.filled_by(size, at => SubjectId(at * 5 % 8))
  Chart { title: "", layout, subjects, borders: subjects[1..].map(id => Pair(subjects[0], id)) }
}

fn distance_to_outline(shape: Shape, point: Point) -> F64 {
  var least = F64.infinity()
  for at, from in shape.points {
    to = shape.points[(at + 1) % shape.points.size]
    if to == from { continue }
    (dx, dy) = (to.x - from.x, to.y - from.y)
    along =
      (((point.x - from.x) * dx + (point.y - from.y) * dy) / (dx * dx + dy * dy)).clamp(0.0, 1.0)
    least = min(least, (from.x + dx * along - point.x).hypot(from.y + dy * along - point.y))
  }

  least
}

test "every pair that touches is drawn meeting at its flag" {
  chart = chart_of(Layout.all[each(0..5)], each(1..=8))
  for pair in chart.touching_pairs() {
    point = meeting_point(chart, pair)
    for subject in [pair.first, pair.second] {
      expect shapes(chart).any(it => it.subject == subject and distance_to_outline(it, point) < 1.0)
    }
  }
}

test "no flag in a line chart covers another, even if every pair is flagged" (seed: u64) {
  var rng = random.new(seed), ids = List.filled_by(100, at => SubjectId(at))
  rng.shuffle(edit ids)
  for size in 3..=8 {
    chart = Chart { title: "", layout: :lines, subjects: ids[..size] }
    spots = chart.pairs().map(pair => meeting_point(chart, pair))
    for at, one in spots {
      // A flag's outline is 1.5 wide.
      expect spots[..at].all(it => (it.x - one.x).hypot(it.y - one.y) > 2.0 * flag_radius + 1.5)
    }
  }
}

test "every subject is drawn, inside the picture" {
  chart = chart_of(Layout.all[each(0..5)], each(1..=8))
  expect Set.of(shapes(chart).map(shape => shape.subject)) == Set.of(chart.subjects)
  for point in shapes(chart).flat_map(shape => shape.points) {
    expect 0.0 <= point.x <= width and 0.0 <= point.y <= height
  }
}

test "no bridge runs into the disc of a third subject" {
  var chart = chart_of(:lines, each(3..=8))
  (chart.layout, chart.borders) = (:map, chart.pairs())
  for at, subject in chart.subjects {
    for shape in shapes(chart).filter(it => it.subject != subject) {
      expect distance_to_outline(shape, capital(chart, at)) > disc_radius(chart) + 1.0
    }
  }
}

test "a nameplate keeps within its disc, and leaves room above and below for the pattern" {
  chart = chart_of(:map, each(1..=8))
  for at in 0..chart.subjects.size {
    (home, radius) = (capital(chart, at), disc_radius(chart))
    for point in nameplate(chart, at) {
      expect (point.x - home.x).hypot(point.y - home.y) < radius + 0.01
      expect (point.y - home.y).abs() < radius - 4.0
    }
  }
}
