import random
import ./chart { Chart, Pair }
import ./helpers { colors_of, desk_of, drawn_desk, id_of, pair_of, with_patterns }

test "a locked subject can be merged into another, and its lock isn't passed on" {
  var desk = desk_of("a=Teal! b=Red c=Navy d=Gold", ["a b", "c"])
  expect merge_by_name(edit desk, "a", "c") == "a was merged into c. “a b” changed."
  expect colors_of(desk) == "b=Red c=Navy d=Gold"
  expect not desk.subjects[id_of(desk, "c")].is_locked
}

test "merging a subject that's in no chart changes none" {
  var desk = desk_of("a=Teal! c=Navy", ["c"])
  expect merge_by_name(edit desk, "a", "c") == "a was merged into c. No chart changed."
  expect colors_of(desk) == "c=Navy"
}

test "the charts that a merge changed are named in the board's order, and not by id or title" {
  var desk = desk_of("a=Teal b=Red c=Navy", ["b", "b a", "c", "a b"])
  desk.remove_chart(ChartId(0))
  desk.remove_chart(ChartId(2))
  last = desk.add_chart("")
  desk.put_chart(last, Chart { title: "", subjects: [id_of(desk, "a")] })
  expect last == ChartId(2)
  _ = desk.add_subject("d", 0)
  expect merge_by_name(edit desk, "a", "d")
    == "a was merged into d. “b a”, “a b” and “Untitled chart” changed."
}

test "two subjects that have the same color can be merged" {
  var desk = desk_of("a=Navy b=Red c=Navy", ["a b", "c b"])
  _ = merge_by_name(edit desk, "a", "c")
  expect desk.charts[ChartId(0)].subjects == desk.charts[ChartId(1)].subjects
}

test "a color that's taken in the last chart stops the merge in the first too" {
  var desk = desk_of("a=Teal b=Red c=Navy d=Navy", ["a b", "c", "a b d"])
  before = copy desk
  expect merge_by_name(edit desk, "a", "c") fails Refusal.blocked
  expect desk == before
}

test "a tick or a pattern that a file lists for the heir, where it wasn't, doesn't come to life" {
  var desk = desk_of("a=Teal b=Red c=Navy", ["a b", "c"], layout: :map)
  (heir, stray) = (id_of(desk, "c"), pair_of(desk, "b", "c"))
  desk.arrange_chart(ChartId(0), chart => {
    chart.borders.push(stray)
    chart.set_pattern(heir, :dotted)
  })

  _ = merge_by_name(edit desk, "a", "c")
  expect desk.charts[ChartId(0)].touching_pairs().is_empty()
  expect desk.charts[ChartId(0)].patterns.is_empty()
}

// The model is written from the ticket. It's a chart with one id written in place of another.
fn rewritten(chart: Chart, merged: SubjectId, heir: SubjectId) -> Chart {
  var ids = Map.of(chart.subjects, id => (id, id))
  ids[merged] = heir
  Chart {
    ..chart,
    subjects: chart.subjects.map(id => ids[id]),
    borders: chart.borders.map(pair => Pair(ids[pair.first], ids[pair.second])),
    patterns: Map.of(chart.patterns.keys(), id => (ids[id], chart.patterns[id])),
  }
}

test "a merge rewrites every chart, or none if that would put a color in one twice" {
  set_time_limit(120s)
  var made = 0, refused = 0
  for seed in 0..60 {
    before = with_patterns(drawn_desk(seed, subjects: 30), u64(seed))
    var rng = random.new(u64(seed)), ids = before.subjects.keys()
    for _ in 0..20 {
      rng.shuffle(edit ids)
      (merged, heir) = (ids[0], ids[1])
      wanted = before.charts.values().map(chart => rewritten(chart, merged, heir))
      is_possible = wanted.all(chart => {
        Set.of(chart.subjects.map(id => before.subjects[id].swatch)).size == chart.subjects.size
      })

      var desk = copy before
      changed = merge(edit desk, merged, heir) catch _ {
        expect not is_possible and desk == before
        refused += 1
        continue
      }

      expect is_possible and desk.charts.values() == wanted
      expect changed == before.charts.keys().filter(id => desk.charts[id] != before.charts[id])
      expect desk.subjects.size == 29 and not desk.subjects.has(merged)
      expect desk.subjects.all((id, subject) => subject == before.subjects[id])
      if changed.size > 1 { made += 1 }
    }
  }

  // The desks have to be varied enough for the comparison to mean something.
  expect made > 100 and refused > 100
}
