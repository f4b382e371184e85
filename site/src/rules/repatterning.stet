// The changes of pattern that the page suggests, for clashes that color can't clear. As with
// recolorings, a search proposes them and a check decides.
import extra/text_order
import ./chart { Chart, ChartId, Pair, Pattern, SubjectId }
import ./clashes
import ./desk { Desk }

pub data Change { chart: ChartId, subject: SubjectId, pattern: Pattern }

// The changes are in the board's order, and then by name.
pub type Repatterning { pub readonly changes: List<Change> }

// The fewest changes that clear these pairs in every chart. It's none if patterns can't do that.
pub fn clearing(desk: Desk, pairs: [Pair]) -> Repatterning? {
  claim if result is some(it) {
    it.outcome(desk) is some(after) and every pair in pairs { not clashes.is_flagged(after, pair) }
  }

  var changes = List<Change>()
  for id in desk.charts.keys() { changes.append(try fewest_in(desk, id, pairs)) }
  found = Repatterning { changes }
  after = try found.outcome(desk)
  if after.charts.all((_, chart) => flagged_among(after, chart, pairs).is_empty()) {
    found
  } else {
    none
  }
}

fn flagged_among(desk: Desk, chart: Chart, pairs: [Pair]) -> List<Pair> {
  claim every pair: Pair {
    result.has(pair) == (pairs.has(pair) and clashes.is_flagged_in(desk, chart, pair))
  }

  chart.pairs_relying_on_color()
    .filter(pair => pairs.has(pair) and clashes.are_lookalikes(desk, pair))
}

// A pattern is for one chart, so each is settled by itself.
fn fewest_in(desk: Desk, id: ChartId, pairs: [Pair]) -> List<Change>? {
  chart = desk.charts[id]
  flagged = flagged_among(desk, chart, pairs)
  if flagged.is_empty() { return some([]) }
  rivals = flagged + clashes.relying_on_pattern(desk, chart)
  subjects = chart.subjects
    .filter(subject => rivals.any(pair => pair.has(subject)))
    .sorted_by(subject => text_order.sort_key(desk.subjects[subject].name))

  places = List.filled_by(subjects.size, at => at)
  present = subjects.map(subject => chart.pattern_of(subject))
  best = try ways_to_differ(subjects, rivals).min_by(way => {
    changed = places.filter(at => way[at] != present[at])
    locked = changed.count(at => desk.subjects[subjects[at]].is_locked)
    (changed.size, locked, changed, way.map(pattern => Int(pattern)))
  })

  places
    .filter(at => best[at] != present[at])
    .map(at => Change { chart: id, subject: subjects[at], pattern: best[at] })
}

// Every way to give these subjects patterns so that no rivals have the same one. Each has a rival
// and there are at most eight, which leaves at most 1,296 ways, so this needs no limit.
fn ways_to_differ(subjects: [SubjectId], rivals: [Pair]) -> List<List<Pattern>> {
  var ways: List<List<Pattern>> = [[]]
  for at, subject in subjects {
    earlier = List.filled_by(at, it => it).filter(it => rivals.has(Pair(subjects[it], subject)))
    ways = ways.flat_map(way => {
      Pattern.all
        .filter(pattern => earlier.all(it => way[it] != pattern))
        .map(pattern => way + [pattern])
    })
  }

  ways
}

spec fn changes_only_patterns(before: Desk, after: Desk) -> Bool {
  identical(after.subjects, before.subjects)
    and after.house == before.house
    and after.charts.keys() == before.charts.keys()
    and every id, now in after.charts {
      before.charts.get(id) is some(was)
        and now.title == was.title
        and now.layout == was.layout
        and now.subjects == was.subjects
        and now.borders == was.borders
    }
}

spec fn raises_no_flag(before: Desk, after: Desk) -> Bool {
  every id, now in after.charts {
    before.charts.get(id) is some(was) and every pair: Pair {
      if clashes.is_flagged_in(after, now, pair) { clashes.is_flagged_in(before, was, pair) }
    }
  }
}

// The desk that this would leave. It's none if a subject has left its chart, or if a pair would be
// flagged where it wasn't.
fn Repatterning.outcome(self, desk: Desk) -> Desk? {
  claim if result is some(after) {
    changes_only_patterns(desk, after) and raises_no_flag(desk, after)
  }

  var after = copy desk
  for change in @changes {
    if not (try desk.charts.get(change.chart)).subjects.has(change.subject) { return none }
    after.arrange_chart(change.chart, it => it.set_pattern(change.subject, change.pattern))
  }

  if after.charts.all((id, now) => patterns_still_differ(desk, desk.charts[id], now)) {
    after
  } else {
    none
  }
}

// Whether the pairs that relied on a pattern still have different ones.
fn patterns_still_differ(desk: Desk, was: Chart, now: Chart) -> Bool {
  now.patterns == was.patterns
    or clashes.relying_on_pattern(desk, was)
      .all(pair => now.pattern_of(pair.first) != now.pattern_of(pair.second))
}

// The desk may have changed since this was suggested. If it's no longer safe, this does nothing and
// returns false.
pub fn Repatterning.apply(self, edit desk: Desk) -> Bool {
  // It changes no color, and creates no clash in any chart.
  claim changes_only_patterns(old desk, desk) and raises_no_flag(old desk, desk)
  claim if @outcome(old desk) is some(after) {
    result and identical(desk, after)
  } else {
    not result and identical(desk, old desk)
  }

  desk = @outcome(desk) else return false
  true
}

// The pairs that clash now, and wouldn't afterward.
pub fn Repatterning.cleared(self, desk: Desk) -> List<Pair> {
  claim every pair: Pair {
    result.has(pair)
      == (clashes.is_flagged(desk, pair)
        and @outcome(desk) is some(after)
        and not clashes.is_flagged(after, pair))
  }

  left = clashes.flagged_pairs(@outcome(desk) else return [])
  clashes.flagged_pairs(desk).filter(pair => not left.has(pair))
}
