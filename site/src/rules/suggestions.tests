import ./helpers { desk_of, distance_of, fix_for, free_subjects, id_of, pair_of, small_desk }
import ./house { House, Swatch, swatches }
import ./vision { Vision }

test "a subject that has no free color to move to swaps with a bystander" {
  desk =
    desk_of("a=Red b=Olive c=Gold d=Navy! e=Sky! f=Plum! g=Sand! h=Teal!", ["a b d c f e h g", "a"])
  fix = fix_for(desk, clashes.flagged_pairs(desk)[0]) else panic("there's a fix")
  expect fix.recoloring == helpers.recoloring_of(desk, "b=Gold c=Olive")
  expect fix.disturbed == [ChartId(0)] and fix.is_fewest
}

test "when not every clash can go, the others still do" {
  // Only four of the usual colors can all be told apart in gray, and this has five lines.
  desk =
    desk_of("a=Navy b=Plum c=Red d=Olive e=Gold x=Gold y=Sky", ["a b c d e", "x y"], layout: :lines)
  pairs = clashes.flagged_pairs(desk)
  fix = helpers.overall_fix(desk) else panic("there's a fix")
  expect pairs.size == 3 and fix.cleared.size == 2
}

test "a suggestion isn't applied if its subject has been locked since" {
  var desk = desk_of("a=Red! b=Olive", ["a b"])
  fix = fix_for(desk, clashes.flagged_pairs(desk)[0]) else panic("there's a fix")
  desk.set_locked(id_of(desk, "b"), true)
  expect not fix.apply(edit desk)
}

test "the fix for Gas and Solar leaves Coal and Gas no closer in gray print" {
  var desk = desk_of(
    "Coal=Red Gas=Olive Wind=Sky Solar=Teal Nuclear=Navy!",
    ["Coal Gas Wind Solar Nuclear"],
    layout: :lines,
  )
  (coal, gas) = (id_of(desk, "Coal"), id_of(desk, "Gas"))
  before = distance_of(desk, :gray, desk.subjects[coal].swatch, desk.subjects[gas].swatch)
  fix = fix_for(desk, pair_of(desk, "Gas", "Solar")) else panic("there's a fix")
  expect fix.apply(edit desk) and before.to_fixed(1) == "6.0"
  expect distance_of(desk, :gray, desk.subjects[coal].swatch, desk.subjects[gas].swatch) >= before
}

test "a recoloring is the same whatever the patterns, and counts only flagged pairs as cleared" {
  set_time_limit(120s)
  var uncounted = 0
  for seed in 0..100 {
    plain = helpers.drawn_desk(seed)
    desk = helpers.with_patterns(plain, u64(seed))
    flagged = clashes.flagged_pairs(desk)
    for pair in flagged {
      (found, usual) = (fix_for(desk, pair), fix_for(plain, pair))
      expect found?.recoloring == usual?.recoloring
      (some(fix), some(plain_fix)) = (found, usual) else continue
      expect Set.of(fix.cleared) == Set.of(plain_fix.cleared.filter(it => flagged.has(it)))
      uncounted += plain_fix.cleared.size - fix.cleared.size
    }
  }

  expect uncounted > 25
}

type Trial { charts: Int, subjects: Int, clashing: List<Pair> }

// The model judges one coloring straight from the specification. It's none if that breaks a rule.
fn judge(
  desk: Desk,
  coloring: [Swatch],
  alike: [List<List<Vision>>],
  distances: [List<List<F64>>],
) -> Trial? {
  var trial = Trial { charts: 0, subjects: 0, clashing: [] }
  trial.subjects = desk.subjects.count((id, subject) => coloring[Int(id)] != subject.swatch)
  for _, chart in desk.charts {
    if Set.of(chart.subjects.map(id => coloring[Int(id)])).size < chart.subjects.size {
      return none
    }

    if chart.subjects.any(id => coloring[Int(id)] != desk.subjects[id].swatch) { trial.charts += 1 }
    for pair in chart.touching_pairs() {
      before = alike[desk.subjects[pair.first].swatch][desk.subjects[pair.second].swatch]
      after = alike[coloring[Int(pair.first)]][coloring[Int(pair.second)]]
      if after.any(vision => not before.has(vision)) { return none }
      from = distances[desk.subjects[pair.first].swatch][desk.subjects[pair.second].swatch]
      to = distances[coloring[Int(pair.first)]][coloring[Int(pair.second)]]
      if after.any(vision => to[Int(vision)] < from[Int(vision)]) { return none }
      if not after.is_empty() { trial.clashing.push(pair) }
    }
  }

  trial
}

fn every_safe_coloring(desk: Desk) -> List<Trial> {
  alike = swatches.map(first => swatches.map(second => desk.house.confusing_views(first, second)))
  distances = helpers.distances_of(desk)
  var coloring: List<Swatch> = desk.subjects.map((_, subject) => subject.swatch)
  var trials = List<Trial>()
  for code in 0..8.pow(free_subjects) {
    for at in 0..free_subjects { coloring[at] = code / 8.pow(at) % 8 }
    if judge(desk, coloring, alike, distances) is some(trial) { trials.push(trial) }
  }

  trials
}

test "no safe coloring disturbs fewer charts than the suggested one, and none is missed" {
  set_time_limit(120s)
  var fixable = 0, stuck = 0, chains = 0
  for seed in 0..150 {
    desk = small_desk(u64(seed))
    trials = every_safe_coloring(desk)
    pairs = clashes.flagged_pairs(desk)
    for clear in pairs.map(pair => [pair].list()) + [pairs] {
      enough = trials.filter(trial => not clear.any(pair => trial.clashing.has(pair)))
      least = enough.map(trial => (trial.charts, trial.subjects)).min()
      found = find(desk, Goal { clear }).fix
      expect found.map(it => (Int(it.disturbed.size), Int(it.recoloring.size))) == least
      fix = found else {
        stuck += 1
        continue
      }

      expect fix.is_fewest and clear.all(pair => fix.cleared.has(pair))
      fixable += 1
      if clear.size == 1 and fix.recoloring.size > 1 { chains += 1 }
    }
  }

  // The desks have to be varied enough for the comparison to mean something.
  expect fixable > 100 and stuck > 20 and chains > 20
}

test "on busy desks, a far longer search finds no fix that was missed, and no cheaper one" {
  set_time_limit(480s)
  var fixable = 0, stuck = 0
  for seed in 0..30 {
    desk = helpers.busy_desk(seed)
    pairs = clashes.flagged_pairs(desk)
    for clear in pairs.map(pair => [pair].list()) + [pairs] {
      found = find(desk, Goal { clear }).fix
      longer = search.cheapest(Puzzle(desk, Goal { clear }), 200 * max_search_steps)
      expect found.map(it => it.disturbed.size)
        == longer.best.map(it => disturbed_charts(desk, it).size)
      expect longer.is_exhaustive
      if found is none { stuck += 1 } else { fixable += 1 }
    }
  }

  expect fixable > 200 and stuck > 50
}

test "on busy desks, a fix for several clears no fewer than its draft, and no other fix beats it" {
  set_time_limit(480s)
  var cheaper = 0, cut_short = 0
  for seed in 0..60 {
    desk = helpers.busy_desk(seed)
    survey = helpers.survey_of(desk)
    draft = first_draft(desk, survey.fixes.keys()) else panic("there's a draft")
    fix = for_many(desk, survey, () => {}) else panic("a draft is never lost")
    expect fix.cleared.size >= draft.cleared.size
    for rival in survey.fixes.values() + [draft] {
      expect rival.cleared.size < fix.cleared.size or rival.disturbed.size >= fix.disturbed.size
    }

    if fix.disturbed.size < draft.disturbed.size { cheaper += 1 }
    if not fix.is_fewest { cut_short += 1 }
  }

  expect cheaper > 3 and cut_short > 0
}

test "a clash whose own search gave up may still be among those that are cheapest to clear" {
  desk = helpers.markets_desk(2)
  var survey = helpers.survey_of(desk)
  given_up = [pair_of(desk, "Gas", "Wind"), pair_of(desk, "Tin", "Zinc")]
  expect given_up.all(pair => survey.fixes.has(pair))
  survey.fixes.retain((pair, _) => not given_up.has(pair))
  fix = for_many(desk, survey, () => {}) else panic("there's a fix")
  expect fix.cleared.size == 4 and fix.disturbed.size == 2 and fix.is_fewest
}
