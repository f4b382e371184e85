// Compares suggestions with a plain search, on desks that are too large to try every coloring of.
import ./chart { Pair, SubjectId }
import ./clashes
import ./desk { Desk, Recoloring }
import ./helpers {
  busy_desk, distances_of, drawn_desk, fix_for, hard_desk, overall_fix, with_patterns,
}
import ./house { Swatch, swatches }
import ./painting
import ./puzzle { Goal, Puzzle }
import ./sample { sample_desk }
import ./search { Search }
import ./suggestions { Suggestion }
import ./vision { Vision }

// The model is written from the rules in README.md, and shares only the measurement of colors with
// the code. It knows subjects by their numbers.
type Model {
  was: List<Swatch>,
  is_locked: List<Bool>,
  charts: List<List<Int>>,
  // For each two subjects.
  meet: List<List<Bool>>,
  touch: List<List<Bool>>,
  // For each two swatches, the enabled views in which they look alike.
  alike: List<List<List<Vision>>>,
  distances: List<List<List<F64>>>,
}

// The charts that are disturbed, and then the subjects that move.
type Cost = (Int, Int)

const any_cost: Cost = (Int.max_value(), 0)

fn model_of(desk: Desk) -> Model {
  (count, house) = (desk.subjects.size, desk.house)
  var meet = List.filled(count, List.filled(count, false))
  var touch = copy meet
  for _, chart in desk.charts {
    for here, one in chart.subjects {
      for there, other in chart.subjects {
        apart = (here - there).abs()
        if apart == 0 { continue }
        meet[Int(one)][Int(other)] = true
        touches = match chart.layout {
          :bars | :area => apart == 1
          :donut => apart == 1 or apart == chart.subjects.size - 1
          :lines => true
          :map => chart.borders.has(Pair(one, other))
        }

        if touches { touch[Int(one)][Int(other)] = true }
      }
    }
  }

  Model {
    was: desk.subjects.map((_, it) => it.swatch),
    is_locked: desk.subjects.map((_, it) => it.is_locked),
    charts: desk.charts.map((_, chart) => chart.subjects.map(id => Int(id))),
    meet,
    touch,
    alike: swatches.map(one => swatches.map(other => {
      house.visions.filter(vision => house.gap(vision, one, other) < house.least_gap)
    })),
    distances: distances_of(desk),
  }
}

// Whether one subject may have a color, beside those that have been given theirs.
fn Model.allows(self, goal: Goal, given: [Swatch?], one: Int, swatch: Swatch) -> Bool {
  if @is_locked[one] and swatch != @was[one] { return false }
  if goal.wanted.get(SubjectId(one)) is some(wanted) and swatch != wanted { return false }
  for other, chosen in given {
    theirs = chosen else continue
    if @meet[one][other] and swatch == theirs { return false }
    if not @touch[one][other] { continue }
    for vision in @alike[swatch][theirs] {
      if not @alike[@was[one]][@was[other]].has(vision) { return false }
      before = @distances[@was[one]][@was[other]][Int(vision)]
      if @distances[swatch][theirs][Int(vision)] < before { return false }
      if goal.clear.has(Pair(SubjectId(one), SubjectId(other))) { return false }
    }
  }

  true
}

fn Model.cost(self, given: [Swatch?]) -> Cost {
  moved = List.filled_by(given.size, at => given[at] is some(swatch) and swatch != @was[at])
  (@charts.count(row => row.any(at => moved[at])), moved.count(it => it))
}

// Whether the other subjects can be given colors too, for less than `limit` in all. The one with
// the fewest colors left goes next, which only saves time.
fn Model.can_finish(self, goal: Goal, edit given: List<Swatch?>, limit: Cost) -> Bool {
  if @cost(given) >= limit { return false }
  open = List.filled_by(given.size, at => at).filter(at => given[at] is none)
  next = open.min_by(at => {
    (@allows(goal, given, at, @was[at]), swatches.count(it => @allows(goal, given, at, it)))
  }) else return true

  for swatch in swatches.filter(it => @allows(goal, given, next, it)) {
    given[next] = swatch
    if @can_finish(goal, edit given, limit) { return true }
  }

  given[next] = none
  false
}

fn Model.can_reach(self, goal: Goal, limit: Cost = any_cost) -> Bool {
  var given: List<Swatch?> = List.filled(@was.size, none)
  @can_finish(goal, edit given, limit)
}

// Whether any `count` of the `others` can be cleared along with `chosen`, for less than `limit`.
fn Model.can_clear(self, chosen: [Pair], others: [Pair], count: Int, limit: Cost) -> Bool {
  if others.size < count or not @can_reach(Goal { clear: chosen }, limit: limit) { return false }
  count == 0
    or @can_clear(chosen + [others[0]], others[1..], count - 1, limit)
    or @can_clear(chosen, others[1..], count, limit)
}

fn Model.clears(self, pair: Pair, recoloring: Recoloring) -> Bool {
  after = [pair.first, pair.second].map(id => recoloring.get(id) else @was[Int(id)])
  @alike[after[0]][after[1]].is_empty()
}

// Expects a recoloring to keep the rules and reach the goal, and gives what it costs.
fn Model.judge(self, goal: Goal, recoloring: Recoloring) -> Cost {
  var given: List<Swatch?> = List.filled(@was.size, none)
  for at, was in @was {
    swatch = recoloring.get(SubjectId(at)) else was
    expect @allows(goal, given, at, swatch)
    given[at] = swatch
  }

  @cost(given)
}

// There's a suggestion if the goal can be reached, and nothing reaches it for less.
fn Model.expect_fewest(self, goal: Goal, found: Suggestion?) {
  fix = found else {
    expect not @can_reach(goal)
    return
  }

  cost = @judge(goal, fix.recoloring)
  expect cost == (fix.disturbed.size, fix.recoloring.size) and fix.is_fewest
  expect not @can_reach(goal, limit: cost)

  // A model that could find nothing would pass the line above.
  expect @can_reach(goal, limit: (cost.0, cost.1 + 1))
}

test "the fix for one clash disturbs the fewest charts, and none is missed" {
  set_time_limit(240s)
  var fixed = 0, stuck = 0, long_chains = 0
  for seed in 0..300 {
    desk = drawn_desk(seed)
    model = model_of(desk)
    for pair in clashes.flagged_pairs(desk) {
      found = fix_for(desk, pair)
      model.expect_fewest(Goal { clear: [pair] }, found)
      if found is none { stuck += 1 } else { fixed += 1 }
      if found is some(fix) and fix.recoloring.size > 2 { long_chains += 1 }
    }
  }

  // The desks have to be varied enough for the comparison to mean something.
  expect fixed > 1000 and stuck > 1000 and long_chains > 100
}

test "on a busy desk, a fix that moves four subjects is found" {
  set_time_limit(240s)
  desk = busy_desk(7)
  pair = clashes.flagged_pairs(desk)[5]
  expect model_of(desk).can_reach(Goal { clear: [pair] }, limit: (4, 5))
  expect fix_for(desk, pair).map(it => Int(it.disturbed.size)) == 4
}

test "the way to free a wanted color disturbs the fewest charts, and none is missed" {
  set_time_limit(240s)
  var freed = 0, stuck = 0
  for seed in 300..600 {
    desk = drawn_desk(seed)
    model = model_of(desk)
    for swatch in swatches {
      id = SubjectId((seed + swatch) % desk.subjects.size)
      goal = Goal { wanted: painting.just(id, swatch) }
      found = suggestions.find(desk, goal).fix
      model.expect_fewest(goal, found)
      if painting.verdict(desk, id, swatch) is not :taken(_, _) { continue }
      if found is none { stuck += 1 } else { freed += 1 }
    }
  }

  expect freed > 300 and stuck > 300
}

test "one fix clears every clash if any can, and else is the cheapest for those that it clears" {
  set_time_limit(240s)
  var complete = 0, partial = 0
  for seed in 600..900 {
    desk = drawn_desk(seed)
    model = model_of(desk)
    pairs = clashes.flagged_pairs(desk).filter(pair => model.can_reach(Goal { clear: [pair] }))
    if pairs.size < 2 { continue }
    fix = overall_fix(desk) else panic("each of them has a fix")
    expect pairs.all(pair => fix.cleared.has(pair)) == model.can_reach(Goal { clear: pairs })
    model.expect_fewest(Goal { clear: fix.cleared }, fix)
    if fix.cleared.size == pairs.size { complete += 1 } else { partial += 1 }
  }

  expect complete > 100 and partial > 50
}

test "nothing clears as many clashes for less than a fix for several, whichever those are" {
  set_time_limit(480s)
  var partial = 0
  for seed in 600..1200 {
    desk = if seed < 900 { drawn_desk(seed) } else { with_patterns(drawn_desk(seed), u64(seed)) }
    model = model_of(desk)
    pairs = clashes.flagged_pairs(desk).filter(pair => model.can_reach(Goal { clear: [pair] }))
    if pairs.size < 2 { continue }
    fix = overall_fix(desk) else panic("each of them has a fix")
    cost = model.judge(Goal { clear: fix.cleared }, fix.recoloring)
    expect fix.is_fewest and not model.can_clear([], pairs, fix.cleared.size, cost)

    // A model that could find nothing would pass the line above.
    expect model.can_clear([], pairs, fix.cleared.size, (cost.0, cost.1 + 1))
    if fix.cleared.size < pairs.size { partial += 1 }
  }

  expect partial > 50
}

test "the sample's suggestions disturb the fewest charts" {
  set_time_limit(240s)
  desk = sample_desk()
  (model, pairs) = (model_of(desk), clashes.flagged_pairs(desk))
  for pair in pairs {
    model.expect_fewest(Goal { clear: [pair] }, fix_for(desk, pair))
  }

  model.expect_fewest(Goal { clear: pairs }, overall_fix(desk))
}

test "a search that's cut short is still safe, and claims to be complete only if it is" {
  set_time_limit(240s)
  var dearer = 0
  for seed in 900..1000 {
    desk = drawn_desk(seed)
    var goal = Goal { clear: clashes.flagged_pairs(desk) }
    goal.clear.truncate(2)
    model = model_of(desk)
    puzzle = Puzzle(desk, goal)
    for steps in 0..24 {
      outcome = search.cheapest(puzzle, steps)
      cost = outcome.best.map(best => model.judge(goal, best)) else any_cost
      if not model.can_reach(goal, limit: cost) { continue }
      expect not outcome.is_exhaustive
      if outcome.best is not none { dearer += 1 }
    }
  }

  expect dearer > 50
}

test "a search for any two or three clashes is safe if cut short, and says if it wasn't complete" {
  set_time_limit(480s)
  var dearer = 0, complete = 0
  for seed in 900..1000 {
    desk = drawn_desk(seed)
    (model, pairs, count) = (model_of(desk), clashes.flagged_pairs(desk), 2 + seed % 2)
    var under_way = Search(Puzzle(desk, Goal { clear: pairs, at_least: count }), none)
    for _ in 0..24 {
      outcome = under_way.outcome()
      var cost = any_cost
      if outcome.best is some(best) {
        cleared = pairs.filter(pair => model.clears(pair, best))
        expect cleared.size >= count
        cost = model.judge(Goal { clear: cleared }, best)
      }

      if model.can_clear([], pairs, count, cost) {
        expect not outcome.is_exhaustive
        if outcome.best is not none { dearer += 1 }
      }

      if not under_way.step() {
        complete += 1
        break
      }
    }
  }

  expect dearer > 50 and complete > 50
}

test "a suggestion from a search that reached its limit is safe, and isn't called the fewest" {
  set_time_limit(240s)

  // On the second desk it finds nothing in time, and the clashes are cleared in turn.
  desk = each(hard_desk(), busy_desk(126))
  pairs = clashes.flagged_pairs(desk)
  fix = overall_fix(desk) else panic("there's a fix")
  expect model_of(desk).judge(Goal { clear: fix.cleared }, fix.recoloring).0 == fix.disturbed.size
  expect fix.cleared.size > 1 and not fix.is_fewest
}
