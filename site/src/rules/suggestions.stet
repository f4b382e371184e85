// The recolorings that the page suggests.
import ./chart { ChartId, Pair }
import ./clashes
import ./desk { Desk, Recoloring, Subject, locked_are_unchanged }
import ./puzzle { Goal, Puzzle }
import ./safety
import ./search { Cost, Outcome }
import ./vision { Vision }

// Recoloring is a hard problem, so a search has a limit that keeps the page responsive.
const max_search_steps = 6000

// Only `checked` makes one of these, so none is unsafe, or misses the goal that it was found for.
pub type Suggestion {
  pub readonly recoloring: Recoloring,
  // The charts in which some subject would change color.
  pub readonly disturbed: List<ChartId>,
  // The pairs that clash now, and wouldn't afterward.
  pub readonly cleared: List<Pair>,
  // Whether the search ruled out every way to do this that disturbs fewer charts. For a fix for
  // several clashes, that's every way to clear as many.
  pub readonly is_fewest: Bool,
}

// It keeps the rules on this desk, and is right about what it would disturb and clear there.
pub spec fn Suggestion.suits(self, desk: Desk) -> Bool {
  safety.leaves_locks_alone(desk, @recoloring)
    and desk.keeps_apart(@recoloring)
    and safety.harms_no_chart(desk, @recoloring)
    and lists_disturbed(@disturbed, desk, @recoloring)
    and lists_cleared(@cleared, desk, @recoloring)
}

spec fn lists_disturbed(listed: [ChartId], desk: Desk, recoloring: Recoloring) -> Bool {
  listed == desk.charts.keys().filter(id => disturbs(desk, recoloring, id))
}

spec fn disturbs(desk: Desk, recoloring: Recoloring, id: ChartId) -> Bool {
  chart = desk.charts.get(id) else return false
  any subject in chart.subjects {
    desk.would_have(recoloring, subject) != desk.subjects.get(subject)?.swatch
  }
}

spec fn lists_cleared(listed: [Pair], desk: Desk, recoloring: Recoloring) -> Bool {
  every pair: Pair {
    listed.has(pair)
      == (clashes.is_flagged(desk, pair) and safety.is_clear_after(desk, pair, recoloring))
  }
}

fn checked(desk: Desk, goal: Goal, recoloring: Recoloring, is_fewest: Bool) -> Suggestion? {
  claim (result is not none)
    == (safety.is_safe(desk, recoloring) and safety.achieves(desk, recoloring, goal))
  claim if result is some(suggestion) {
    identical(suggestion.recoloring, recoloring) and suggestion.suits(desk)
  }

  if not safety.is_safe(desk, recoloring) or not safety.reaches(desk, recoloring, goal) {
    return none
  }

  (disturbed, cleared) = (disturbed_charts(desk, recoloring), cleared_pairs(desk, recoloring))
  Suggestion { recoloring, disturbed, cleared, is_fewest }
}

fn disturbed_charts(desk: Desk, recoloring: Recoloring) -> List<ChartId> {
  claim lists_disturbed(result, desk, recoloring)

  desk.charts.keys().filter(id => is_disturbed(desk, recoloring, id))
}

fn is_disturbed(desk: Desk, recoloring: Recoloring, id: ChartId) -> Bool {
  claim result == disturbs(desk, recoloring, id)

  desk.charts[id].subjects.any(it => desk.swatch_after(recoloring, it) != desk.subjects[it].swatch)
}

fn cleared_pairs(desk: Desk, recoloring: Recoloring) -> List<Pair> {
  claim lists_cleared(result, desk, recoloring)

  clashes.flagged_pairs(desk).filter(pair => safety.clears(desk, pair, recoloring))
}

// What a search came to. If it has no fix and wasn't exhaustive, there may be one all the same.
pub data Finding { fix: Suggestion?, is_exhaustive: Bool }

// Looks for the safe recoloring that reaches a goal by disturbing the fewest charts.
pub fn find(desk: Desk, goal: Goal) -> Finding {
  claim if result.fix is some(it) {
    it.suits(desk) and safety.achieves(desk, it.recoloring, goal)
  }

  Outcome { best, is_exhaustive } = search.cheapest(Puzzle(desk, goal), max_search_steps)
  recoloring = best else return Finding { fix: none, is_exhaustive }
  Finding { fix: checked(desk, goal, recoloring, is_exhaustive), is_exhaustive }
}

// What the searches for single clashes came to. A clash is in neither part if its search gave up.
pub data Survey { fixes: Map<Pair, Suggestion> = Map(), ruled_out: Set<Pair> = Set() }

// Searches for each pair alone, and calls `report` as each search ends.
pub fn survey_each(desk: Desk, pairs: [Pair], report: fn(Pair, Suggestion?)) -> Survey {
  var survey = Survey {}
  for pair in pairs {
    finding = find(desk, Goal { clear: [pair] })
    if finding.fix is some(fix) {
      survey.fixes[pair] = fix
    } else if finding.is_exhaustive {
      survey.ruled_out.add(pair)
    }

    report(pair, finding.fix)
  }

  survey
}

// One recoloring for all the clashes that have a fix, or failing that, for a good many of them. It
// calls `pause` often in its last search.
pub fn for_many(desk: Desk, survey: Survey, pause: fn()) -> Suggestion? {
  claim if result is some(it) { it.suits(desk) }

  // No fix for one clash does as much for less, even if the search was cut short.
  claim if result is some(it) { is_unbeaten(it.disturbed.size, it.cleared.size, survey) }

  draft = try first_draft(desk, survey.fixes.keys())
  count = draft.cleared.size
  known = cheapest_known(draft, survey)

  // If there are others to choose from, clearing those instead may cost less.
  hopeful = clashes.flagged_pairs(desk).filter(pair => not survey.ruled_out.has(pair))
  goal = Goal { clear: hopeful, at_least: count }
  outcome = if hopeful.size > count {
    search.cheapest(Puzzle(desk, goal), max_search_steps, to_beat: known.cost(), pause: pause)
  } else {
    Outcome { best: none, is_exhaustive: known.is_fewest }
  }

  fix = try checked(desk, goal, outcome.best else known.recoloring, outcome.is_exhaustive)
  proof lists_enough_as_cleared(desk, fix, goal, count)
  if fix.disturbed.size <= known.disturbed.size { fix } else { none }
}

// The pairs that meet such a goal are all different, and the fix lists each of them.
proof fn lists_enough_as_cleared(desk: Desk, fix: Suggestion, goal: Goal, count: Int) {
  require goal.at_least == count and goal.clear.all_distinct(pair => pair)
  require every pair in goal.clear { clashes.is_flagged(desk, pair) }
  require fix.suits(desk) and safety.achieves(desk, fix.recoloring, goal)
  claim fix.cleared.size >= count

  met = goal.clear.filter(pair => safety.is_clear_after(desk, pair, fix.recoloring))
  pigeonhole(met, pair => pair, fix.cleared)
}

// None of the survey's fixes clears `count` clashes or more by disturbing fewer `charts`.
spec fn is_unbeaten(charts: Int, count: Int, survey: Survey) -> Bool {
  every _, rival in survey.fixes {
    if rival.cleared.size >= count { rival.disturbed.size >= charts }
  }
}

// The draft, or a cheaper fix for one clash that happens to clear as many.
fn cheapest_known(draft: Suggestion, survey: Survey) -> Suggestion {
  claim is_unbeaten(result.disturbed.size, draft.cleared.size, survey)

  var known = draft
  for _, rival in survey.fixes {
    if rival.cleared.size >= draft.cleared.size and rival.cost() < known.cost() { known = rival }
  }

  known
}

fn Suggestion.cost(self) -> Cost { Cost { charts: @disturbed.size, subjects: @recoloring.size } }

// This settles how many of the pairs will be cleared.
fn first_draft(desk: Desk, pairs: [Pair]) -> Suggestion? {
  if find(desk, Goal { clear: pairs }).fix is some(complete) { return complete }

  // Clearing the pairs in turn shows which can be cleared together, and a search may then do the
  // same for less.
  rough = try checked(desk, Goal {}, clear_in_turn(desk, pairs), false)
  refined = find(desk, Goal { clear: rough.cleared }).fix else return rough
  if refined.disturbed.size <= rough.disturbed.size { refined } else { rough }
}

fn clear_in_turn(desk: Desk, pairs: [Pair]) -> Recoloring {
  var after = copy desk
  for pair in pairs {
    step = find(after, Goal { clear: [pair] }).fix else continue
    _ = step.apply(edit after)
  }

  moved = after.subjects.keys().filter(id => after.subjects[id].swatch != desk.subjects[id].swatch)
  Map.of(moved, id => (id, after.subjects[id].swatch))
}

// The desk may have changed since this was suggested. If it's no longer safe, this does nothing and
// returns false.
pub fn Suggestion.apply(self, edit desk: Desk) -> Bool {
  claim result == safety.is_safe(old desk, @recoloring)
  claim result or identical(desk, old desk)
  claim locked_are_unchanged(old desk, desk)

  claim if result {
    every id, subject in old desk.subjects {
      desk.subjects.get(id)
        == Subject { ..subject, swatch: @recoloring.get(id) else subject.swatch }
    }
  }

  claim identical(desk.charts, old desk.charts) and desk.house == old desk.house
  claim desk.subjects.keys() == (old desk).subjects.keys()

  // The desk that's left has no clash that it didn't have, in any enabled view.
  claim every pair: Pair {
    every vision: Vision {
      if clashes.is_clash(desk, pair, vision) { clashes.is_clash(old desk, pair, vision) }
    }
  }

  // That doesn't lean on any pattern.
  claim every pair: Pair {
    every vision: Vision {
      if clashes.is_clash_if_plain(desk, pair, vision) {
        clashes.is_clash_if_plain(old desk, pair, vision)
      }
    }
  }

  // Nor is any clash that it had made worse.
  claim safety.leaves_no_clash_closer(old desk, desk)

  // Its clashes are just those that the recoloring was expected to leave.
  claim if result {
    every pair: Pair {
      every vision: Vision {
        clashes.is_clash_if_plain(desk, pair, vision)
          == (clashes.touches(old desk, pair)
            and clashes.would_look_alike(old desk, pair, vision, @recoloring))
      }
    }
  }

  if not safety.is_safe(desk, @recoloring) { return false }
  desk.recolor(@recoloring) catch _ { return false }
  true
}
