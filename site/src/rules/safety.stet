// What a suggestion may do. The search only proposes recolorings, and this check decides. It judges
// as if every subject were plain.
import ./chart { Chart, Pair, SubjectId }
import ./clashes
import ./desk { Desk, Recoloring }
import ./puzzle { Goal }
import ./vision { Vision }

pub spec fn leaves_locks_alone(desk: Desk, recoloring: Recoloring) -> Bool {
  every id, subject in desk.subjects {
    if subject.is_locked { (recoloring.get(id) else subject.swatch) == subject.swatch }
  }
}

pub spec fn harms_no_chart(desk: Desk, recoloring: Recoloring) -> Bool {
  every _, chart in desk.charts { harms_no_pair_in(desk, chart, recoloring) }
}

// Neighbors that can be told apart in an enabled view still can afterward. So a pair that already
// clashes in gray print can't be made to clash for the color-blind too. Where neighbors still look
// alike, they're no closer than they were.
spec fn harms_no_pair_in(desk: Desk, chart: Chart, recoloring: Recoloring) -> Bool {
  every later in 0..chart.subjects.size {
    every earlier in 0..later {
      if chart.touches_at(earlier, later) {
        is_unharmed(desk, chart.subjects[earlier], chart.subjects[later], recoloring)
      }
    }
  }
}

spec fn is_unharmed(desk: Desk, one: SubjectId, other: SubjectId, recoloring: Recoloring) -> Bool {
  house = desk.house
  before = (desk.subjects[one].swatch, desk.subjects[other].swatch)
  after = (desk.swatch_after(recoloring, one), desk.swatch_after(recoloring, other))
  every vision in house.visions {
    is_closer =
      house.distance(vision, after.0, after.1) < house.distance(vision, before.0, before.1)
    if house.gap(vision, after.0, after.1) < house.least_gap {
      house.gap(vision, before.0, before.1) < house.least_gap and not is_closer
    }
  }
}

// That rule goes by positions in a chart. This says the same of the pairs that the page may flag.
pub spec fn worsens_no_flag(desk: Desk, recoloring: Recoloring) -> Bool {
  every pair: Pair {
    if clashes.touches(desk, pair) { adds_no_likeness(desk, pair, recoloring) }
  }
}

// A pair looks alike afterward only where it did before, and there it's no more alike.
pub spec fn adds_no_likeness(desk: Desk, pair: Pair, recoloring: Recoloring) -> Bool {
  every vision: Vision {
    if clashes.would_look_alike(desk, pair, vision, recoloring) {
      clashes.looks_alike(desk, pair, vision)
        and not clashes.would_be_closer(desk, pair, vision, recoloring)
    }
  }
}

proof fn flags_follow_positions(desk: Desk, recoloring: Recoloring) {
  require harms_no_chart(desk, recoloring)
  claim worsens_no_flag(desk, recoloring)

  prove every pair: Pair {
    if clashes.touches(desk, pair) { is_unharmed(desk, pair.first, pair.second, recoloring) }
  }
}

pub fn is_safe(desk: Desk, recoloring: Recoloring) -> Bool {
  claim result
    == (leaves_locks_alone(desk, recoloring)
      and desk.keeps_apart(recoloring)
      and harms_no_chart(desk, recoloring))
  claim if result { worsens_no_flag(desk, recoloring) } by {
    flags_follow_positions(desk, recoloring)
  }

  desk.keeps_locks(recoloring)
    and desk.keeps_apart(recoloring)
    and desk.charts.all((_, chart) => spares_chart(desk, chart, recoloring))
}

fn spares_chart(desk: Desk, chart: Chart, recoloring: Recoloring) -> Bool {
  proved require every id in chart.subjects { desk.subjects.has(id) }
  claim result == harms_no_pair_in(desk, chart, recoloring)

  for later, other in chart.subjects {
    for earlier in 0..later {
      if chart.touches_at(earlier, later)
          and not spares_pair(desk, chart.subjects[earlier], other, recoloring) {
        return false
      }
    }
  }

  true
}

fn spares_pair(desk: Desk, one: SubjectId, other: SubjectId, recoloring: Recoloring) -> Bool {
  claim result == is_unharmed(desk, one, other, recoloring)

  before = (desk.subjects[one].swatch, desk.subjects[other].swatch)
  after = (desk.swatch_after(recoloring, one), desk.swatch_after(recoloring, other))
  if after == before { return true }
  house = desk.house
  already_confusing = house.confusing_views(before.0, before.1)
  house.confusing_views(after.0, after.1).all(vision => {
    is_closer =
      house.distance(vision, after.0, after.1) < house.distance(vision, before.0, before.1)
    already_confusing.has(vision) and not is_closer
  })
}

// What a recoloring was asked for, on top of being safe.
pub spec fn achieves(desk: Desk, recoloring: Recoloring, goal: Goal) -> Bool {
  clears_enough(desk, recoloring, goal)
    and (every pair in goal.apart {
      desk.would_have(recoloring, pair.first) != desk.would_have(recoloring, pair.second)
    })
    and (every pair in goal.neighbors { adds_no_likeness(desk, pair, recoloring) })
    and every id, swatch in goal.wanted { desk.would_have(recoloring, id) == swatch }
}

spec fn clears_enough(desk: Desk, recoloring: Recoloring, goal: Goal) -> Bool {
  match goal.at_least {
    none => every pair in goal.clear { is_clear_after(desk, pair, recoloring) }
    some(count) => goal.clear.count(pair => is_clear_after(desk, pair, recoloring)) >= count
  }
}

pub spec fn is_clear_after(desk: Desk, pair: Pair, recoloring: Recoloring) -> Bool {
  every vision: Vision { not clashes.would_look_alike(desk, pair, vision, recoloring) }
}

pub fn clears(desk: Desk, pair: Pair, recoloring: Recoloring) -> Bool {
  claim result == is_clear_after(desk, pair, recoloring)

  clashes.among(desk, [pair], recoloring).is_empty()
}

pub fn reaches(desk: Desk, recoloring: Recoloring, goal: Goal) -> Bool {
  claim result == achieves(desk, recoloring, goal)

  cleared = goal.clear.count(pair => clears(desk, pair, recoloring))
  cleared >= (goal.at_least else goal.clear.size)
    and goal.apart.all(pair => {
      desk.swatch_after(recoloring, pair.first) != desk.swatch_after(recoloring, pair.second)
    })
    and goal.neighbors.all(pair => spares_pair(desk, pair.first, pair.second, recoloring))
    and goal.wanted.all((id, swatch) => desk.swatch_after(recoloring, id) == swatch)
}

// An edit to a chart changes which subjects touch, so it's judged by the desk that it leaves. Any
// neighbors there that could be told apart before still can, even if they didn't touch then. A
// subject that's new to the desk had no color before.
pub spec fn keeps_neighbors_distinct(before: Desk, after: Desk) -> Bool {
  after.house == before.house and every pair: Pair {
    every vision: Vision {
      if clashes.is_clash_if_plain(after, pair, vision) and before.has_both(pair) {
        clashes.looks_alike(before, pair, vision)
      }
    }
  }
}

// No clash is left closer, in its view, than those two subjects' colors were before.
pub spec fn leaves_no_clash_closer(before: Desk, after: Desk) -> Bool {
  every pair: Pair {
    every vision: Vision {
      if clashes.is_clash_if_plain(after, pair, vision) {
        not has_come_closer(before, after, pair, vision)
      }
    }
  }
}

spec fn has_come_closer(before: Desk, after: Desk, pair: Pair, vision: Vision) -> Bool {
  was = clashes.distance(before, pair, vision) else return false
  clashes.distance(after, pair, vision) is some(now) and now < was
}

// The same of one pair, whether or not it touches yet.
pub spec fn is_no_closer(before: Desk, after: Desk, pair: Pair) -> Bool {
  every vision: Vision {
    if clashes.looks_alike(after, pair, vision) { not has_come_closer(before, after, pair, vision) }
  }
}

// Adding and forgetting subjects after a recoloring brings nobody closer.
pub proof fn same_colors_stay_apart(before: Desk, recolored: Desk, after: Desk) {
  require after.house == recolored.house
  require every id, _ in before.subjects { recolored.subjects.has(id) }
  require every id, subject in recolored.subjects {
    if after.subjects.has(id) { after.subjects.get(id) == subject }
  }

  require every pair: Pair {
    if clashes.touches(after, pair) and recolored.has_both(pair) {
      is_no_closer(before, recolored, pair)
    }
  }

  claim leaves_no_clash_closer(before, after)
}
