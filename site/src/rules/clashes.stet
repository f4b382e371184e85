// A clash is two subjects that touch and have the same pattern in some chart, and whose colors look
// alike in an enabled view.
import ./chart { Chart, Pair, Pattern, SubjectId }
import ./desk { Desk, Recoloring }
import ./vision { Vision }

pub data Clash { key pair: Pair, visions: List<Vision> }

pub spec fn is_clash(desk: Desk, pair: Pair, vision: Vision) -> Bool {
  relies_on_color(desk, pair) and looks_alike(desk, pair, vision)
}

// Recolorings go by this, so that they never lean on a pattern.
pub spec fn is_clash_if_plain(desk: Desk, pair: Pair, vision: Vision) -> Bool {
  touches(desk, pair) and looks_alike(desk, pair, vision)
}

pub spec fn is_flagged(desk: Desk, pair: Pair) -> Bool {
  any vision: Vision { is_clash(desk, pair, vision) }
}

pub spec fn touches(desk: Desk, pair: Pair) -> Bool {
  any _, chart in desk.charts { chart.has_touching(pair) }
}

pub spec fn relies_on_color(desk: Desk, pair: Pair) -> Bool {
  any _, chart in desk.charts { chart.relies_on_color(pair) }
}

// Whether a pair's colors can't be told apart in an enabled view, wherever its subjects are.
pub spec fn looks_alike(desk: Desk, pair: Pair, vision: Vision) -> Bool {
  first = desk.subjects.get(pair.first) else return false
  second = desk.subjects.get(pair.second) else return false
  desk.house.confuses(vision, first.swatch, second.swatch)
}

// The same, once a recoloring has been made.
pub spec fn would_look_alike(
  desk: Desk,
  pair: Pair,
  vision: Vision,
  recoloring: Recoloring,
) -> Bool {
  first = desk.would_have(recoloring, pair.first) else return false
  second = desk.would_have(recoloring, pair.second) else return false
  desk.house.confuses(vision, first, second)
}

// How far apart a pair's colors look in a view.
pub spec fn distance(desk: Desk, pair: Pair, vision: Vision) -> F64? {
  first = try desk.subjects.get(pair.first)
  second = try desk.subjects.get(pair.second)
  desk.house.distance(vision, first.swatch, second.swatch)
}

// Whether a recoloring would bring them closer there.
pub spec fn would_be_closer(
  desk: Desk,
  pair: Pair,
  vision: Vision,
  recoloring: Recoloring,
) -> Bool {
  first = desk.would_have(recoloring, pair.first) else return false
  second = desk.would_have(recoloring, pair.second) else return false
  distance(desk, pair, vision) is some(was) and desk.house.distance(vision, first, second) < was
}

// Whether a list of clashes names this pair in this view.
pub spec fn reports(found: [Clash], pair: Pair, vision: Vision) -> Bool {
  any clash in found { clash.pair == pair and clash.visions.has(vision) }
}

// Each pair is listed once, however many charts it touches in.
pub fn touching_pairs(desk: Desk) -> List<Pair> {
  claim every pair: Pair { result.has(pair) == touches(desk, pair) }
  claim result.all_distinct(pair => pair)

  var pairs = Set<Pair>()
  for _, chart in desk.charts {
    for pair in chart.touching_pairs() { pairs.add(pair) }
  }

  pairs.keys()
}

fn pairs_relying_on_color(desk: Desk) -> List<Pair> {
  claim every pair: Pair { result.has(pair) == relies_on_color(desk, pair) }
  claim result.all_distinct(pair => pair)

  var pairs = Set<Pair>()
  for _, chart in desk.charts {
    invariant every pair in pairs { relies_on_color(desk, pair) }
    invariant every done, it in desk.charts {
      _rest.has(done) or every pair: Pair {
        if it.relies_on_color(pair) { pairs.has(pair) }
      }
    }

    for pair in chart.pairs_relying_on_color() { pairs.add(pair) }
  }

  pairs.keys()
}

pub fn on_desk(desk: Desk) -> List<Clash> {
  // No clash is missed, and no flag is false.
  claim every pair: Pair {
    every vision: Vision {
      reports(result, pair, vision) == is_clash(desk, pair, vision)
    }
  }

  // The page counts these, so each is a pair that clashes in some view, and none is repeated.
  claim every clash in result { not clash.visions.is_empty() }
  claim result.all_distinct(clash => clash.pair)

  among(desk, pairs_relying_on_color(desk))
}

pub fn flagged_pairs(desk: Desk) -> List<Pair> {
  claim every pair: Pair { result.has(pair) == is_flagged(desk, pair) }
  claim result.all_distinct(pair => pair)

  on_desk(desk).map(clash => clash.pair)
}

pub fn in_chart(desk: Desk, chart: Chart) -> List<Clash> {
  claim every pair: Pair {
    every vision: Vision {
      reports(result, pair, vision)
        == (chart.relies_on_color(pair) and looks_alike(desk, pair, vision))
    }
  }

  // Neighbors that look alike go unflagged only if their patterns differ.
  claim every later in 0..chart.subjects.size {
    every earlier in 0..later {
      every vision: Vision {
        (one, other) = (chart.subjects[earlier], chart.subjects[later])
        if chart.touches_at(earlier, later) and looks_alike(desk, Pair(one, other), vision) {
          reports(result, Pair(one, other), vision)
            or chart.patterns.get(one) != chart.patterns.get(other)
        }
      }
    }
  }

  claim every clash in result { not clash.visions.is_empty() }

  among(desk, chart.pairs_relying_on_color())
}

pub spec fn is_flagged_in(desk: Desk, chart: Chart, pair: Pair) -> Bool {
  chart.relies_on_color(pair) and has_alike_colors(desk, pair)
}

spec fn has_alike_colors(desk: Desk, pair: Pair) -> Bool {
  any vision: Vision { looks_alike(desk, pair, vision) }
}

pub fn are_lookalikes(desk: Desk, pair: Pair) -> Bool {
  claim result == has_alike_colors(desk, pair)

  not alike_in(desk, pair, Map()).is_empty()
}

// The neighbors in a chart that only their patterns tell apart.
pub fn relying_on_pattern(desk: Desk, chart: Chart) -> List<Pair> {
  claim every pair: Pair {
    result.has(pair)
      == (chart.has_touching(pair)
        and has_alike_colors(desk, pair)
        and not is_flagged_in(desk, chart, pair))
  }

  chart.touching_pairs().filter(pair => {
    chart.pattern_of(pair.first) != chart.pattern_of(pair.second) and are_lookalikes(desk, pair)
  })
}

// Whether a subject has a pattern that could go without another pair being flagged.
pub fn has_needless_pattern(desk: Desk, chart: Chart, id: SubjectId) -> Bool {
  claim result
    == (chart.pattern_of(id) != :plain and every pair: Pair {
      if is_flagged_without(desk, chart, pair, id) { is_flagged_in(desk, chart, pair) }
    })

  chart.pattern_of(id) != :plain and not relying_on_pattern(desk, chart).any(pair => {
    pair.has(id)
      and (chart.pattern_of(pair.first) == :plain or chart.pattern_of(pair.second) == :plain)
  })
}

// Whether a chart would flag a pair, if one subject were made plain.
spec fn is_flagged_without(desk: Desk, chart: Chart, pair: Pair, id: SubjectId) -> Bool {
  first = if pair.first == id { Pattern.plain } else { chart.pattern_of(pair.first) }
  second = if pair.second == id { Pattern.plain } else { chart.pattern_of(pair.second) }
  chart.has_touching(pair) and has_alike_colors(desk, pair) and first == second
}

// The clashes that these pairs' colors make, or would make after a recoloring, whatever their
// patterns.
pub fn among(desk: Desk, pairs: [Pair], recoloring: Recoloring = Map()) -> List<Clash> {
  claim every pair in pairs {
    every vision: Vision {
      if would_look_alike(desk, pair, vision, recoloring) { reports(result, pair, vision) }
    }
  }

  claim every clash in result {
    pairs.has(clash.pair)
      and not clash.visions.is_empty()
      and every vision in clash.visions { would_look_alike(desk, clash.pair, vision, recoloring) }
  }

  claim if pairs.all_distinct(pair => pair) { result.all_distinct(clash => clash.pair) }

  var found = List<Clash>()
  for pair in pairs {
    visions = alike_in(desk, pair, recoloring)
    if not visions.is_empty() { found.push(Clash { pair, visions }) }
  }

  found
}

fn alike_in(desk: Desk, pair: Pair, recoloring: Recoloring) -> List<Vision> {
  claim every vision: Vision {
    result.has(vision) == would_look_alike(desk, pair, vision, recoloring)
  }

  first = desk.swatch_after(recoloring, pair.first)
  desk.house.confusing_views(first, desk.swatch_after(recoloring, pair.second))
}
