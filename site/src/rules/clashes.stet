// A clash is two subjects that touch in some chart, and look alike in an enabled view.
import ./chart { Chart, Pair }
import ./desk { Desk, Recoloring }
import ./vision { Vision }

pub data Clash { key pair: Pair, visions: List<Vision> }

pub spec fn is_clash(desk: Desk, pair: Pair, vision: Vision) -> Bool {
  touches(desk, pair) and looks_alike(desk, pair, vision)
}

pub spec fn is_flagged(desk: Desk, pair: Pair) -> Bool {
  any vision: Vision { is_clash(desk, pair, vision) }
}

pub spec fn touches(desk: Desk, pair: Pair) -> Bool {
  any _, chart in desk.charts { chart.has_touching(pair) }
}

// Whether a pair's colors can't be told apart in an enabled view, wherever its subjects are.
pub spec fn looks_alike(desk: Desk, pair: Pair, vision: Vision) -> Bool {
  first = desk.subjects.get(pair.first) else return false
  second = desk.subjects.get(pair.second) else return false
  desk.house.confuses(vision, first.swatch, second.swatch)
}

// The same, once a recoloring has been made.
pub spec fn would_look_alike(
  desk: Desk,
  pair: Pair,
  vision: Vision,
  recoloring: Recoloring,
) -> Bool {
  first = desk.would_have(recoloring, pair.first) else return false
  second = desk.would_have(recoloring, pair.second) else return false
  desk.house.confuses(vision, first, second)
}

// How far apart a pair's colors look in a view.
pub spec fn distance(desk: Desk, pair: Pair, vision: Vision) -> F64? {
  first = try desk.subjects.get(pair.first)
  second = try desk.subjects.get(pair.second)
  desk.house.distance(vision, first.swatch, second.swatch)
}

// Whether a recoloring would bring them closer there.
pub spec fn would_be_closer(
  desk: Desk,
  pair: Pair,
  vision: Vision,
  recoloring: Recoloring,
) -> Bool {
  first = desk.would_have(recoloring, pair.first) else return false
  second = desk.would_have(recoloring, pair.second) else return false
  distance(desk, pair, vision) is some(was) and desk.house.distance(vision, first, second) < was
}

// Whether a list of clashes names this pair in this view.
pub spec fn reports(found: [Clash], pair: Pair, vision: Vision) -> Bool {
  any clash in found { clash.pair == pair and clash.visions.has(vision) }
}

spec fn has_no_repeats(pairs: [Pair]) -> Bool {
  every later in 0..pairs.size {
    every earlier in 0..later { pairs[earlier] != pairs[later] }
  }
}

// Each pair is listed once, however many charts it touches in.
pub fn touching_pairs(desk: Desk) -> List<Pair> {
  claim every pair: Pair { result.has(pair) == touches(desk, pair) }
  claim has_no_repeats(result)

  var pairs = Set<Pair>()
  for _, chart in desk.charts {
    for pair in chart.touching_pairs() { pairs.add(pair) }
  }

  pairs.keys()
}

pub fn on_desk(desk: Desk) -> List<Clash> {
  // No clash is missed, and no flag is false.
  claim every pair: Pair {
    every vision: Vision {
      reports(result, pair, vision) == is_clash(desk, pair, vision)
    }
  }

  // The page counts these, so each is a pair that clashes in some view, and none is repeated.
  claim every clash in result { not clash.visions.is_empty() }
  claim has_no_repeats(result.map(clash => clash.pair))

  among(desk, touching_pairs(desk))
}

pub fn flagged_pairs(desk: Desk) -> List<Pair> {
  claim every pair: Pair { result.has(pair) == is_flagged(desk, pair) }

  on_desk(desk).map(clash => clash.pair)
}

pub fn in_chart(desk: Desk, chart: Chart) -> List<Clash> {
  claim every pair: Pair {
    every vision: Vision {
      reports(result, pair, vision)
        == (chart.has_touching(pair) and looks_alike(desk, pair, vision))
    }
  }

  claim every clash in result { not clash.visions.is_empty() }

  among(desk, chart.touching_pairs())
}

// The clashes that these pairs have, or would have after a recoloring.
pub fn among(desk: Desk, pairs: [Pair], recoloring: Recoloring = Map()) -> List<Clash> {
  claim every pair in pairs {
    every vision: Vision {
      if would_look_alike(desk, pair, vision, recoloring) { reports(result, pair, vision) }
    }
  }

  claim every clash in result {
    pairs.has(clash.pair)
      and not clash.visions.is_empty()
      and every vision in clash.visions { would_look_alike(desk, clash.pair, vision, recoloring) }
  }

  claim if has_no_repeats(pairs) { has_no_repeats(result.map(clash => clash.pair)) }

  var found = List<Clash>()
  for pair in pairs {
    visions = alike_in(desk, pair, recoloring)
    if not visions.is_empty() { found.push(Clash { pair, visions }) }
  }

  found
}

fn alike_in(desk: Desk, pair: Pair, recoloring: Recoloring) -> List<Vision> {
  claim every vision: Vision {
    result.has(vision) == would_look_alike(desk, pair, vision, recoloring)
  }

  first = desk.swatch_after(recoloring, pair.first)
  desk.house.confusing_views(first, desk.swatch_after(recoloring, pair.second))
}
