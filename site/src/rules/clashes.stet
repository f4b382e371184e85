// A clash is two subjects that touch in some chart, and look alike in an enabled view.
import ./chart { Chart, Pair }
import ./desk { Desk, Recoloring }
import ./vision { Vision }

pub data Clash { key pair: Pair, visions: List<Vision> }

// Each pair is listed once, however many charts it touches in.
pub fn touching_pairs(desk: Desk) -> List<Pair> {
  var pairs = Set<Pair>()
  for _, chart in desk.charts {
    for pair in chart.touching_pairs() { pairs.add(pair) }
  }

  pairs.keys()
}

pub fn on_desk(desk: Desk) -> List<Clash> { among(desk, touching_pairs(desk)) }

pub fn in_chart(desk: Desk, chart: Chart) -> List<Clash> { among(desk, chart.touching_pairs()) }

// The clashes that these pairs have, or would have after a recoloring.
pub fn among(desk: Desk, pairs: [Pair], recoloring: Recoloring = Map()) -> List<Clash> {
  claim every pair in pairs {
    visions = alike_in(desk, pair, recoloring)
    visions.is_empty() or result.has(Clash { pair, visions })
  }

  var found = List<Clash>()
  for pair in pairs {
    visions = alike_in(desk, pair, recoloring)
    if not visions.is_empty() { found.push(Clash { pair, visions }) }
  }

  found
}

fn alike_in(desk: Desk, pair: Pair, recoloring: Recoloring) -> List<Vision> {
  first = desk.swatch_after(recoloring, pair.first)
  desk.house.confusing_views(first, desk.swatch_after(recoloring, pair.second))
}
