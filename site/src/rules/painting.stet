// What would happen if a color were dropped on a subject by hand. Unlike a suggestion, the editor
// is free to make a clash, but she's told first.
import ./chart { Chart, ChartId, Pair, SubjectId }
import ./clashes
import ./desk { Desk, Recoloring }
import ./house { Swatch }
import ./safety

pub type Verdict =
  | locked
  | taken(holder: SubjectId, chart: ChartId)
  | allowed(clashes_with: List<SubjectId>)

pub fn just(id: SubjectId, swatch: Swatch) -> Recoloring {
  claim every other: SubjectId {
    result.get(other) == if other == id { some(swatch) } else { none }
  }

  Map.of_pairs([(id, swatch)])
}

spec fn is_held(
  desk: Desk,
  chart: Chart,
  id: SubjectId,
  swatch: Swatch,
  holder: SubjectId,
) -> Bool {
  holder != id
    and chart.subjects.has(id)
    and chart.subjects.has(holder)
    and desk.subjects.get(holder)?.swatch == swatch
}

pub fn verdict(desk: Desk, id: SubjectId, swatch: Swatch) -> Verdict {
  claim (result is :locked)
    == (desk.subjects.get(id) is some(it) and it.is_locked and it.swatch != swatch)

  // A color is called taken just if another subject has it in one of this subject's charts.
  claim if result is :taken(holder, chart_id) {
    desk.charts.get(chart_id) is some(chart) and is_held(desk, chart, id, swatch, holder)
  }

  claim if result is :allowed(_) {
    every _, chart in desk.charts {
      every other in chart.subjects { not is_held(desk, chart, id, swatch, other) }
    }
  }

  // The subjects that it would clash with are named, and no others.
  claim if result is :allowed(others) {
    every other: SubjectId {
      others.has(other)
        == (clashes.relies_on_color(desk, Pair(id, other))
          and not safety.is_clear_after(desk, Pair(id, other), just(id, swatch)))
    }
  }

  if not desk.keeps_locks(just(id, swatch)) { return :locked }
  for chart_id, chart in desk.charts {
    if not chart.subjects.has(id) { continue }
    holder =
      chart.subjects.first_where(other => other != id and desk.subjects[other].swatch == swatch)
    if holder is some(other) { return :taken(other, chart_id) }
  }

  recoloring = just(id, swatch)
  :allowed(
    neighbors(desk, id).filter(other => not safety.clears(desk, Pair(id, other), recoloring))
  )
}

// The subjects that touch this one and have its pattern, in any chart.
fn neighbors(desk: Desk, id: SubjectId) -> List<SubjectId> {
  claim every other: SubjectId {
    result.has(other) == clashes.relies_on_color(desk, Pair(id, other))
  }

  var found = List<SubjectId>()
  for _, chart in desk.charts {
    invariant every other in found { clashes.relies_on_color(desk, Pair(id, other)) }
    invariant every done, it in desk.charts {
      _rest.has(done) or every other: SubjectId {
        if it.relies_on_color(Pair(id, other)) { found.has(other) }
      }
    }

    found.append(chart.neighbors_with_same_pattern(id))
  }

  Set.of(found).keys()
}
