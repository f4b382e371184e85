// What would happen if a color were dropped on a subject by hand. Unlike a suggestion, the editor
// is free to make a clash, but she's told first.
import ./chart { ChartId, SubjectId }
import ./clashes
import ./desk { Desk, Recoloring }
import ./house { Swatch }

pub type Verdict =
  | locked
  | taken(holder: SubjectId, chart: ChartId)
  | allowed(clashes_with: List<SubjectId>)

pub fn just(id: SubjectId, swatch: Swatch) -> Recoloring { Map.of_pairs([(id, swatch)]) }

pub fn verdict(desk: Desk, id: SubjectId, swatch: Swatch) -> Verdict {
  if not desk.keeps_locks(just(id, swatch)) { return :locked }
  var neighbors = Set<SubjectId>()
  for chart_id in desk.charts_with(id) {
    chart = desk.charts[chart_id]
    holder =
      chart.subjects.first_where(other => other != id and desk.subjects[other].swatch == swatch)
    if holder is some(other) { return :taken(other, chart_id) }
    touching = chart.touching_pairs().filter(pair => pair.has(id))
    for clash in clashes.among(desk, touching, just(id, swatch)) {
      neighbors.add(if clash.pair.first == id { clash.pair.second } else { clash.pair.first })
    }
  }

  :allowed(neighbors.keys())
}
