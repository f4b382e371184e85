// Puts a name that's new to the desk on it, with its first color.
import ./clashes
import ./desk { Desk }
import ./house { swatches }
import ./joining { Plan }
import ./painting

pub spec fn only_adds_subjects(before: Desk, after: Desk) -> Bool {
  identical(after.charts, before.charts)
    and after.house == before.house
    and every id, subject in before.subjects { after.subjects.get(id) == subject }
}

// A new subject starts with the free color that clashes least with its neighbors. The color that
// the desk uses least settles a tie, since that's the least likely to be in the way later.
pub fn introduce(edit desk: Desk, plan: Plan, name: Str) {
  claim only_adds_subjects(old desk, desk)

  in_use = plan.seated.filter_map(other => desk.find(other)).map(it => desk.subjects[it].swatch)
  id = desk.add_subject(name, 0) catch _ { panic("a new subject's name is free") }
  chart = joining.filled(desk, plan.chart, plan.seated)
  neighbors = joining.neighbors(desk, chart).filter(pair => pair.has(id))
  free = swatches.filter(swatch => not in_use.has(swatch))
  best = free.min_by(swatch => {
    clashing = clashes.among(desk, neighbors, painting.just(id, swatch))
    (clashing.size, desk.subjects.count((other, it) => other != id and it.swatch == swatch))
  }) else panic("a chart that isn't full has a free color")

  desk.recolor(painting.just(id, best)) catch _ { panic("a new subject can have any color") }
}
