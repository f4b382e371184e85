// Makes one subject of two. The one that stays is the heir, and takes the other's place everywhere.
import ./chart { ChartId, SubjectId }
import ./desk { Desk }
import ./wording

// A subject that has the heir's color in a chart which the heir would join. It may be the heir.
pub data Obstacle { chart: ChartId, holder: SubjectId }

pub type Refusal = blocked | gone

pub fn obstacles(desk: Desk, merged: SubjectId, heir: SubjectId) -> List<Obstacle> {
  claim every it in result { is_in_the_way(desk, merged, heir, it.chart, it.holder) }
  claim every id, chart in desk.charts {
    every holder in chart.subjects {
      if is_in_the_way(desk, merged, heir, id, holder) {
        result.has(Obstacle { chart: id, holder })
      }
    }
  }

  swatch = desk.subjects[heir].swatch
  var found = List<Obstacle>()
  for id, chart in desk.charts {
    invariant every it in found { is_in_the_way(desk, merged, heir, it.chart, it.holder) }
    invariant every done, earlier in desk.charts {
      every holder in earlier.subjects {
        if not _rest.has(done) and is_in_the_way(desk, merged, heir, done, holder) {
          found.has(Obstacle { chart: done, holder })
        }
      }
    }

    if chart.subjects.has(merged)
        and chart.subjects.first_where(it => desk.subjects[it].swatch == swatch) is some(holder)
        and holder != merged {
      found.push(Obstacle { chart: id, holder })
    }
  }

  found
}

spec fn is_in_the_way(
  desk: Desk,
  merged: SubjectId,
  heir: SubjectId,
  id: ChartId,
  holder: SubjectId,
) -> Bool {
  chart = desk.charts.get(id) else return false
  chart.subjects.has(merged)
    and chart.subjects.has(holder)
    and holder != merged
    and desk.subjects.get(holder)?.swatch == desk.subjects.get(heir)?.swatch
}

// Returns the charts that changed, in the board's order.
pub fn merge(edit desk: Desk, merged: SubjectId, heir: SubjectId) -> List<ChartId> {
  require merged != heir and desk.subjects.has(merged) and desk.subjects.has(heir)

  // It's refused just if a chart would have one color twice, and then nothing changes.
  claim fails == any id, chart in old desk.charts {
    any holder in chart.subjects { is_in_the_way(old desk, merged, heir, id, holder) }
  }

  claim if fails { identical(desk, old desk) }

  // Otherwise it's made in every chart, and the other charts and the board's order are untouched.
  claim desk.charts.keys() == old desk.charts.keys() and desk.house == old desk.house
  claim if succeeds {
    every id, was in old desk.charts {
      desk.charts.get(id) is some(now)
        and if was.subjects.has(merged) { was.hands_over(now, merged, heir) } else { now == was }
    }
  }

  // No clash can be hidden or made up by a tick or a pattern that went astray.
  claim every id, was in old desk.charts {
    desk.charts.get(id) is some(now) and was.has_same_places(now)
  }

  // One subject goes. The heir and all the others keep their names, colors and locks.
  claim if succeeds {
    every id: SubjectId {
      desk.subjects.get(id) == if id == merged { none } else { (old desk).subjects.get(id) }
    }
  }

  claim if succeeds {
    result
      == (old desk).charts.keys().filter(id => desk.charts.get(id) != (old desk).charts.get(id))
  }

  if not obstacles(desk, merged, heir).is_empty() { fail Refusal.blocked }

  changed = desk.charts_with(merged)
  for at, id in changed {
    invariant identical(desk.subjects, old desk.subjects) and desk.house == old desk.house
    invariant desk.charts.keys() == old desk.charts.keys()
    invariant every other, was in old desk.charts {
      desk.charts.get(other) is some(now)
        and if changed[..at].has(other) {
          was.hands_over(now, merged, heir)
        } else {
          identical(now, was)
        }
    }

    hand_over(edit desk, id, merged, heir)
  }

  prove every _, chart in desk.charts { not chart.subjects.has(merged) }
  desk.forget(merged)
  changed
}

fn hand_over(edit desk: Desk, id: ChartId, merged: SubjectId, heir: SubjectId) {
  proved require desk.charts.get(id) is some(it)
    and it.subjects.has(merged)
    and not it.subjects.has(heir)
  claim identical(desk.subjects, old desk.subjects) and desk.house == old desk.house
  claim desk.charts.keys() == old desk.charts.keys()
  claim every other, was in old desk.charts {
    desk.charts.get(other) is some(now)
      and if other == id { was.hands_over(now, merged, heir) } else { identical(now, was) }
  }

  chart = desk.charts[id].with_heir(merged, heir)
  desk.put_chart(id, chart) catch _ { panic("the heir's color is free") }
}

// Takes the names that the editor was shown, since another tab may by now have given their ids to
// other subjects. It returns what she's told.
pub fn merge_by_name(edit desk: Desk, merged: Str, heir: Str) -> Text {
  (some(merged_id), some(heir_id)) = (desk.find(merged), desk.find(heir)) else fail Refusal.gone
  titles = merge(edit desk, merged_id, heir_id).map(id => "“{wording.title(desk, id)}”")
  charts = if titles.is_empty() { "No chart" } else { wording.listing(titles) }
  "{merged} was merged into {heir}. {charts} changed."
}

// A sentence for each chart that stands in the way, so there are none if the merge can be made.
pub fn objections(desk: Desk, merged: SubjectId, heir: SubjectId) -> List<Text> {
  (name, ink) = (desk.subjects[heir].name, desk.house.inks[desk.subjects[heir].swatch].name)
  obstacles(desk, merged, heir).map(it => {
    (title, holder) = (wording.title(desk, it.chart), desk.subjects[it.holder].name)
    if it.holder == heir {
      "“{title}” has both. Remove one of them from it first."
    } else {
      "{name} is {ink}, and so is {holder} in “{title}”. Recolor one of them first."
    }
  })
}
