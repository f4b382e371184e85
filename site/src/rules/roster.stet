// Puts subjects into charts by name, and has the claims about an entry. joining.stet plans who
// joins and what room is made for them, and this carries that out.
import ./chart { Chart, ChartId, Pair, SubjectId, places_outlast_correction }
import ./clashes
import ./desk { Desk, locked_are_unchanged }
import ./first_color { only_adds_subjects }
import ./joining { Plan }
import ./naming { Refused, follows, is_mentioned, is_same_name, is_turned_away, is_usable }
import ./reporting { Report }
import ./safety

// Changes a chart to match the labels in its field, after a name was entered there or removed.
pub fn follow_field(edit desk: Desk, chart_id: ChartId, labels: [Text], is_entry: Bool) -> Report {
  // Entering a name costs nothing, not even a subject that's being corrected, unless someone joins.
  claim if is_entry {
    identical(desk, old desk) or has_newcomer(old desk, desk, chart_id)
  }

  // Nobody is left out in silence, and the rules for making room hold here too.
  claim accounts_for(desk, chart_id, labels, result.turned_away)
  claim safety.keeps_neighbors_distinct(old desk, desk)
  claim safety.leaves_no_clash_closer(old desk, desk)
  claim locked_are_unchanged(old desk, desk)

  // A correction can't hide a clash.
  claim keeps_places_touching(old desk, desk, chart_id)

  present = desk.charts[chart_id].subjects.map(id => desk.subjects[id].name)
  names = naming.requested(labels, present, is_entry)
    else return Report { turned_away: [], room: none }

  var changed = copy desk
  report = set_members(edit changed, chart_id, names)
  prove accounts_for(changed, chart_id, labels, report.turned_away)
  if not is_entry or has_newcomer(desk, changed, chart_id) {
    desk = changed
    return report
  }

  prove accounts_for(desk, chart_id, labels, report.turned_away) by {
    no_newcomer_means_no_new_name(desk, changed, chart_id, labels, report.turned_away)
  }

  report
}

fn has_newcomer(before: Desk, after: Desk, chart_id: ChartId) -> Bool {
  after.charts[chart_id].subjects.any(id => not before.charts[chart_id].subjects.has(id))
}

spec fn accounts_for(desk: Desk, chart_id: ChartId, labels: [Text], refused: [Refused]) -> Bool {
  every label in labels {
    label.is_empty() or is_member(desk, chart_id, label) or is_turned_away(label, refused)
  }
}

proof fn no_newcomer_means_no_new_name(
  before: Desk,
  after: Desk,
  chart_id: ChartId,
  labels: [Text],
  refused: [Refused],
) {
  require before.charts.has(chart_id) and after.charts.has(chart_id)
  require changes_only_colors(before, after) and not has_newcomer(before, after, chart_id)
  require accounts_for(after, chart_id, labels, refused)
  claim accounts_for(before, chart_id, labels, refused)

  prove every id in after.charts[chart_id].subjects { before.charts[chart_id].subjects.has(id) }
}

// Makes a chart's subjects those that are named, in that order.
pub fn set_members(edit desk: Desk, chart_id: ChartId, names: [Text]) -> Report {
  spec before = old desk

  // The chart has only subjects that were named, in the order that they were first named.
  claim follows(members(desk, chart_id), names, before)

  // Every name is in the chart, unless it's reported as turned away.
  claim every name in names {
    is_member(desk, chart_id, name) or is_turned_away(name, result.turned_away)
  }

  // No subject that was there is turned away. Nor is a newcomer, unless there's a reason.
  claim every name in names {
    if is_member(before, chart_id, name) { is_member(desk, chart_id, name) }
  }

  claim every name in names {
    is_member(desk, chart_id, name)
      or not is_usable(before, name)
      or joining.shares_color(before, names, name)
      or members(desk, chart_id).size >= 8
  }

  // No color moves unless two of the named subjects have the same one, and a locked one never does.
  claim (any name in names { joining.shares_color(before, names, name) })
    or keeps_colors(before, desk)
  claim locked_are_unchanged(before, desk)

  // Even when room is made, no subject is renamed, locked or unlocked.
  claim changes_only_colors(before, desk)

  // No neighbors are made to look alike, or more alike, in this chart or any other.
  claim safety.keeps_neighbors_distinct(before, desk)
  claim safety.leaves_no_clash_closer(before, desk)

  // The chart keeps its title and its layout, and the other charts are left as they were.
  claim desk.charts.get(chart_id)?.title == before.charts.get(chart_id)?.title
  claim desk.charts.get(chart_id)?.layout == before.charts.get(chart_id)?.layout
  claim keeps_other_charts(before, desk, chart_id)

  // Each tick and pattern stays with its subject or passes to its correction, or a clash would be
  // hidden.
  claim before.charts.get(chart_id) is some(was)
    and desk.charts.get(chart_id) is some(now)
    and was.leads_to(now)
  claim keeps_places_touching(before, desk, chart_id)

  chart = vacate(edit desk, chart_id)
  (plan, turned_away) = joining.plan_entry(desk, chart, names)
  room = plan.room.map(it => reporting.explain_room(desk, plan, it))
  carry_out(edit desk, chart_id, plan)
  proof places_outlast_correction(chart, desk.charts[chart_id])
  Report { turned_away, room }
}

spec fn members(desk: Desk, chart_id: ChartId) -> [Text] {
  chart = desk.charts.get(chart_id) else return []
  chart.subjects.map(id => desk.subjects.get(id)?.name else "")
}

spec fn is_member(desk: Desk, chart_id: ChartId, name: Str) -> Bool {
  chart = desk.charts.get(chart_id) else return false
  any id in chart.subjects { desk.is_called(id, name) }
}

spec fn keeps_colors(before: Desk, after: Desk) -> Bool {
  every id, subject in before.subjects {
    if after.subjects.has(id) { after.subjects.get(id) == subject }
  }
}

spec fn changes_only_colors(before: Desk, after: Desk) -> Bool {
  every id, was in before.subjects {
    if after.subjects.get(id) is some(now) {
      now.name == was.name and now.is_locked == was.is_locked
    }
  }
}

spec fn keeps_places_touching(before: Desk, after: Desk, chart_id: ChartId) -> Bool {
  was = before.charts.get(chart_id) else return false
  now = after.charts.get(chart_id) else return false
  was.keeps_places_touching(now)
}

spec fn keeps_other_charts(before: Desk, after: Desk, chart_id: ChartId) -> Bool {
  every id: ChartId {
    id == chart_id or after.charts.get(id) == before.charts.get(id)
  }
}

// Empties a chart while room is made. It returns the chart as it was.
fn vacate(edit desk: Desk, chart_id: ChartId) -> Chart {
  claim identical(desk.subjects, old desk.subjects) and desk.house == old desk.house
  claim keeps_other_charts(old desk, desk, chart_id)
  claim desk.charts.get(chart_id)?.subjects.size == 0
  claim (old desk).charts.get(chart_id) == result

  chart = copy desk.charts[chart_id]
  desk.arrange_chart(chart_id, it => it.subjects.clear())
  chart
}

// Makes the room, gives new subjects their colors, and puts the chart back with everyone in place.
fn carry_out(edit desk: Desk, chart_id: ChartId, plan: Plan) {
  proved require plan.suits(desk) and every id in plan.chart.subjects { desk.subjects.has(id) }
  claim desk.charts.get(chart_id) is some(chart) and plan.chart.leads_to(chart)
  claim members(desk, chart_id).size == plan.seated.size
  claim every at, name in members(desk, chart_id) { is_same_name(name, plan.seated[at]) }
  claim every name: Text {
    if is_mentioned(name, plan.seated) { is_member(desk, chart_id, name) }
  }

  claim plan.room is not none or keeps_colors(old desk, desk)
  claim changes_only_colors(old desk, desk)
  claim locked_are_unchanged(old desk, desk)

  claim safety.keeps_neighbors_distinct(old desk, desk)
  claim safety.leaves_no_clash_closer(old desk, desk)
  claim keeps_other_charts(old desk, desk, chart_id)

  if plan.room is some(room) { _ = room.apply(edit desk) }
  spec recolored = desk
  prove every pair: Pair {
    if clashes.touches(desk, pair) { safety.is_no_closer(old desk, desk, pair) }
  }

  prove every pair: Pair {
    if plan.joined.has_touching(pair) { safety.is_no_closer(old desk, desk, pair) }
  }

  for name in plan.seated {
    invariant only_adds_subjects(recolored, desk)

    if desk.find(name) is none { first_color.introduce(edit desk, plan, name) }
  }

  // New subjects take the places that were held for them, so the others touch as was planned.
  chart = joining.filled(desk, plan.chart, plan.seated)
  proof touches_as_planned(recolored, plan.chart, plan.joined, chart)

  desk.put_chart(chart_id, chart) catch _ { panic("room was made for everyone who was seated") }
  prove every pair: Pair {
    if clashes.touches(desk, pair) { chart.has_touching(pair) or clashes.touches(recolored, pair) }
  }

  prove safety.keeps_neighbors_distinct(old desk, desk)
  desk.forget_unused_subjects()
  proof safety.same_colors_stay_apart(old desk, recolored, desk)
}

// Giving new subjects their ids changes nothing about which of the `known` ones touch.
proof fn touches_as_planned(known: Desk, was: Chart, planned: Chart, now: Chart) {
  require was.leads_to(planned) and was.leads_to(now)
  require every id in was.subjects { known.subjects.has(id) }
  require planned.subjects.size == now.subjects.size and every at, id in now.subjects {
    if known.subjects.has(id) or known.subjects.has(planned.subjects[at]) {
      planned.subjects[at] == id
    }
  }

  claim every pair: Pair {
    if now.has_touching(pair) and known.has_both(pair) { planned.has_touching(pair) }
  }

  prove every id: SubjectId {
    if known.subjects.has(id) { planned.subjects.has(id) == now.subjects.has(id) }
  }

  prove now.subjects.find_where(it => not was.subjects.has(it))
    == planned.subjects.find_where(it => not was.subjects.has(it))
  prove every id: SubjectId {
    if known.subjects.has(id) {
      was.forerunner(now.subjects, id) == was.forerunner(planned.subjects, id)
    }
  }

  prove every later in 0..now.subjects.size {
    every earlier in 0..later {
      if known.subjects.has(now.subjects[earlier]) and known.subjects.has(now.subjects[later]) {
        now.touches_at(earlier, later) == planned.touches_at(earlier, later)
      }
    }
  }
}
