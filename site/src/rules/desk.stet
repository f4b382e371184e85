// The desk holds all the charts and the colors of their subjects. Other modules can read those, but
// can change them only through the methods here, which have to keep the desk's claim true.
import colors { Color }
import json { Json }
import unicode
import ./chart { Chart, ChartId, Pair, SubjectId }
import ./house { House, Swatch }

pub data Subject { name: Text, swatch: Swatch, is_locked: Bool = false }

// New colors for some subjects. The others keep the colors that they have.
pub type Recoloring = Map<SubjectId, Swatch>

pub type Refusal = locked | shared_color | name_taken | unfit_name

pub type Desk {
  pub house: House,
  pub readonly subjects: Map<SubjectId, Subject>,
  pub readonly charts: Map<ChartId, Chart>,
}
  // A name belongs to one subject, and so has one color.
  // allow(slow-guard): a desk has dozens of subjects, not thousands.
  claim every one, first in @subjects {
    every other, second in @subjects {
      one == other or name_key(first.name) != name_key(second.name)
    }
  }
  // Every subject in a chart has a color, and no other subject in that chart has the same one.
  claim every _, chart in @charts {
    every id in chart.subjects { @subjects.has(id) }
  }
  claim every _, chart in @charts {
    every later in 0..chart.subjects.size {
      every earlier in 0..later {
        @subjects.get(chart.subjects[earlier])?.swatch
          != @subjects.get(chart.subjects[later])?.swatch
      }
    }
  }

// A desk that's read from a file or from storage is refused unless it meets those claims.
pub Desk is Json

pub fn Desk.new() -> Desk { Desk { house: House(), subjects: Map(), charts: Map() } }

// Names are compared without regard to case, or to the spaces around them.
fn name_key(name: Str) -> Text { unicode.name_key(name) }

// A longer name wouldn't fit on a line of the exported key.
pub const max_name_length = 40

pub fn is_fit_name(name: Str) -> Bool {
  not name_key(name).is_empty() and name.char_count() <= max_name_length
}

// No subject's name is blank, or too long for the key.
pub spec fn Desk.has_fit_names(self) -> Bool {
  every _, subject in @subjects {
    name_key(subject.name) != "" and subject.name.char_count() <= 40
  }
}

pub spec fn Desk.is_called(self, id: SubjectId, name: Str) -> Bool {
  @subjects.get(id) is some(subject) and name_key(subject.name) == name_key(name)
}

pub spec fn Desk.is_named(self, id: SubjectId, names: [Text]) -> Bool {
  any name in names { @is_called(id, name) }
}

pub spec fn Desk.knows(self, name: Str) -> Bool {
  any id, _ in @subjects { @is_called(id, name) }
}

pub fn Desk.find(self, name: Str) -> SubjectId? {
  claim if result is some(id) { @is_called(id, name) }
  claim (result is none)
    == every _, subject in @subjects { name_key(subject.name) != name_key(name) }

  wanted = name_key(name)
  for id, subject in @subjects {
    if name_key(subject.name) == wanted { return id }
  }

  none
}

pub fn Desk.has_both(self, pair: Pair) -> Bool {
  @subjects.has(pair.first) and @subjects.has(pair.second)
}

pub fn Desk.color_of(self, id: SubjectId) -> Color { @house.inks[@subjects[id].swatch].color }

pub fn Desk.swatch_after(self, recoloring: Recoloring, id: SubjectId) -> Swatch {
  recoloring.get(id) else @subjects[id].swatch
}

// The same for claims, which may ask about any id.
pub spec fn Desk.would_have(self, recoloring: Recoloring, id: SubjectId) -> Swatch? {
  recoloring.get(id) else @subjects.get(id)?.swatch
}

// The charts that show a subject.
pub fn Desk.charts_with(self, subject: SubjectId) -> List<ChartId> {
  claim result == @charts.keys().filter(id => @charts.get(id)?.subjects.has(subject) == true)
  claim every id: ChartId {
    result.has(id) == (@charts.get(id) is some(chart) and chart.subjects.has(subject))
  }

  claim every later in 0..result.size {
    every earlier in 0..later { result[earlier] != result[later] }
  }

  @charts.keys().filter(id => @charts[id].subjects.has(subject))
}

// Every subject that was locked is still on the desk, with its name, its color and its lock.
pub spec fn locked_are_unchanged(before: Desk, after: Desk) -> Bool {
  every id, subject in before.subjects {
    if subject.is_locked { after.subjects.get(id) == subject }
  }
}

pub fn Desk.keeps_locks(self, recoloring: Recoloring) -> Bool {
  @subjects.all(
    (id, subject) => not subject.is_locked or @swatch_after(recoloring, id) == subject.swatch
  )
}

// Whether the subjects in each chart would still have different colors.
pub fn Desk.keeps_apart(self, recoloring: Recoloring) -> Bool {
  @charts.all((_, chart) => @all_differ(chart.subjects, recoloring))
}

fn Desk.all_differ(self, members: [SubjectId], recoloring: Recoloring) -> Bool {
  claim result == every later in 0..members.size {
    every earlier in 0..later {
      @swatch_after(recoloring, members[earlier]) != @swatch_after(recoloring, members[later])
    }
  }

  for later, id in members {
    swatch = @swatch_after(recoloring, id)
    if members[..later].any(other => @swatch_after(recoloring, other) == swatch) { return false }
  }

  true
}

// This is the only way to change a subject's color. All the changes are made at once, so that two
// subjects can swap.
pub fn Desk.recolor(edit self, recoloring: Recoloring) {
  claim succeeds == ((old self).keeps_locks(recoloring) and (old self).keeps_apart(recoloring))
  claim if fails { identical(self, old self) }
  claim identical(@charts, old @charts) and @house == old @house
  claim if succeeds {
    every id, subject in old @subjects {
      @subjects.get(id) == Subject { ..subject, swatch: recoloring.get(id) else subject.swatch }
    }
  }

  claim locked_are_unchanged(old self, self)

  if not @keeps_locks(recoloring) { fail Refusal.locked }
  if not @keeps_apart(recoloring) { fail Refusal.shared_color }
  for id, edit subject in @subjects { subject.swatch = recoloring.get(id) else subject.swatch }
  prove every id, subject in @subjects { subject.swatch == (old self).swatch_after(recoloring, id) }
}

pub fn Desk.unused_id(self) -> SubjectId {
  claim not @subjects.has(result)

  var number: Int = @subjects.size
  while @subjects.has(SubjectId(number)) { number += 1 }
  SubjectId(number)
}

// The new subject is in no chart yet.
pub fn Desk.add_subject(edit self, name: Str, swatch: Swatch) -> SubjectId {
  claim succeeds == (is_fit_name(name) and not (old self).knows(name))
  claim if succeeds { @subjects.get(result) == Subject { name, swatch } }
  claim every id, subject in old @subjects { @subjects.get(id) == subject }
  claim if (old self).has_fit_names() { @has_fit_names() }

  if not is_fit_name(name) { fail Refusal.unfit_name }
  if @find(name) is not none { fail Refusal.name_taken }
  added = @unused_id()
  @subjects[added] = Subject { name, swatch }
  added
}

pub fn Desk.set_name(edit self, id: SubjectId, name: Str) {
  claim succeeds
    == (is_fit_name(name)
      and every other, _ in old @subjects { other == id or not (old self).is_called(other, name) })

  // Only that name changes, so the subject keeps its color and its lock.
  claim every other, subject in old @subjects {
    @subjects.get(other)
      == if succeeds and other == id { Subject { ..subject, name } } else { subject }
  }

  claim if (old self).has_fit_names() { @has_fit_names() }

  if not is_fit_name(name) { fail Refusal.unfit_name }
  if @find(name) is some(namesake) and namesake != id { fail Refusal.name_taken }
  @subjects[id].name = name
}

pub fn Desk.set_locked(edit self, id: SubjectId, is_locked: Bool) {
  @subjects[id].is_locked = is_locked
}

// A locked subject is kept, so that it has the same color the next time that it's charted.
pub fn Desk.forget_unused_subjects(edit self) {
  claim locked_are_unchanged(old self, self)
  claim every id, subject in @subjects { (old @subjects).get(id) == subject }
  claim identical(@charts, old @charts) and @house == old @house

  for id in @subjects.keys() {
    is_charted = @charts.any((_, chart) => chart.subjects.has(id))
    if not is_charted and not @subjects[id].is_locked { @subjects.swap_remove(id) }
  }
}

// Takes a subject off the desk, even a locked one, unless it's in a chart.
pub fn Desk.forget(edit self, id: SubjectId) {
  claim every other, subject in old @subjects { other == id or @subjects.get(other) == subject }
  claim @subjects.has(id) == any _, chart in @charts { chart.subjects.has(id) }

  if not @charts.any((_, chart) => chart.subjects.has(id)) { @subjects.swap_remove(id) }
}

pub fn Desk.add_chart(edit self, title: Str) -> ChartId {
  var number: Int = @charts.size
  while @charts.has(ChartId(number)) { number += 1 }
  @charts[ChartId(number)] = Chart { title }
  ChartId(number)
}

pub fn Desk.can_share_chart(self, members: [SubjectId]) -> Bool {
  members.all(id => @subjects.has(id)) and @all_differ(members, Map())
}

pub fn Desk.put_chart(edit self, id: ChartId, chart: Chart) {
  claim succeeds == (old self).can_share_chart(chart.subjects)
  claim if fails { identical(self, old self) } else { @charts.get(id) == chart }

  if not @can_share_chart(chart.subjects) { fail Refusal.shared_color }
  @charts[id] = chart
}

// Makes a change that brings no subject into the chart, and so can't be refused.
pub fn Desk.arrange_chart(edit self, id: ChartId, arrange: fn(edit Chart)) {
  var chart = copy @charts[id]
  arrange(edit chart)
  @put_chart(id, chart) catch _ { panic("arranging a chart mustn't add a subject") }
}

pub fn Desk.remove_chart(edit self, id: ChartId) {
  @charts.retain((other, _) => other != id)
  @forget_unused_subjects()
}
