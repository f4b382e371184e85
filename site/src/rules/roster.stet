// Puts subjects into charts by name. A name means the same subject in every chart.
import unicode
import ./chart { Chart, ChartId, Pair, SubjectId }
import ./clashes
import ./desk { Desk }
import ./house { palette_size, swatches }
import ./painting
import ./puzzle { Goal }
import ./safety
import ./suggestions { Suggestion }
import ./wording

// A longer name wouldn't fit on a line of the exported key.
pub const max_name_length = 40

pub table Problem | message: Str {
  blank_name      | "A subject needs a name."
  long_name       | "A name can have up to 40 characters."
  name_taken      | "Another subject has that name."
  chart_full      | "There are eight colors, so a chart can show eight subjects."
  no_free_color   | "Its color is taken here, and couldn’t safely be freed. Recolor it first."
}

fn tidy(name: Str) -> Text {
  if unicode.name_key(name).is_empty() { fail Problem.blank_name }
  tidied = unicode.trim(name)
  if tidied.char_count() > max_name_length { fail Problem.long_name }
  tidied
}

pub fn rename(edit desk: Desk, id: SubjectId, name: Str) {
  tidied = tidy(name)
  desk.set_name(id, tidied) catch _ { fail Problem.name_taken }
}

// Makes a chart's subjects those that are named, in that order. It returns a sentence for each name
// that was turned away, or that needed a recoloring.
pub fn set_members(edit desk: Desk, chart_id: ChartId, names: [Text]) -> List<Text> {
  claim safety.keeps_neighbors_distinct(old desk, desk)
  claim every id, subject in old desk.subjects {
    if subject.is_locked { desk.subjects.get(id) == subject }
  }

  staying = names.filter_map(name => desk.find(name))
  desk.arrange_chart(chart_id, chart => {
    for id in chart.subjects.filter(it => not staying.has(it)) { chart.remove(id) }
  })

  var notes = List<Text>()
  for name in names {
    room = add(edit desk, chart_id, name) catch problem {
      notes.push("{name} wasn’t added. {problem.message}")
      continue
    }

    if room is some(made) { notes.push(explain_room(desk, chart_id, name, made)) }
  }

  order = names.filter_map(name => desk.find(name))
  desk.arrange_chart(
    chart_id,
    chart => chart.subjects.sort_by(id => order.find(id) else order.size),
  )
  desk.forget_unused_subjects()
  notes
}

fn explain_room(desk: Desk, chart_id: ChartId, name: Str, made: Suggestion) -> Text {
  moves = made.recoloring.map(
    (id, swatch) => "{desk.subjects[id].name} is now {desk.house.inks[swatch].name}"
  )
  others = made.disturbed.count(id => id != chart_id).with_noun("other chart", "other charts")
  "{name}’s color was taken here, so {wording.listing(moves)}. That disturbed {others}."
}

// Adds a subject to the end of a chart. If it brings a color that the chart already uses, something
// has to be recolored first, and this returns what was done.
pub fn add(edit desk: Desk, chart_id: ChartId, name: Str) -> Suggestion? {
  var chart = copy desk.charts[chart_id]
  known = desk.find(name)
  if known is some(id) and chart.subjects.has(id) { return none }
  if chart.subjects.size >= palette_size { fail Problem.chart_full }

  newcomer = known else introduce(edit desk, chart, tidy(name))
  chart.subjects.push(newcomer)
  room = if desk.can_share_chart(chart.subjects) {
    none
  } else {
    make_room(desk, chart_id, chart, newcomer)
  }

  if room is some(suggestion) { _ = suggestion.apply(edit desk) }
  desk.put_chart(chart_id, chart) catch _ { fail Problem.no_free_color }
  room
}

// A new subject starts with the free color that clashes least with its neighbors. The color that
// the desk uses least settles a tie, since that's the least likely to be in the way later.
fn introduce(edit desk: Desk, chart: Chart, name: Str) -> SubjectId {
  id = desk.add_subject(name, 0) catch _ { fail Problem.name_taken }
  neighbors =
    Chart { ..chart, subjects: chart.subjects + [id] }.touching_pairs().filter(pair => pair.has(id))
  free =
    swatches.filter(swatch => chart.subjects.all(other => desk.subjects[other].swatch != swatch))
  best = free.min_by(swatch => {
    clashing = clashes.among(desk, neighbors, painting.just(id, swatch))
    (clashing.size, desk.subjects.count((other, it) => other != id and it.swatch == swatch))
  }) else panic("a chart that isn't full has a free color")

  desk.recolor(painting.just(id, best)) catch _ { panic("a new subject can have any color") }
  id
}

// It keeps the newcomer clear of its new neighbors too, unless that would disturb more charts.
fn make_room(desk: Desk, chart_id: ChartId, joined: Chart, newcomer: SubjectId) -> Suggestion? {
  apart = desk.charts[chart_id].subjects.map(other => Pair(newcomer, other))
  needed = Goal { apart, open_chart: chart_id }
  plain = try suggestions.toward(desk, needed)
  neighbors = joined.touching_pairs().filter(pair => pair.has(newcomer))
  clean = suggestions.toward(desk, Goal { ..needed, clear: neighbors }) else return plain
  [clean, plain].min_by(it => it.disturbed.count(id => id != chart_id))
}
