// Puts subjects into charts by name. A name means the same subject in every chart.
import unicode
import ./chart { ChartId, SubjectId }
import ./clashes
import ./desk { Desk, max_name_length }
import ./house { swatches }
import ./joining { Plan }
import ./painting
import ./safety
import ./suggestions { Suggestion }
import ./wording

pub table Problem | message: Str {
  blank_name      | "A subject needs a name."
  long_name       | "A name can have up to 40 characters."
  name_taken      | "Another subject has that name."
  chart_full      | "There are eight colors, so a chart can show eight subjects."
  no_free_color   | "Its color is taken here, and couldn’t safely be freed. Recolor it first."
}

fn tidy(name: Str) -> Text {
  tidied = unicode.trim(name)
  if unicode.name_key(tidied).is_empty() { fail Problem.blank_name }
  if tidied.char_count() > max_name_length { fail Problem.long_name }
  tidied
}

pub fn rename(edit desk: Desk, id: SubjectId, name: Str) {
  tidied = tidy(name)
  desk.set_name(id, tidied) catch _ { fail Problem.name_taken }
}

// Takes out any name that only respells one of `members` which is still listed, so that entering a
// subject again doesn't move it.
pub fn without_respellings(names: [Text], members: [Text]) -> List<Text> {
  listed = members.filter(member => names.has(member))
  names.filter(name => listed.has(name) or not is_among(name, listed))
}

pub fn is_among(name: Str, names: [Text]) -> Bool {
  names.any(other => unicode.name_key(other) == unicode.name_key(name))
}

// Makes a chart's subjects those that are named, in that order. It returns a note for each name
// that was turned away, and one for the recoloring if that was needed.
pub fn set_members(edit desk: Desk, chart_id: ChartId, names: [Text]) -> List<Text> {
  claim safety.keeps_neighbors_distinct(old desk, desk)
  claim every id, subject in old desk.subjects {
    if subject.is_locked { desk.subjects.get(id) == subject }
  }

  before = copy desk
  var chart = copy desk.charts[chart_id]
  staying = names.filter_map(name => desk.find(name))
  for id in chart.subjects.filter(it => not staying.has(it)) { chart.remove(id) }

  // The chart is empty while room is made, and is put back below with everyone in place.
  desk.arrange_chart(chart_id, it => it.subjects.clear())

  var notes = List<Text>()
  wanted = read_names(desk, names, edit notes)
  plan = Plan(desk, chart, wanted)
  for name in wanted.filter(it => not plan.seated.has(it)) {
    notes.push(refusal(name, if plan.blocked.has(name) { :no_free_color } else { :chart_full }))
  }

  if plan.room is some(room) {
    notes.push(explain_room(desk, plan, room))
    _ = room.apply(edit desk)
  }

  for name in plan.seated {
    invariant every id, subject in old desk.subjects {
      if subject.is_locked { desk.subjects.get(id) == subject }
    }

    if desk.find(name) is none { introduce(edit desk, plan, name) }
  }

  desk.put_chart(chart_id, joining.filled(desk, plan.joined, plan.seated)) catch _ {
    panic("room was made for everyone who was seated")
  }

  desk.forget_unused_subjects()
  if not safety.keeps_neighbors_distinct(before, desk) { panic("making room added a clash") }
  notes
}

// Gives each name once, as the desk spells it, and adds a note for any that can't be a subject's.
fn read_names(desk: Desk, names: [Text], edit notes: List<Text>) -> List<Text> {
  var spellings = Map<Text, Text>()
  for name in names {
    known = desk.find(name).map(id => desk.subjects[id].name)
    spelling = (known else tidy(name)) catch problem {
      notes.push(refusal(name, problem))
      continue
    }

    _ = spellings.get_or_insert(unicode.name_key(spelling), spelling)
  }

  spellings.values()
}

fn refusal(name: Str, problem: Problem) -> Text { "{name} wasn’t added. {problem.message}" }

// The desk is as it was before the room was made.
fn explain_room(desk: Desk, plan: Plan, room: Suggestion) -> Text {
  owners = plan.taken.filter(name => plan.seated.has(name)).map(name => "{name}’s")
  taken = "{wording.listing(owners)} {if owners.size == 1 { "color was" } else { "colors were" }}"
  moves = room.recoloring.map(
    (id, swatch) => "{desk.subjects[id].name} is now {desk.house.inks[swatch].name}"
  )
  others = room.disturbed.size.with_noun("other chart", "other charts")
  var note = "{taken} taken here, so {wording.listing(moves)}. That disturbed {others}."
  for clash in clashes.among(desk, plan.twins(desk), room.recoloring) {
    pair = wording.pair_names(desk, clash.pair)
    note += " {pair} still look alike {wording.where_alike(clash.visions)}."
    note += " No safe way was found to tell them apart."
  }

  note
}

// A new subject starts with the free color that clashes least with its neighbors. The color that
// the desk uses least settles a tie, since that's the least likely to be in the way later.
fn introduce(edit desk: Desk, plan: Plan, name: Str) {
  claim every id, subject in old desk.subjects { desk.subjects.get(id) == subject }

  in_use = plan.seated.filter_map(other => desk.find(other)).map(it => desk.subjects[it].swatch)
  id = desk.add_subject(name, 0) catch _ { panic("a new subject's name is free") }
  chart = joining.filled(desk, plan.joined, plan.seated)
  neighbors = joining.neighbors(desk, chart).filter(pair => pair.has(id))
  free = swatches.filter(swatch => not in_use.has(swatch))
  best = free.min_by(swatch => {
    clashing = clashes.among(desk, neighbors, painting.just(id, swatch))
    (clashing.size, desk.subjects.count((other, it) => other != id and it.swatch == swatch))
  }) else panic("a chart that isn't full has a free color")

  desk.recolor(painting.just(id, best)) catch _ { panic("a new subject can have any color") }
}
