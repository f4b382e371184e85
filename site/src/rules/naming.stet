// Works out what the names that are entered mean. A name means the same subject in every chart.
//
// `as_meant` reads the field's labels by their look, and spells each name as the desk does. From
// there on the desk's own rule is enough, and the claims go by that. spelling.stet has both rules.
import unicode
import ./chart { SubjectId }
import ./desk { Desk, max_name_length }
import ./quoting { quoted, unquoted }
import ./spelling { look }

pub table Problem | message: Str {
  blank_name      | "A subject needs a name."
  long_name       | "A name can have up to 40 characters."
  name_taken      | "Another subject has that name."
  chart_full      | "There are eight colors, so a chart can show eight subjects."
  no_free_color   | "Its color is taken here, and couldn’t safely be freed. Recolor it first."
}

pub data Refused { name: Text, problem: Problem }

pub spec fn is_same_name(one: Str, other: Str) -> Bool {
  unicode.name_key(one) == unicode.name_key(other)
}

pub spec fn is_mentioned(name: Str, names: [Text]) -> Bool {
  any other in names { is_same_name(other, name) }
}

// Whether a name is a subject's already, or could be.
pub spec fn is_usable(desk: Desk, name: Str) -> Bool {
  desk.knows(name) or (unicode.name_key(name) != "" and unicode.trim(name).char_count() <= 40)
}

pub spec fn has_no_namesakes(names: [Text]) -> Bool {
  every later in 0..names.size {
    every earlier in 0..later {
      unicode.name_key(names[earlier]) != unicode.name_key(names[later])
    }
  }
}

// Each of `listed` is among `names`, and none of them is named before those that are ahead of it.
pub spec fn follows(listed: [Text], names: [Text], desk: Desk) -> Bool {
  (every name in listed { is_mentioned(name, names) }) and every later in 0..listed.size {
    every earlier in 0..later { is_named_first(listed[earlier], listed[later], names, desk) }
  }
}

spec fn is_named_first(one: Str, other: Str, names: [Text], desk: Desk) -> Bool {
  every at, name in names {
    if is_same_name(name, other) and is_usable(desk, name) {
      any earlier in 0..at { is_same_name(names[earlier], one) }
    }
  }
}

pub spec fn is_turned_away(name: Str, turned_away: [Refused]) -> Bool {
  any refused in turned_away { is_same_name(refused.name, name) }
}

fn is_among(name: Str, names: [Text]) -> Bool {
  claim result == is_mentioned(name, names)

  names.any(other => unicode.name_key(other) == unicode.name_key(name))
}

// The subject that some text stands for, of those that `may_be` meant. An older desk may have one
// that kept its quotes, and pasting it again mustn't make a second.
fn subject_meant(desk: Desk, text: Str, may_be: fn(SubjectId) -> Bool) -> SubjectId? {
  find_alike(desk, unquoted(text), may_be) else find_alike(desk, text, may_be)
}

// The subject that a reader would take a name for. An older desk may have two that look the same,
// so one that's spelled this way comes first.
fn find_alike(desk: Desk, name: Str, may_be: fn(SubjectId) -> Bool) -> SubjectId? {
  if desk.find(name) is some(id) and may_be(id) { return id }
  wanted = look(name)
  desk.subjects.keys().first_where(id => look(desk.subjects[id].name) == wanted and may_be(id))
}

// The name that some text in the Subjects field stands for. If that's a subject's, it's spelled as
// the desk spells it.
pub fn name_in(desk: Desk, text: Str) -> Text {
  subject_meant(desk, text, _ => true).map(id => desk.subjects[id].name) else unquoted(text)
}

// The subject whose name `id` would be taking, if it were renamed to this text. On an older desk,
// that may look the same as `id` does now. A name that looks blank is nobody's.
pub fn namesake(desk: Desk, id: SubjectId, text: Str) -> SubjectId? {
  claim if result is some(other) { other != id and desk.subjects.has(other) }

  subject_meant(desk, text, other => other != id and not look(desk.subjects[other].name).is_empty())
}

// The name that a label in the field stands for. It's verbatim if it's written just as the field
// writes that name, as the label of a subject that's in the chart is.
data Reading { name: Text, is_verbatim: Bool }

// The names that the field's labels stand for, in a chart that has these `members`.
pub fn as_meant(desk: Desk, labels: [Text], members: [Text]) -> List<Text> {
  without_respellings(read_labels(desk, labels), members).map(reading => reading.name)
}

// A new name is spelled as the first label that looks like it, and is left out if it looks blank.
fn read_labels(desk: Desk, labels: [Text]) -> List<Reading> {
  var newcomers = Map<Text, Text>(), readings = List<Reading>()
  for label in labels {
    var name = name_in(desk, label)
    if desk.find(name) is none {
      if look(name).is_empty() { continue }
      name = newcomers.get_or_insert(look(name), name)
    }

    readings.push(Reading { is_verbatim: label == quoted(name), name })
  }

  readings
}

// Takes out any label that only respells one of `members` which is still listed, so that entering a
// subject again doesn't move it.
fn without_respellings(readings: [Reading], members: [Text]) -> List<Reading> {
  claim result == readings.filter(it => result.has(it))
  claim every it in readings {
    result.has(it)
      == (it.is_verbatim
        or not members.has(it.name)
        or not any other in readings { other.is_verbatim and other.name == it.name })
  }

  // No subject is lost this way, and entering only respellings leaves the members as they were.
  claim every it in readings {
    any kept in result { kept.name == it.name }
  }

  claim if readings.filter(it => it.is_verbatim).map(it => it.name) == members
      and every it in readings { members.has(it.name) } {
    result.map(it => it.name) == members
  }

  listed = readings.filter(it => it.is_verbatim and members.has(it.name)).map(it => it.name)
  readings.filter(it => it.is_verbatim or not listed.has(it.name))
}

// The names that a chart should have, given the labels that its field now holds. It's none if the
// chart should be left alone: an entry that brings nobody new changes nothing, though as a
// correction it looks like a removal.
pub fn requested(labels: [Text], members: [Text], is_entry: Bool) -> List<Text>? {
  spec given = labels.filter(label => not label.is_empty())
  claim (result is none) == (is_entry and every name in given { is_mentioned(name, members) })
  claim if result is some(names) { names == given }

  names = labels.filter(label => not label.is_empty())
  if is_entry and names.all(name => is_among(name, members)) { none } else { names }
}

// Gives each name once, as the desk spells it, and turns away any that can't be a subject's.
pub fn read_names(desk: Desk, names: [Text], edit turned_away: List<Refused>) -> List<Text> {
  claim follows(result, names, desk) and has_no_namesakes(result)
  claim every name in names {
    if is_usable(desk, name) {
      is_mentioned(name, result)
    } else {
      is_turned_away(name, turned_away)
    }
  }

  claim every id, subject in desk.subjects {
    if desk.is_named(id, names) { result.has(subject.name) }
  }

  var spellings = List<Text>(), keys = Set<Text>()
  for at, name in names {
    invariant every key in keys {
      any it in spellings { unicode.name_key(it) == key }
    }

    invariant every it in spellings { keys.has(unicode.name_key(it)) }
    invariant every it in spellings {
      any earlier in 0..at { is_same_name(names[earlier], it) }
    }

    invariant every it in spellings {
      every id, subject in desk.subjects {
        if desk.is_called(id, it) { it == subject.name }
      }
    }

    invariant every earlier in 0..at {
      if is_usable(desk, names[earlier]) { keys.has(unicode.name_key(names[earlier])) }
    }

    invariant every earlier in 0..at {
      is_usable(desk, names[earlier]) or is_turned_away(names[earlier], turned_away)
    }

    invariant has_no_namesakes(spellings)
    invariant follows(spellings, names, desk)

    spelling = spell(desk, name) catch problem {
      turned_away.push(Refused { name, problem })
      continue
    }

    if keys.add(unicode.name_key(spelling)) { spellings.push(spelling) }
  }

  prove every id, _ in desk.subjects {
    if desk.is_named(id, names) { desk.is_named(id, spellings) }
  }

  spellings
}

fn spell(desk: Desk, name: Str) -> Text {
  claim succeeds == is_usable(desk, name)
  claim if succeeds { is_same_name(result, name) }
  claim every id, subject in desk.subjects {
    if desk.is_called(id, name) { succeeds and result == subject.name }
  }

  desk.find(name).map(id => desk.subjects[id].name) else tidy(name)
}

pub fn tidy(name: Str) -> Text {
  tidied = unicode.trim(name)
  if unicode.name_key(tidied).is_empty() { fail Problem.blank_name }
  if tidied.char_count() > max_name_length { fail Problem.long_name }
  tidied
}
