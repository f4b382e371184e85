// Works out what the names that are entered mean. A name means the same subject in every chart.
import unicode
import ./chart { SubjectId }
import ./desk { Desk, max_name_length }
import ./quoting { quoted, unquoted }
import ./spelling { look }

pub table Problem | message: Str {
  blank_name      | "A subject needs a name."
  long_name       | "A name can have up to 40 characters."
  name_taken      | "Another subject has that name."
  chart_full      | "There are eight colors, so a chart can show eight subjects."
  no_free_color   | "Its color is taken here, and couldn’t safely be freed. Recolor it first."
}

pub data Refused { name: Text, problem: Problem }

pub spec fn is_same_name(one: Str, other: Str) -> Bool {
  unicode.name_key(one) == unicode.name_key(other)
}

pub spec fn is_mentioned(name: Str, names: [Text]) -> Bool {
  any other in names { is_same_name(other, name) }
}

// Whether a name is a subject's already, or could be.
pub spec fn is_usable(desk: Desk, name: Str) -> Bool {
  desk.knows(name) or (unicode.name_key(name) != "" and unicode.trim(name).char_count() <= 40)
}

pub spec fn has_no_namesakes(names: [Text]) -> Bool {
  every later in 0..names.size {
    every earlier in 0..later {
      unicode.name_key(names[earlier]) != unicode.name_key(names[later])
    }
  }
}

// Each of `listed` is among `names`, and none of them is named before those that are ahead of it.
pub spec fn follows(listed: [Text], names: [Text], desk: Desk) -> Bool {
  (every name in listed { is_mentioned(name, names) }) and every later in 0..listed.size {
    every earlier in 0..later { is_named_first(listed[earlier], listed[later], names, desk) }
  }
}

spec fn is_named_first(one: Str, other: Str, names: [Text], desk: Desk) -> Bool {
  every at, name in names {
    if is_same_name(name, other) and is_usable(desk, name) {
      any earlier in 0..at { is_same_name(names[earlier], one) }
    }
  }
}

pub spec fn is_turned_away(name: Str, turned_away: [Refused]) -> Bool {
  any refused in turned_away { is_same_name(refused.name, name) }
}

pub fn is_among(name: Str, names: [Text]) -> Bool {
  claim result == is_mentioned(name, names)

  names.any(other => unicode.name_key(other) == unicode.name_key(name))
}

// The subject that a reader would take a name for. An older desk may have two that look the same,
// so one that's spelled this way comes first.
pub fn find_alike(desk: Desk, name: Str) -> SubjectId? {
  wanted = look(name)
  desk.find(name)
    else desk.subjects.keys().first_where(id => look(desk.subjects[id].name) == wanted)
}

// The name that some text in the field stands for. An older desk may have a subject that kept its
// quotes, and pasting it again mustn't make a second.
pub fn name_in(desk: Desk, text: Str) -> Text {
  name = unquoted(text)
  if find_alike(desk, name) is none and find_alike(desk, text) is not none { text } else { name }
}

// The subject other than `id` that some text stands for, matched as it is in the Subjects field.
pub fn namesake(desk: Desk, id: SubjectId, text: Str) -> SubjectId? {
  claim if result is some(other) { other != id and desk.subjects.has(other) }

  other_alike(desk, id, unquoted(text)) else other_alike(desk, id, text)
}

// It passes over `id`, which on an older desk may look the same as the subject that's meant.
fn other_alike(desk: Desk, id: SubjectId, name: Str) -> SubjectId? {
  wanted = look(name)
  if wanted.is_empty() { return none }
  if desk.find(name) is some(other) and other != id { return other }
  desk.subjects.keys().first_where(it => it != id and look(desk.subjects[it].name) == wanted)
}

// Spells a label as the subject or the earlier label that it looks like. It's left out if it looks
// blank, or like one of `members` which is still listed, and so mustn't move.
pub fn as_meant(desk: Desk, labels: [Text], members: [Text]) -> List<Text> {
  var newcomers = Map<Text, Text>(), meant = List<Text>()
  for label in labels {
    given = name_in(desk, label)
    if find_alike(desk, given) is some(id) {
      name = desk.subjects[id].name
      is_listed = members.has(name) and labels.has(quoted(name))
      if label == quoted(name) or not is_listed { meant.push(name) }
    } else if not look(given).is_empty() {
      meant.push(newcomers.get_or_insert(look(given), given))
    }
  }

  meant
}

// Takes out any name that only respells one of `members` which is still listed, so that entering a
// subject again doesn't move it.
pub fn without_respellings(names: [Text], members: [Text]) -> List<Text> {
  claim result == names.filter(name => result.has(name))
  claim every name in names {
    result.has(name)
      == (members.has(name)
        or not any member in members { names.has(member) and is_same_name(member, name) })
  }

  // No subject is lost this way, and entering only respellings leaves the members as they were.
  claim every name in names { is_mentioned(name, result) }
  claim if names.filter(name => members.has(name)) == members
      and every name in names { is_mentioned(name, members) } {
    result == members
  }

  listed = members.filter(member => names.has(member))
  kept = names.filter(name => listed.has(name) or not is_among(name, listed))
  prove if every name in names { kept.has(name) == members.has(name) } {
    names.filter(name => kept.has(name)) == names.filter(name => members.has(name))
  }

  kept
}

// The names that a chart should have, given the labels that its field now holds. It's none if the
// chart should be left alone: an entry that brings nobody new changes nothing, though as a
// correction it looks like a removal.
pub fn requested(labels: [Text], members: [Text], is_entry: Bool) -> List<Text>? {
  spec given = labels.filter(label => not label.is_empty())
  claim (result is none) == (is_entry and every name in given { is_mentioned(name, members) })
  claim if result is some(names) {
    names == given.filter(name => names.has(name))
      and every name in given { is_mentioned(name, names) }
  }

  names = without_respellings(labels.filter(label => not label.is_empty()), members)
  if is_entry and names.all(name => is_among(name, members)) { none } else { names }
}

// Gives each name once, as the desk spells it, and turns away any that can't be a subject's.
pub fn read_names(desk: Desk, names: [Text], edit turned_away: List<Refused>) -> List<Text> {
  claim follows(result, names, desk) and has_no_namesakes(result)
  claim every name in names {
    if is_usable(desk, name) {
      is_mentioned(name, result)
    } else {
      is_turned_away(name, turned_away)
    }
  }

  claim every id, subject in desk.subjects {
    if desk.is_named(id, names) { result.has(subject.name) }
  }

  var spellings = List<Text>(), keys = Set<Text>()
  for at, name in names {
    invariant every key in keys {
      any it in spellings { unicode.name_key(it) == key }
    }

    invariant every it in spellings { keys.has(unicode.name_key(it)) }
    invariant every it in spellings {
      any earlier in 0..at { is_same_name(names[earlier], it) }
    }

    invariant every it in spellings {
      every id, subject in desk.subjects {
        if desk.is_called(id, it) { it == subject.name }
      }
    }

    invariant every earlier in 0..at {
      if is_usable(desk, names[earlier]) { keys.has(unicode.name_key(names[earlier])) }
    }

    invariant every earlier in 0..at {
      is_usable(desk, names[earlier]) or is_turned_away(names[earlier], turned_away)
    }

    invariant has_no_namesakes(spellings)
    invariant follows(spellings, names, desk)

    spelling = spell(desk, name) catch problem {
      turned_away.push(Refused { name, problem })
      continue
    }

    if keys.add(unicode.name_key(spelling)) { spellings.push(spelling) }
  }

  prove every id, _ in desk.subjects {
    if desk.is_named(id, names) { desk.is_named(id, spellings) }
  }

  spellings
}

fn spell(desk: Desk, name: Str) -> Text {
  claim succeeds == is_usable(desk, name)
  claim if succeeds { is_same_name(result, name) }
  claim every id, subject in desk.subjects {
    if desk.is_called(id, name) { succeeds and result == subject.name }
  }

  desk.find(name).map(id => desk.subjects[id].name) else tidy(name)
}

pub fn tidy(name: Str) -> Text {
  tidied = unicode.trim(name)
  if unicode.name_key(tidied).is_empty() { fail Problem.blank_name }
  if tidied.char_count() > max_name_length { fail Problem.long_name }
  tidied
}
