// A desk as a file, which may have been edited by hand since it was saved.
import json
import ./desk { Desk, is_fit_name }
import ./house { swatches }

pub table Problem  | message: Str {
  not_a_desk       | "That isn’t a desk file, or its colors break the rules."
  bad_subject_name | "That file has a subject whose name is blank, or over 40 characters."
  bad_color_name   | "That file has a house color without a name of its own."
}

pub fn write(desk: Desk) -> Text { json.encode(desk) }

// The rules for names are checked here, and aren't claims of Desk. A browser may be keeping a desk
// that was opened before they were checked, and that has to stay readable.
pub fn read(text: Str) -> Desk {
  claim succeeds
    == (json.try_decode<Desk>(text) is some(it) and it.has_fit_names() and it.house.has_fit_names())
  claim if succeeds {
    json.try_decode<Desk>(text) is some(it) and identical(result, it)
  }

  claim if succeeds { result.has_fit_names() and result.house.has_fit_names() }

  opened = json.try_decode<Desk>(text) else fail Problem.not_a_desk
  if not opened.subjects.all((_, it) => is_fit_name(it.name)) { fail Problem.bad_subject_name }

  if not swatches.all(swatch => opened.house.has_fit_name(swatch)) { fail Problem.bad_color_name }

  opened
}
