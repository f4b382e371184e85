// Puts another desk in the place of the editor's, as New and Open do.
import ./desk { Desk }
import ./house { House }
import ./sample { sample_desk }

pub type Replacement = empty | given(Desk)

pub type Outcome = unchanged | replaced | needs_consent

// The house style belongs to the newspaper, so it outlasts any one set of charts.
fn successor(desk: Desk, replacement: Replacement) -> Desk {
  if replacement is :given(next) { return next }
  var empty = Desk()
  empty.house = desk.house
  empty
}

spec fn holds_work(desk: Desk) -> Bool {
  desk != sample_desk()
    and (desk.charts.size > 0 or desk.subjects.size > 0 or desk.house != House())
}

// `given_up` is the desk that the editor has agreed to lose. Another tab may have changed it since.
pub fn replace(edit desk: Desk, replacement: Replacement, given_up: read Desk?) -> Outcome {
  // Her work never goes without her say.
  claim if holds_work(old desk) and given_up != old desk { identical(desk, old desk) }

  // She's asked only then, and only if the desk would change. Otherwise she gets what she chose.
  spec chosen = successor(old desk, replacement)
  claim (result is :needs_consent)
    == (holds_work(old desk) and given_up != old desk and chosen != old desk)
  claim result is :needs_consent or desk == chosen

  next = successor(desk, replacement)
  if next == desk { return :unchanged }
  if given_up != desk and desk != Desk() and desk != sample_desk() { return :needs_consent }
  desk = next
  :replaced
}

// What the editor is told before she decides.
pub fn losses(desk: Desk, replacement: Replacement) -> Text {
  var told = "{desk.charts.size.with_noun("chart", "charts")} will go"
  uncharted = desk.subjects.count((id, _) => desk.charts_with(id).is_empty())
  if uncharted > 0 {
    told += ", and {uncharted.with_noun("subject", "subjects")} in no chart"
  }

  "{told}. {house_change(desk.house, successor(desk, replacement).house)}"
}

fn house_change(before: House, after: House) -> Str {
  if after.inks != before.inks { return "The house colors will change." }
  if after == before { return "The house colors won’t change." }
  "The house colors won’t change, but the strictness or the ticked views will."
}
